// One product's part in the spares for "All products": which rate each of its days takes, and the
// calls that those days will bring.
import ./delay { Curve, Period }
import ./demand { Demand }
import ./forecast { Estimate, Group }
import ./line { Line, pull_of_the_bin }
import ./pool { Pool }
import ./scan { Run }
import ./stretch { latest_going_on }
import ./study { Day }

// Whose rate a day takes. A stretch is given by its position among the product's or the pool's.
type RateSource = own_stretch(Size) | shared_stretch(Size) | usual

// A product's own stretch comes first, since its line may be far worse there than the bin was.
fn rate_source(day: Size, line: Line, pool: Pool) -> RateSource {
  if line.own.study.stretches.find_where(it => it.run.has(day)) is some(own) {
    return :own_stretch(own)
  }

  shared = pool.stretches.find_where(it => it.run.has(line.places[day])) else return :usual
  :shared_stretch(shared)
}

// The last group has the ordinary days.
pub type Contribution { pub readonly line: read Line, groups: List<Group>, demand: Demand }

pub fn Contribution.new(line: Line, pool: Pool) -> Contribution {
  Contribution { line, groups: grouped_by_rate(line, pool), demand: line.own.study.demand() }
}

fn grouped_by_rate(line: Line, pool: Pool) -> List<Group> {
  study = line.own.study
  if pool.stretches.all(it => line.part_of(it.run) is none) { return forecast.groups_of(study) }

  var groups = List<Group>()
  for own, stretch in study.stretches {
    groups.push(group_of([:own_stretch(own)], stretch.run, line, pool))
  }

  for shared in 0..pool.stretches.size { groups.push(shared_group(shared, line, pool)) }
  all = Run { first: 0, last: study.days.size - 1 }
  groups.push(group_of([:usual], all, line, pool).pulled_to(line.usual_rate, 0.5))
  groups
}

// Those of a run of the product's own days that take their rate from one of the `sources`. They
// have the complaints that they get in "All products".
fn group_of(sources: [RateSource], run: Run, line: Line, pool: Pool) -> Group {
  var days = List<Day>()
  for at in run.first..=run.last {
    if sources.has(rate_source(at, line, pool)) {
      days.push(Day { ..line.own.study.days[at], complaints: line.tallies[at].complaints })
    }
  }

  Group.of(days)
}

fn shared_group(shared: Size, line: Line, pool: Pool) -> Group {
  stretch = pool.stretches[shared]
  group_if_it_covers(stretch.run, stretch.tally.rate(), shared, line, pool)
}

// The product's days in a shared stretch, if that covers this run of the pool's days. A slow
// product may have had no call from them yet, so it's expected to be `factor` times as bad as
// usual, as the products are together.
fn group_if_it_covers(run: Run, factor: F64, shared: Size, line: Line, pool: Pool) -> Group {
  part = line.part_of(run) else return Group.of([])
  group = group_of([:shared_stretch(shared), :usual], part, line, pool)
  group.pulled_to(factor * line.usual_rate, pull_of_the_bin)
}

// The complaints per carton that a product is taken to have in a shared stretch.
fn shared_rate(shared: Size, line: Line, pool: Pool, period: Period) -> F64 {
  stretch = pool.stretches[shared]
  if line.part_of(stretch.run) is none { return min(stretch.tally.rate() * line.usual_rate, 1.0) }
  shared_group(shared, line, pool).rate(line.own.delay.usual, period)
}

// The complaints per carton that each of a product's days is taken to have, if it's in a stretch.
pub fn stretch_rates(line: Line, pool: Pool, period: Period) -> List<F64?> {
  shared_rates = List.filled_by(pool.stretches.size, at => shared_rate(at, line, pool, period))
  List.filled_by(line.places.size, day => match rate_source(day, line, pool) {
    :own_stretch(_) => line.own.study.stretch_rate_on(day)
    :shared_stretch(shared) => some(shared_rates[shared])
    :usual => none
  })
}

fn Contribution.curve(self) -> Curve { @line.own.delay.usual }

// The spares that are expected, which is much quicker to work out than the whole `estimate`.
pub fn Contribution.mean(self, period: Period) -> F64 {
  var calls = 0.0
  for group in @groups { calls += group.calls_to_come(@curve(), period) }
  calls * @demand.average()
}

pub fn Contribution.by_week(self, period: Period, weeks: Size) -> List<F64> {
  forecast.by_week(@groups, @demand, @curve(), period, weeks)
}

// The variance allows for the ends of the product's own stretches, but not for the shared ones'.
pub fn Contribution.estimate(self, period: Period) -> Estimate {
  estimate = Estimate.of(@groups, @demand, @line.own.delay, period)
  ends = forecast.ends_variance(@line.own.study, @curve(), period) * @demand.average().powi(2)
  Estimate { ..estimate, variance: estimate.variance + ends }
}

// How many more spares it would need if a shared stretch were at its widest, where the products
// together are `factor` times as bad as usual.
pub fn Contribution.extra_at_widest(
  self,
  shared: Size,
  factor: F64,
  pool: Pool,
  period: Period,
) -> F64 {
  found = shared_group(shared, @line, pool)
  widest = group_if_it_covers(pool.stretches[shared].widest, factor, shared, @line, pool)
  calls = widest.calls_to_come(@curve(), period) - found.calls_to_come(@curve(), period)
  calls * @demand.average()
}

// The spares that it would need if its own latest stretch hasn't stopped, or if the latest shared
// one hasn't, whichever is more. It's 0 if neither may be going on.
pub fn Contribution.spares_if_either_goes_on(self, pool: Pool, period: Period) -> F64 {
  study = @line.own.study
  var calls = 0.0
  if latest_going_on(study.stretches) is some(own) {
    calls = forecast.calls_if_not_stopped(own, study, @groups, @curve(), period)
  }

  if latest_going_on(pool.stretches) is some(latest)
      and pool.stretches.find(latest) is some(shared) {
    since = pool.days[latest.run.first].packed
    rate = shared_rate(shared, @line, pool, period)
    calls = max(calls, forecast.calls_if_going_on(since, rate, @groups, @curve(), period))
  }

  calls * @demand.average()
}
