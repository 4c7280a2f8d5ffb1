// How many spares will still be asked for, over all of a part's products. Each product's calls
// are taken to ask for its own average.
import ./delay { Period }
import ./forecast { Estimate, Forecast, Group, rounded }
import ./line { Line, pooled_days, pull_of_the_bin }
import ./pool { Pool }
import ./scan { PerExpected, Run, Tally, is_in }
import ./stretch { Stretch, latest_going_on }
import ./study { Day }

// The figure alone, which is much quicker to work out than its range. A product that has no
// forecast of its own is left out.
pub fn to_come(pool: Pool, period: Period) -> Int? {
  claim (result is none) == pool.lines.all(line => line.own.spares is none)
  claim if result is some(figure) and pool.stretches.is_empty() {
    figure == pool.lines.sum(line => line.own.spares?.likely else 0)
  }

  // Whoever orders by this figure has enough for any one of the products.
  claim every line in pool.lines {
    if line.own.spares is some(own) { result is some(figure) and figure >= own.likely }
  }

  if pool.lines.all(line => line.own.spares is none) { return none }
  if pool.stretches.is_empty() { return pool.lines.sum(own_figure) }
  max(rounded(expected_in_all(pool, period), 0, cap_of(pool)), largest(pool, own_figure))
}

// A shared stretch takes its days out of each product's usual rate, which the product's own finding
// may not have done. So this can be less than a product's figure, and the total is then raised.
fn expected_in_all(pool: Pool, period: Period) -> F64 {
  var mean = 0.0
  for line in pool.lines {
    if line.own.spares is none { continue }
    average = line.own.study.demand().average()
    for group in groups_of(line, pool) {
      mean += group.calls_to_come(line.own.delay.usual, period) * average
    }
  }

  mean
}

fn largest(pool: Pool, figure: fn(Line) -> Int) -> Int {
  pool.lines.map(line => figure(line)).max() else 0
}

fn cap_of(pool: Pool) -> Int {
  pool.lines.sum(line => line.own.study.demand().cap(line.own.study.cartons()))
}

pub fn spares(pool: Pool, period: Period) -> Forecast? {
  claim result?.likely == to_come(pool, period)

  // Wherever a shared stretch or a product's may be going on, the range reaches a figure for that.
  claim if result is some(total) {
    (total.if_not_stopped is not none)
        == (pool.stretches.any(stretch => stretch.widest.last == pool.days.size - 1)
          or pool.lines.any(line => line.own.spares?.if_not_stopped is not none))
      and (total.if_not_stopped else 0) <= total.high
  }

  claim every line in pool.lines {
    if line.own.spares is some(own) { result is some(total) and is_no_less(total, own) }
  }

  likely = try to_come(pool, period)
  sum = Sum.over(pool, period)
  cap = cap_of(pool)
  summed_if_going_on = if pool.stretches.is_empty() {
    pool.lines.sum(own_figure_if_going_on)
  } else {
    rounded(sum.if_going_on, 0, cap)
  }

  if_going_on = max(summed_if_going_on, largest(pool, own_figure_if_going_on))
  average = if sum.calls > 0.0 { sum.mean / sum.calls } else { 1.0 }
  range = forecast.range_around(likely, sum.mean, sum.variance, average, max(cap, likely))

  // However doubtful the others are, they can only add to what one product will need.
  low = max(range.0, largest(pool, line => line.own.spares?.low else 0))
  high = max(range.1, largest(pool, line => line.own.spares?.high else 0))
  is_going_on =
    latest_going_on(pool.stretches) is not none or pool.lines.any(has_figure_if_going_on)
  Forecast {
    calls: rounded(sum.calls, 0, pool.days.sum(day => day.cartons)),
    likely,
    low,
    high: if is_going_on { max(high, if_going_on) } else { high },
    from_stretches: rounded(sum.from_stretches, 0, likely),
    if_not_stopped: if is_going_on { if_going_on } else { none },
  }
}

spec fn is_no_less(total: Forecast, own: Forecast) -> Bool {
  total.likely >= own.likely
    and total.low >= own.low
    and total.high >= own.high
    and if own.if_not_stopped is some(figure) {
      total.if_not_stopped is some(in_all) and in_all >= figure
    }
}

fn own_figure(line: Line) -> Int { line.own.spares?.likely else 0 }

fn own_figure_if_going_on(line: Line) -> Int {
  line.own.spares?.if_not_stopped else own_figure(line)
}

fn has_figure_if_going_on(line: Line) -> Bool { line.own.spares?.if_not_stopped is not none }

// The products' estimates, added up. All but `calls` are in spares.
data Sum {
  calls: F64 = 0.0,
  mean: F64 = 0.0,
  from_stretches: F64 = 0.0,
  variance: F64 = 0.0,
  if_going_on: F64 = 0.0,
}

fn Sum.over(pool: Pool, period: Period) -> Sum {
  var sum = Sum {}, borrowed_deviation = 0.0
  for line in pool.lines {
    if line.own.spares is none { continue }
    groups = groups_of(line, pool)
    demand = line.own.study.demand()
    average = demand.average()
    estimate = Estimate.of(groups, demand, line.own.delay, period)
    sum.calls += estimate.calls
    sum.mean += estimate.mean
    sum.from_stretches += estimate.from_stretches
    sum.variance += estimate.variance
      + forecast.ends_variance(line.own.study, line.own.delay.usual, period) * average.powi(2)
    sum.if_going_on += max(estimate.mean, calls_if_going_on(line, groups, pool, period) * average)

    // The products that borrow a delay all have the same one, so they're all wrong together.
    if line.own.delay.is_trusted() {
      sum.variance += estimate.delay_deviation.powi(2)
    } else {
      borrowed_deviation += estimate.delay_deviation
    }
  }

  sum.variance += borrowed_deviation.powi(2)
  pooled = pooled_days(pool.lines, pool.days.size)
  for stretch in pool.stretches {
    sum.variance += ends_deviation(stretch, pool, pooled, period).powi(2)
  }

  sum
}

// Each of the product's own stretches is a group, as in its own finding, since its line may be far
// worse there than the bin was. So is what's left of each shared one. The last group has the
// ordinary days.
fn groups_of(line: Line, pool: Pool) -> List<Group> {
  runs = pool.runs()
  if runs.all(run => line.part_of(run) is none) { return forecast.groups_of(line.own.study) }

  var groups = line.own.study.stretches.map(it => Group.of(days_of(line, it.run, (_, _) => true)))
  groups += pool.stretches.map(it => group_in(it.run, [], it.tally.rate(), line))
  all = Run { first: 0, last: line.places.size - 1 }
  groups.push(Group.of(days_left(line, all, runs)).pulled_to(line.usual_rate, 0.5))
  groups
}

// A product's days in a run, apart from those in `others` and in its own stretches. A slow product
// may have had no call from them yet, so it's expected to be `factor` times as bad as usual, as the
// products are together.
fn group_in(run: Run, others: [Run], factor: F64, line: Line) -> Group {
  part = line.part_of(run) else return Group.of([])
  Group.of(days_left(line, part, others)).pulled_to(factor * line.usual_rate, pull_of_the_bin)
}

// Those of a run of the product's own days that are in none of its stretches, nor in these shared
// runs.
fn days_left(line: Line, part: Run, shared: [Run]) -> List<Day> {
  own = line.own.study.stretches.map(stretch => stretch.run)
  days_of(line, part, (at, place) => not is_in(own, at) and not is_in(shared, place))
}

// Some of a run of the product's own days. `is_wanted` is given a day's position among those, and
// among the shared ones.
fn days_of(line: Line, own: Run, is_wanted: fn(Int, Int) -> Bool) -> List<Day> {
  var days = List<Day>()
  for at in own.first..=own.last {
    if is_wanted(at, line.places[at]) {
      days.push(Day { ..line.own.study.days[at], complaints: line.tallies[at].complaints })
    }
  }

  days
}

// The complaints per carton that a product is taken to have in a shared stretch, on any days that
// are in none of its own.
pub fn rate_in(stretch: Stretch<PerExpected>, line: Line, period: Period) -> F64 {
  factor = stretch.tally.rate()
  if line.part_of(stretch.run) is none { return min(factor * line.usual_rate, 1.0) }
  group_in(stretch.run, [], factor, line).rate(line.own.delay.usual, period)
}

// The more that a product would need, if either its own stretch or a shared one hasn't stopped.
fn calls_if_going_on(line: Line, groups: [Group], pool: Pool, period: Period) -> F64 {
  (study, curve) = (line.own.study, line.own.delay.usual)
  own = latest_going_on(study.stretches).map(stretch => {
    forecast.calls_if_not_stopped(stretch, study, groups, curve, period)
  })

  stretch = latest_going_on(pool.stretches) else return (own else 0.0)
  rate = rate_in(stretch, line, period)
  since = pool.days[stretch.run.first].packed
  max(own else 0.0, forecast.calls_if_going_on(since, rate, groups, curve, period))
}

// As for one product's stretch, but its ends move for all the products together.
fn ends_deviation(
  stretch: Stretch<PerExpected>,
  pool: Pool,
  pooled: [Tally<PerExpected>],
  period: Period,
) -> F64 {
  others = pool.runs().filter(run => run != stretch.run)
  var wide = List<Tally<PerExpected>>()
  for place in stretch.widest.first..=stretch.widest.last {
    if not is_in(others, place) { wide.push(pooled[place]) }
  }

  factor = scan.total(wide).rate()
  var gap = 0.0
  for line in pool.lines {
    if line.own.spares is none { continue }
    found = group_in(stretch.run, [], stretch.tally.rate(), line)
    widest = group_in(stretch.widest, others, factor, line)
    curve = line.own.delay.usual
    calls = widest.calls_to_come(curve, period) - found.calls_to_come(curve, period)
    gap += calls * line.own.study.demand().average()
  }

  gap / 2.0
}

// The spares that are expected in each of the coming weeks.
pub fn by_week(pool: Pool, period: Period, weeks: Size) -> List<F64> {
  // Where the total was raised to a product's figure, so is each week.
  (mean, least) = (expected_in_all(pool, period), F64(largest(pool, own_figure)))
  raise = if 0.0 < mean and mean.round() < least { least / mean } else { 1.0 }
  var expected = List.filled(weeks, 0.0)
  for line in pool.lines {
    if line.own.spares is none { continue }
    (groups, demand) = (groups_of(line, pool), line.own.study.demand())
    for week, requested in forecast.by_week(groups, demand, line.own.delay.usual, period, weeks) {
      expected[week] += requested * raise
    }
  }

  expected
}
