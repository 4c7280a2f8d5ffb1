// One product's side of a part's "All products" finding.
import time { Date, days_between }
import ./delay { Period, days_until_called }
import ./millionths { Millionths, whole }
import ./report { Finding }
import ./scan { Contrast, PerCarton, PerExpected, Run, Tally }
import ./search
import ./study
import ./trace { Tracing }

// A few calls say little of how hard a stretch hit one product, so its rate there is pulled toward
// what the others suggest, by the weight of this many complaints.
pub const pull_of_the_bin = 3.0

// `own` is the product's own finding, which is never changed. `places` says where each of its days
// is among those of all the products. `tracing` and `tallies` have the same calls and days, but
// here the smudged codes lean toward the shared stretches too.
//
// `usual` is the total of the days that aren't `set_aside`. Those are the days that are `unfit` to
// compare with, and the ones in the shared runs.
pub type Line {
  pub readonly own: Finding,
  pub readonly places: List<Size>,
  pub readonly tracing: Tracing,
  pub readonly tallies: List<Tally<PerCarton>>,
  pub readonly usual: Tally<PerCarton>,
  pub readonly usual_rate: F64,
  unfit: List<Run>,
  older: Older,
  pub readonly set_aside: List<Run>,
}
  claim @tracing.has_same_leads(@own.study.tracing)
  claim @places.size == @own.study.days.size and @tallies.size == @own.study.days.size
  claim every at, day in @tallies { day.complaints == @tracing.complaints_on(at) }
  claim @tallies.sum(day => day.complaints) == 1_000_000 * @tracing.traced_count()
  claim every at, day in @tallies { day.base == study.tally_of(@own.study.days[at]).base }
  claim scan.is_total_of(@usual, scan.ordinary_days(@tallies, @tallies.size, @set_aside))

// `dates` are in order, and include all of the product's packing days.
pub fn Line.new(take own: Finding, dates: [Date], period: Period) -> Line {
  claim identical(result.own, old own) and result.is_placed_among(dates)

  var places = List<Size>()
  for day in own.study.days {
    place = dates.partition_point(date => date < day.batch.packed)
    if dates[place] != day.batch.packed { panic("a packing day is missing") }
    places.push(place)
  }

  tracing = own.study.tracing
  tallies = search.tallies(tracing, own.study.days.map(day => day.heard))
  mostly_in = days_until_called(own.delay.own_waits, 90)
  unfit = unfit_to_compare(own, mostly_in, period.last)
  older = Older.of(own, mostly_in, period.last)
  usual = scan.outside(tallies, unfit)
  usual_rate = rate_from(usual, tallies)
  Line { own, places, tracing, tallies, usual, usual_rate, set_aside: unfit, unfit, older }
}

// The known waits, in order, of the days that are old enough to compare with. `heard` is the share
// of those days' calls that's in, since the slowest are still missing.
data Older { waits: List<Int>, heard: F64 }

fn Older.of(own: Finding, mostly_in: Int, today: Date) -> Older {
  var opened = 0.0, weighted = 0.0
  for day in own.study.days {
    if days_between(day.batch.packed, today) < mostly_in { break }
    opened += F64(day.batch.cartons) * day.heard
    weighted += F64(day.batch.cartons) * day.heard * day.heard
  }

  waits = own.delay.own_waits.filter(wait => days_between(wait.packed, today) >= mostly_in)
  Older {
    waits: waits.map(wait => wait.days()).sorted(),
    heard: if opened > 0.0 { weighted / opened } else { 0.0 },
  }
}

// The share of a packing day's calls that would come during a period, going by these waits.
fn Older.share_during(self, packed: Date, period: Period) -> F64 {
  if @waits.is_empty() { return 0.0 }
  (least, most) = (days_between(packed, period.first), days_between(packed, period.last))
  count =
    @waits.partition_point(wait => wait <= most) - @waits.partition_point(wait => wait < least)
  @heard * F64(count) / F64(@waits.size)
}

// A product that has few usual days, or none, falls back on its rate over all of its days.
fn rate_from(usual: Tally<PerCarton>, tallies: [Tally<PerCarton>]) -> F64 {
  usual.rate_near(scan.total(tallies).cautious_rate())
}

// A product's own stretches say nothing of what's usual. Its recent days may only look good because
// its delay is a little off, or borrowed, and several such products would add up to a stretch. So a
// day is left out too, until it's the age by which nine in ten of the product's own calls had come.
fn unfit_to_compare(own: Finding, mostly_in: Int, today: Date) -> List<Run> {
  var runs = own.study.stretches.map(stretch => stretch.run)
  days = own.study.days
  if days.find_where(day => days_between(day.batch.packed, today) < mostly_in) is some(first) {
    runs.push(Run { first, last: days.size - 1 })
  }

  runs
}

pub spec fn Line.is_placed_among(self, dates: [Date]) -> Bool {
  every at, day in @own.study.days {
    @places[at] < dates.size and dates[@places[at]] == day.batch.packed
  }
}

// Which of the product's own days are in a run of the shared ones.
pub fn Line.part_of(self, run: Run) -> Run? {
  first = @places.partition_point(place => place < run.first)
  end = @places.partition_point(place => place <= run.last)
  if first < end { Run { first, last: end - 1 } } else { none }
}

// The same, but only those in the scope of its own search, since stragglers are no evidence.
fn Line.part_in_scope(self, run: Run) -> Run? { @own.study.scope.part_of(try @part_of(run)) }

pub fn Line.inside(self, run: Run) -> Tally<PerCarton> {
  scan.inside(@tallies, @part_of(run) else return scan.total([]))
}

// The complaints that the usual rate would give in a run.
pub fn Line.expected_in(self, run: Run) -> F64 { @usual_rate * F64(@inside(run).base) / F64(whole) }

pub spec fn Line.is_worse_in(self, run: Run) -> Bool {
  @part_of(run) is some(part)
    and part.last < @tallies.size
    and scan.have_higher_rate(
      @tallies[part.first..part.last + 1],
      scan.ordinary_days(@tallies, @tallies.size, @set_aside),
    )
}

pub proof fn steady_line_is_never_worse(line: Line, rate: Tally<PerCarton>, run: Run) {
  require rate.base > 0 and line.tallies.all(day => scan.has_rate(day, rate))
  claim not line.is_worse_in(run)

  if line.part_of(run) is some(part) and part.last < line.tallies.size {
    usual = scan.ordinary_days(line.tallies, line.tallies.size, line.set_aside)
    scan.neither_is_higher(line.tallies[part.first..part.last + 1], usual, rate)
  }
}

// The complaints that the product's first `count` days put on one of the shared days.
pub spec fn Line.complaints_at(self, place: Int, count: Int) -> Millionths {
  if not 0 < count <= @places.size { return 0 }
  @complaints_at(place, count - 1)
    + if @places[count - 1] == place { @tracing.complaints_on(count - 1) } else { 0 }
}

// Takes these shared runs out of the usual rate, in place of any that were taken out before.
pub fn Line.set_apart(edit self, runs: [Run]) {
  claim identical(@own, old @own) and @places == old @places

  set_aside = @unfit + runs.filter_map(run => @part_of(run))
  @usual = scan.outside(@tallies, set_aside)
  @set_aside = set_aside
  @usual_rate = rate_from(@usual, @tallies)
}

// Shares out the smudged codes again. The runs have been set apart, and `pooled` is `pooled_days`.
pub fn Line.lean(edit self, runs: [Run], pooled: [Tally<PerExpected>]) {
  claim identical(@own, old @own) and @places == old @places

  rates = @rates(runs, pooled)
  @tracing.lean(rates)
  @tallies = recounted(@tallies, @tracing)
  @usual = scan.outside(@tallies, @set_aside)
  @usual_rate = rate_from(@usual, @tallies)
}

fn recounted(tallies: [Tally<PerCarton>], tracing: Tracing) -> List<Tally<PerCarton>> {
  require tallies.size == tracing.batches.size
  claim result.size == tallies.size
  claim every at, day in result {
    day.complaints == tracing.complaints_on(at) and day.base == tallies[at].base
  }

  claim result.sum(day => day.complaints) == whole * tracing.traced_count()

  var days = List<Tally<PerCarton>>()
  for at, complaints in tracing.complaints() {
    days.push(Tally { complaints, base: tallies[at].base })
  }

  days
}

// As in a product's own finding, each day in a stretch has a rate of its own. In a shared one, that
// goes by all the products' complaints for the day.
fn Line.rates(self, runs: [Run], pooled: [Tally<PerExpected>]) -> List<F64> {
  var rates = List.filled(@tallies.size, @usual_rate)
  for own in @own.study.stretches {
    for at in own.run.first..=own.run.last { rates[at] = @tallies[at].rate_near(own.tally.rate()) }
  }

  for run in runs {
    part = @part_of(run) else continue
    factor = scan.inside(pooled, run).cautious_rate()
    rate = scan.inside(@tallies, part).rate_pulled_to(factor * @usual_rate, pull_of_the_bin)
    for at in part.first..=part.last {
      rates[at] = rate * pooled[@places[at]].rate_near(factor) / factor
    }
  }

  rates
}

// The product's side of the evidence against a run.
pub fn Line.contrast(self, run: Run, period: Period) -> Contrast {
  part = @part_in_scope(run) else return Contrast { inside: scan.total([]), usual: @usual }
  inside = Tally { ..scan.inside(@tallies, part), base: @most_opened(part, period) }
  Contrast { inside, usual: @usual }
}

// A curve may underrate how many of some days' calls are in, and over several products that would
// add up to a stretch. So a day counts as heard from as far as either the curve or the older waits
// say.
fn Line.most_opened(self, part: Run, period: Period) -> Millionths {
  var opened = 0
  for at in part.first..=part.last {
    batch = @own.study.days[at].batch
    share = (@older.share_during(batch.packed, period) * F64(whole)).to_int_clamped(0, whole)
    opened += max(@tallies[at].base, batch.cartons * share)
  }

  opened
}

// Codes that lean toward a run because it's suspected can't also be the evidence against it.
pub fn Line.impartial_contrast(
  self,
  run: Run,
  runs: [Run],
  pooled: [Tally<PerExpected>],
  period: Period,
) -> Contrast {
  part = @part_in_scope(run) else return Contrast { inside: scan.total([]), usual: @usual }
  var impartial = copy @tracing, rates = @rates(runs, pooled)
  rates[part.first..part.last + 1].fill(@usual_rate)
  impartial.lean(rates)
  fair = recounted(@tallies, impartial)
  inside = Tally { ..scan.inside(fair, part), base: @most_opened(part, period) }
  Contrast { inside, usual: scan.outside(fair, @set_aside) }
}

// The days of all the products. Each carton that's been heard from is expected to draw complaints
// at its own product's usual rate.
pub fn pooled_days(lines: [Line], day_count: Size) -> List<Tally<PerExpected>> {
  claim result.size == day_count

  var days = List.filled(day_count, scan.total<PerExpected>([]))
  for line in lines {
    for at, own in line.tallies {
      edit day = days[line.places[at]]
      day.complaints += own.complaints
      day.base += (line.usual_rate * F64(own.base)).round().to_int_clamped(1)
    }
  }

  days
}
