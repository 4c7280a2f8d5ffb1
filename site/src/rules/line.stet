// One product's side of a part's "All products" finding.
import time { Date, days_between }
import ./delay { days_until_called }
import ./report { Finding }
import ./scan { Contrast, Run, Tally }
import ./study
import ./trace { Tracing }

// A few calls say little of how hard a stretch hit one product, so its rate there is pulled toward
// what the others suggest, by the weight of this many complaints.
pub const pull_of_the_bin = 3.0

// `own` is the product's own finding, which is never changed. `places` says where each of its days
// is among those of all the products. `tracing` and `tallies` have the same calls and days, but
// here the smudged codes lean toward the shared stretches too.
pub type Line {
  pub readonly own: Finding,
  pub readonly places: List<Size>,
  pub readonly tracing: Tracing,
  pub readonly tallies: List<Tally>,
  set_aside: List<Run>,
}
  claim @tracing.has_same_leads(@own.study.tracing)
  claim @places.size == @own.study.days.size and @tallies.size == @own.study.days.size
  claim every at, day in @tallies { day.complaints == @tracing.pieces_for(at) }
  claim @tallies.sum(day => day.complaints) == 1_000_000 * @tracing.traced_count()

// `dates` are in order, and include all of the product's packing days.
pub fn Line.new(take own: Finding, dates: [Date], today: Date) -> Line {
  claim identical(result.own, old own) and result.is_placed_among(dates)

  var places = List<Size>()
  for day in own.study.days {
    place = dates.partition_point(date => date < day.batch.packed)
    if dates[place] != day.batch.packed { panic("a packing day is missing") }
    places.push(place)
  }

  tracing = own.study.tracing
  tallies = study.tallies(tracing, heard_in(own))
  Line { set_aside: unfit_to_compare(own, today), tallies, tracing, places, own }
}

// A product's own stretches say nothing of what's usual. Under a borrowed delay its recent days may
// only look good because they're unopened, and several such products would add up to a stretch. So
// there a day is left out too, until it's the age by which three in four of its own calls had come.
fn unfit_to_compare(own: Finding, today: Date) -> List<Run> {
  var runs = own.study.stretches.map(stretch => stretch.run)
  if own.delay.is_trusted() { return runs }
  mostly_in = days_until_called(own.delay.own_waits, 75)
  days = own.study.days
  if days.find_where(day => days_between(day.batch.packed, today) < mostly_in) is some(first) {
    runs.push(Run { first, last: days.size - 1 })
  }

  runs
}

pub spec fn Line.is_placed_among(self, dates: [Date]) -> Bool {
  every at, day in @own.study.days {
    @places[at] < dates.size and dates[@places[at]] == day.batch.packed
  }
}

fn heard_in(finding: Finding) -> List<F64> { finding.study.days.map(day => day.heard) }

// Which of the product's own days are in a run of the shared ones.
pub fn Line.part_of(self, run: Run) -> Run? {
  first = @places.partition_point(place => place < run.first)
  end = @places.partition_point(place => place <= run.last)
  if first < end { Run { first, last: end - 1 } } else { none }
}

// Whether a run of the product's own days has any in common with a run of the shared ones.
pub fn Line.meets(self, own: Run, run: Run) -> Bool {
  @part_of(run) is some(part) and part.first <= own.last and own.first <= part.last
}

fn Line.parts_of(self, runs: [Run]) -> List<Run> { runs.filter_map(run => @part_of(run)) }

fn Line.total_in(self, run: Run, tallies: [Tally]) -> Tally {
  scan.inside(tallies, @part_of(run) else return scan.total([]))
}

fn Line.usual_among(self, runs: [Run], tallies: [Tally]) -> Tally {
  scan.outside(tallies, @set_aside + @parts_of(runs))
}

pub fn Line.inside(self, run: Run) -> Tally { @total_in(run, @tallies) }

// The days that set the usual rate, given the shared runs.
pub fn Line.usual(self, runs: [Run]) -> Tally { @usual_among(runs, @tallies) }

// A product that has few such days, or none, falls back on its rate over all of its days.
pub fn Line.usual_rate(self, runs: [Run]) -> F64 {
  @usual(runs).rate_near(scan.total(@tallies).cautious_rate())
}

// Shares out the smudged codes again. `pooled` is what `pooled_days` gave for these runs.
pub fn Line.lean(edit self, runs: [Run], pooled: [Tally]) {
  claim identical(@own, old @own) and @places == old @places

  @tracing.lean(@rates(runs, pooled))
  @tallies = study.tallies(@tracing, heard_in(@own))
}

// As in a product's own finding, each day in a run has a rate of its own. Here that goes by all the
// products' complaints for the day.
fn Line.rates(self, runs: [Run], pooled: [Tally]) -> List<F64> {
  var rates = study.rates_of(@tallies, @all_runs(runs))
  for run in runs {
    part = @part_of(run) else continue
    factor = scan.inside(pooled, run).cautious_rate()
    rate = @inside(run).rate_pulled_to(factor * @usual_rate(runs), pull_of_the_bin)
    for at in part.first..=part.last {
      rates[at] = rate * pooled[@places[at]].rate_near(factor) / factor
    }
  }

  rates
}

fn Line.all_runs(self, runs: [Run]) -> List<Run> {
  @own.study.stretches.map(stretch => stretch.run) + @parts_of(runs)
}

// Codes that lean toward a run because it's suspected can't also be the evidence against it.
pub fn Line.impartial_contrast(self, run: Run, runs: [Run], pooled: [Tally]) -> Contrast {
  var impartial = copy @tracing, rates = @rates(runs, pooled)
  if @part_of(run) is some(part) { rates[part.first..part.last + 1].fill(@usual_rate(runs)) }
  impartial.lean(rates)
  fair = study.tallies(impartial, heard_in(@own))
  Contrast { inside: @total_in(run, fair), usual: @usual_among(runs, fair) }
}

// The days of all the products. Here each carton that's been heard from is weighed by its product's
// usual rate, so `opened` is the complaints that were expected, and a rate of 1 is usual.
pub fn pooled_days(lines: [Line], runs: [Run], day_count: Size) -> List<Tally> {
  claim result.size == day_count

  var days = List.filled(day_count, scan.total([]))
  for line in lines {
    rate = line.usual_rate(runs)
    for at, own in line.tallies {
      edit day = days[line.places[at]]
      day.complaints += own.complaints
      day.opened += (rate * F64(own.opened)).round().to_int_clamped(1)
    }
  }

  days
}
