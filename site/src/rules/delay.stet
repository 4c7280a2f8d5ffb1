// How long a carton takes to get from the packing line to a phone call.
//
// A plain average of the waits in the log would be too short, since the slow calls about recent
// cartons haven't come yet. So each wait is judged only against the waits that the log could have
// seen for that packing day.
import time { Date, days_between }

// With fewer legible codes than this, the curve is mostly the first guess.
pub const calls_to_learn = 20

// The days on which calls were being logged.
pub data Period { first: Date, last: Date }

// A call whose packing day is known for certain.
pub data Wait { packed: Date, called: Date }

pub fn Wait.days(self) -> Int {
  claim @packed.plus_days(result) == some(@called)

  days_between(@packed, @called)
}

// Some days in `transit`, and then a log-normal wait. That has a `median` in days, and `width` is
// the deviation of its logarithm.
pub data Curve { median: F64, width: F64, transit: Int = 0 }

// Whether a product's delay was learned from its own calls, or from the whole log's.
pub type Source = own | borrowed

// `quick` and `slow` are the extremes among the curves that explain the log nearly as well as
// `usual` does. A product keeps its `own_waits`, since they may show that it's slower than a curve
// can tell.
pub data Delay {
  usual: Curve,
  quick: Curve,
  slow: Curve,
  learned_from: Int,
  source: Source = :own,
  own_waits: List<Wait> = [],
}

const first_guess = Curve { median: 28.0, width: 0.6 }

// A few calls follow no pattern, such as one from a showroom next door or a carton found in a loft.
// Allowing for them stops one odd call from bending the curve.
const stray_share = 0.02
const stray_days = 60.0

// A curve is plausible if its log-likelihood is within this of the best, which is about 95%.
const plausible_margin = 2.0

// A few calls can suggest a transit by chance, so it has to gain this much log-likelihood.
const transit_margin = 10.0

// The share of a day's calls that have come by the time that it's this many days old.
pub fn Curve.share_by(self, age: Int) -> F64 {
  if age < 0 { return 0.0 }
  days = F64(age) + 0.5
  regular = if age < @transit {
    0.0
  } else {
    deviations = ((days - F64(@transit)) / @median).ln() / @width
    (-deviations / F64(2).sqrt()).erfc() / 2.0
  }

  stray = 1.0 - (-days / stray_days).exp()
  (1.0 - stray_share) * regular + stray_share * stray
}

// The share that come at an age from `first` to `last`. It's never quite zero, so it can divide.
pub fn Curve.share_between(self, first: Int, last: Int) -> F64 {
  max(@share_by(last) - @share_by(first - 1), 1e-12)
}

// The share of a packing day's calls that come during a period.
pub fn Curve.share_during(self, packed: Date, period: Period) -> F64 {
  @share_between(days_between(packed, period.first), days_between(packed, period.last))
}

// The first age at which this percentage of a day's calls have come.
pub fn Curve.days_until(self, percent: Int) -> Int {
  require percent < 100
  claim not (@share_by(result) * 100.0 < F64(percent))
  claim every sooner in 0..result { @share_by(sooner) * 100.0 < F64(percent) }

  var age = 0
  while @share_by(age) * 100.0 < F64(percent) { age += 1 }
  age
}

pub fn Delay.is_learned(self) -> Bool { @learned_from >= calls_to_learn }

// A borrowed delay may be far too quick, and a product's first few calls can't show that, since
// they're its quickest.
pub fn Delay.is_trusted(self) -> Bool { @source == :own and @is_learned() }

// The delay that a product with these waits goes by.
pub fn for_product(own_waits: [Wait], whole_log: Delay, period: Period) -> Delay {
  if own_waits.size >= calls_to_learn { return Delay { ..learn(own_waits, period), own_waits } }
  Delay { ..whole_log, source: :borrowed, own_waits }
}

// The first age by which at least this percentage of the calls had come.
pub fn days_until_called(waits: [Wait], percent: Int) -> Int {
  require percent < 100
  claim every age: Int {
    if age >= result {
      waits.count(wait => wait.days() <= age) * 100 >= waits.size * percent
    }
  }

  claim every sooner in 0..result {
    waits.count(wait => wait.days() <= sooner) * 100 < waits.size * percent
  }

  taken = waits.map(wait => wait.days())
  var age = 0
  while taken.count(days => days <= age) * 100 < waits.size * percent { age += 1 }
  age
}

pub fn learn(waits: [Wait], period: Period) -> Delay {
  claim result.learned_from == waits.size and result.source == :own

  // Doubt about the delay can only put off the day on which a batch is cleared.
  claim result.quick.days_until(90) <= result.usual.days_until(90) <= result.slow.days_until(90)

  evidence = Evidence.of(waits, period)
  var fits = fits_after(0, evidence)
  if likely_transit(waits) is some(transit) {
    later = fits_after(transit, evidence)
    if later[0].score > fits[0].score + transit_margin { fits = later }
  }

  usual = fits[0].curve
  fits.sort_by(fit => fit.curve.days_until(90))
  Delay { usual, quick: fits[0].curve, slow: fits[fits.size - 1].curve, learned_from: waits.size }
}

// A plain log-normal curve can't stay flat for weeks and then rise steeply. So if hardly any call
// comes within a month, a transit is tried too, which ends a little before the calls begin.
fn likely_transit(waits: [Wait]) -> Int? {
  begin = days_until_called(waits, 5)
  if begin > 30 { begin - 10 } else { none }
}

// Searches a grid of curves, and then finer grids around those that are plausible.
fn fits_after(transit: Int, evidence: Evidence) -> List<Fit> {
  var grid = Grid { transit, log_median: (F64(2).ln(), F64(365).ln()), width: (0.15, 1.5) }
  var fits = plausible_fits(evidence, grid)
  for _ in 0..2 {
    grid = grid.around(fits.map(fit => fit.curve))
    fits = plausible_fits(evidence, grid)
  }

  fits
}

data Fit { curve: Curve, score: F64 }

// The best comes first.
fn plausible_fits(evidence: Evidence, grid: Grid) -> List<Fit> {
  var fits = grid.curves().map(curve => Fit { curve, score: evidence.score(curve) })
  fits.sort_with((a, b) => a.score > b.score)
  best = fits[0].score
  fits.filter(fit => fit.score >= best - plausible_margin)
}

// How many calls had each wait, and how many could only have had a wait in each range.
data Evidence { waits: Map<Int, Int> = Map(), ranges: Map<(Int, Int), Int> = Map() }

fn Evidence.of(waits: [Wait], period: Period) -> Evidence {
  var evidence = Evidence {}
  for wait in waits {
    range = (days_between(wait.packed, period.first), days_between(wait.packed, period.last))
    evidence.waits.get_or_insert(wait.days(), 0) += 1
    evidence.ranges.get_or_insert(range, 0) += 1
  }

  evidence
}

// The curve's log-likelihood, with a gentle pull toward the first guess.
fn Evidence.score(self, curve: Curve) -> F64 {
  median_gap = (curve.median / first_guess.median).ln() / 0.7
  width_gap = (curve.width - first_guess.width) / 0.2
  var score = -(median_gap.powi(2) + width_gap.powi(2)) / 2.0
  for wait, calls in @waits { score += F64(calls) * curve.share_between(wait, wait).ln() }
  for range, calls in @ranges {
    score -= F64(calls) * curve.share_between(range.0, range.1).ln()
  }

  score
}

const grid_steps = 10

data Grid { transit: Int, log_median: (F64, F64), width: (F64, F64) }

fn Grid.curves(self) -> List<Curve> {
  steps(@log_median).flat_map(log_median => {
    steps(@width).map(width => Curve { median: log_median.exp(), width, transit: @transit })
  })
}

fn Grid.around(self, curves: [Curve]) -> Grid {
  Grid {
    transit: @transit,
    log_median: narrowed(@log_median, curves.map(curve => curve.median.ln())),
    width: narrowed(@width, curves.map(curve => curve.width)),
  }
}

fn steps(range: (F64, F64)) -> List<F64> {
  (low, high) = range
  List.filled_by(grid_steps + 1, step => low + (high - low) * F64(step) / F64(grid_steps))
}

// The part of a range that's within one step of the values.
fn narrowed(range: (F64, F64), values: [F64]) -> (F64, F64) {
  step = (range.1 - range.0) / F64(grid_steps)
  var low = range.1, high = range.0
  for value in values {
    low = min(low, value - step)
    high = max(high, value + step)
  }

  (max(low, range.0), min(high, range.1))
}
