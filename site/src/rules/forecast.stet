// How many spares will still be asked for, from the cartons that have been packed so far.
import time { Date, days_between }
import ./delay { Curve, Delay, Period }
import ./demand { Demand }
import ./millionths { in_wholes }
import ./scan { PerCarton }
import ./stretch { Stretch, latest_going_on }
import ./study { Day, Study }

// A normal value is within this many deviations of its mean eight times in ten.
const range_deviations = 1.2816

// `likely` is the spares that the `calls` to come will ask for, and the rest count spares too. The
// true number should fall from `low` to `high` about eight times in ten. If a stretch may still be
// going on, `if_not_stopped` is the whole forecast supposing that it is, and `high` reaches it.
pub data Forecast {
  calls: Int,
  likely: Int,
  low: Int,
  high: Int,
  from_stretches: Int,
  if_not_stopped: Int?,
} where 0 <= low <= likely <= high

// A log may begin with a call, so its first days would suggest that one comes every day.
pub const least_days_logged = 7

pub fn is_possible(study: Study, period: Period) -> Bool {
  not study.days.is_empty() and days_between(period.first, period.last) >= least_days_logged
}

// While few cartons have been opened, one early call would suggest hundreds more. So until there
// are this many calls, or a stretch, each can only stand for so many more.
const calls_to_trust = 5
const most_to_come_a_call = 10

// The forecast, if there's enough for it to rest on. That goes by the calls, whatever they ask for.
pub fn if_supported(study: Study, delay: Delay, period: Period) -> Forecast? {
  if not is_possible(study, period) { return none }
  forecast = spares(study, delay, period)
  calls = study.tracing.traced_count()
  is_thin = calls < calls_to_trust and study.stretches.is_empty()
  if is_thin and forecast.calls > most_to_come_a_call * max(calls, 1) { none } else { forecast }
}

// Days that share one rate, and the complaints that it rests on.
pub data Group { days: List<Day>, complaints: F64 }

pub fn Group.of(days: [Day]) -> Group {
  Group { days, complaints: in_wholes(days.sum(day => day.complaints)) }
}

// The same, with its rate pulled toward an expected one by the weight of so many complaints.
pub fn Group.pulled_to(take self, expected: F64, weight: F64) -> Group {
  var opened = 0.0
  for day in @days { opened += F64(day.batch.cartons) * day.heard }
  rate = (@complaints + weight) / (opened + weight / expected)
  Group { ..self, complaints: rate * opened }
}

// Each stretch is a group, and the last group has the ordinary days.
pub fn groups_of(study: Study) -> List<Group> {
  var groups = study.stretches.map(stretch => Group.of(study.days_in(stretch.run)))
  ordinary = ordinary_days(study, 0, study.days.size)

  // As in the usual rate, half a complaint stands for those that chance has held back.
  groups.push(Group { days: ordinary, complaints: in_wholes(study.usual.complaints) + 0.5 })
  groups
}

// The days from `start` up to `end` that are in no stretch.
fn ordinary_days(study: Study, start: Int, end: Int) -> List<Day> {
  var ordinary = List<Day>()
  for at in start..end {
    if not study.stretches.any(stretch => stretch.run.has(at)) { ordinary.push(study.days[at]) }
  }

  ordinary
}

// Complaints per carton. An early call can suggest a huge rate, but a carton can't lack the same
// part twice.
pub fn Group.rate(self, curve: Curve, period: Period) -> F64 {
  var opened = 0.0
  for day in @days {
    opened += F64(day.batch.cartons) * curve.share_during(day.batch.packed, period)
  }

  if @days.is_empty() { 0.0 } else { min(@complaints / opened, 1.0) }
}

// The cartons to be heard from between `first_day` and `last_day`, which are counted from today.
fn opening(days: [Day], first_day: Int, last_day: Int, curve: Curve, period: Period) -> F64 {
  var cartons = 0.0
  for day in days {
    age = days_between(day.batch.packed, period.last)
    cartons += F64(day.batch.cartons) * curve.share_between(age + first_day, age + last_day)
  }

  cartons
}

fn unopened(days: [Day], curve: Curve, period: Period) -> F64 {
  opening(days, 1, 100 * 365, curve, period)
}

fn Group.calls_between(self, first_day: Int, last_day: Int, curve: Curve, period: Period) -> F64 {
  @rate(curve, period) * opening(@days, first_day, last_day, curve, period)
}

pub fn Group.calls_to_come(self, curve: Curve, period: Period) -> F64 {
  @rate(curve, period) * unopened(@days, curve, period)
}

// Every day from `since` is taken at this rate, unless its group's is worse. The days before keep
// their group's.
pub fn calls_if_going_on(
  since: Date,
  rate: F64,
  groups: [Group],
  curve: Curve,
  period: Period,
) -> F64 {
  var calls = 0.0
  for group in groups {
    later = group.days.filter(day => day.batch.packed >= since)
    earlier = group.days.filter(day => day.batch.packed < since)
    found = group.rate(curve, period)
    calls += max(rate, found) * unopened(later, curve, period)
    calls += found * unopened(earlier, curve, period)
  }

  calls
}

// The same for one of a study's own stretches.
pub fn calls_if_not_stopped(
  stretch: Stretch<PerCarton>,
  study: Study,
  groups: [Group],
  curve: Curve,
  period: Period,
) -> F64 {
  days = study.days_in(stretch.run)
  calls_if_going_on(days[0].batch.packed, Group.of(days).rate(curve, period), groups, curve, period)
}

// The calls to come and the spares that they'll ask for, before they're rounded. `variance` is from
// chance and from doubt about the rates and the quantities.
pub data Estimate {
  calls: F64,
  mean: F64,
  from_stretches: F64,
  variance: F64,
  delay_deviation: F64,
}

// The last group has the ordinary days.
pub fn Estimate.of(groups: [Group], demand: Demand, delay: Delay, period: Period) -> Estimate {
  var mean = 0.0, from_stretches = 0.0, rate_variance = 0.0, delay_deviation = 0.0
  for at, group in groups {
    to_come = group.calls_to_come(delay.usual, period)
    mean += to_come
    if at < groups.size - 1 { from_stretches += to_come }
    rate_variance += to_come.powi(2) / max(group.complaints, 0.5)

    // The quick and the slow curves are about two deviations either side of the usual one.
    gap = group.calls_to_come(delay.slow, period) - group.calls_to_come(delay.quick, period)
    delay_deviation += gap / 4.0
  }

  Estimate {
    calls: mean,
    mean: mean * demand.average(),
    from_stretches: from_stretches * demand.average(),
    variance: demand.variance_for(mean, mean + rate_variance),
    delay_deviation: delay_deviation * demand.average(),
  }
}

// The bottom and the top of the range, which hold `likely` and stay within the cap. `average` is
// the spares that a call asks for.
pub fn range_around(likely: Int, mean: F64, variance: F64, average: F64, cap: Int) -> (Int, Int) {
  low = quantile(mean, variance, -range_deviations)
  high = quantile(mean, variance, range_deviations)

  // Rounding reaches half a spare further out. But spares come a call at a time, so it takes half a
  // call for a small range to hold as often. A top that's next to nothing is only doubled.
  reach = (average - 1.0) / 2.0
  (rounded(low - reach, 0, likely), rounded(high + min(reach, high), likely, cap))
}

// The cap is the cartons packed, times the average of the study's calls.
pub spec fn is_within_the_cap(forecast: Forecast, study: Study) -> Bool {
  cartons = study.days.sum(day => day.batch.cartons)
  quantities = study.tracing.traces.map(it => it.call.quantity)
  if quantities.all(quantity => quantity == 1) {
    forecast.high <= cartons
  } else {
    forecast.high * quantities.size <= cartons * quantities.sum(quantity => Int(quantity))
  }
}

pub fn spares(study: Study, delay: Delay, period: Period) -> Forecast {
  claim is_within_the_cap(result, study)
  claim result.from_stretches <= result.likely

  // Wherever a stretch may still be going on, there's a figure for that, and the range reaches it.
  claim (result.if_not_stopped is not none)
    == study.stretches.any(it => it.widest.last == study.days.size - 1)
  claim if result.if_not_stopped is some(figure) { figure <= result.high }

  tested claim if study.tracing.traces.all(it => it.call.quantity == 1) {
    result.likely == result.calls
  }

  (groups, demand) = (groups_of(study), study.demand())
  estimate = Estimate.of(groups, demand, delay, period)
  average = demand.average()

  // Chance, the rates, the delay and the stretches' ends each add their own doubt.
  variance = estimate.variance
    + estimate.delay_deviation.powi(2)
    + ends_variance(study, delay.usual, period) * average.powi(2)
  cap = demand.cap(study.cartons())
  likely = rounded(estimate.mean, 0, cap)
  (low, high) = range_around(likely, estimate.mean, variance, average, cap)
  if_not_stopped = latest_going_on(study.stretches).map(stretch => {
    rounded(calls_if_not_stopped(stretch, study, groups, delay.usual, period) * average, 0, cap)
  })

  Forecast {
    calls: rounded(estimate.calls, 0, study.cartons()),
    likely,
    low,
    high: max(high, if_not_stopped else 0),
    from_stretches: rounded(estimate.from_stretches, 0, likely),
    if_not_stopped,
  }
}

pub fn ends_variance(study: Study, curve: Curve, period: Period) -> F64 {
  var variance = 0.0
  for stretch in study.stretches {
    variance += ends_deviation(stretch, study, curve, period).powi(2)
  }

  variance
}

// A stretch that runs on into unopened cartons would bring many more calls. Its widest ends are
// about two deviations out.
fn ends_deviation(stretch: Stretch<PerCarton>, study: Study, curve: Curve, period: Period) -> F64 {
  found = Group.of(study.days_in(stretch.run)).calls_to_come(curve, period)
  fringe = ordinary_days(study, stretch.widest.first, stretch.widest.last + 1)
  widest = Group.of(study.days_in(stretch.run) + fringe).calls_to_come(curve, period)
  (widest - found) / 2.0
}

// Wilson and Hilferty's formula for a gamma distribution, which leans upward as counts do.
fn quantile(mean: F64, variance: F64, deviations: F64) -> F64 {
  if mean <= 0.0 { return 0.0 }
  skew = variance / mean.powi(2) / 9.0
  mean * (1.0 - skew + deviations * skew.sqrt()).powi(3)
}

pub fn rounded(expected: F64, least: Int, most: Int) -> Int {
  expected.round().to_int_clamped(least, most)
}

// The spares that are expected in each of the coming weeks.
pub fn by_week(
  groups: [Group],
  demand: Demand,
  curve: Curve,
  period: Period,
  weeks: Size,
) -> List<F64> {
  var expected = List.filled(weeks, 0.0)
  for group in groups {
    for week in 0..weeks {
      calls = group.calls_between(7 * week + 1, 7 * week + 7, curve, period)
      expected[week] += calls * demand.average()
    }
  }

  expected
}
