import ./helpers { batch, calls_about, day, known_delay, ordinary_calls, steady_batches }
import ./log

const period = Period { first: day(0), last: day(100) }

// An old batch with 40 complaints in 40,000 cartons, and a bad one whose calls are half in.
fn half_heard() -> Study {
  calls = calls_about(0, 40) + calls_about(80, 50)
  Study(calls, [batch(0, 40_000), batch(80, 1000)], known_delay(), period)
}

test "a batch whose calls are half in will bring as many again" {
  // 49.6% of its calls are in, so 50.8 are to come. The old batch adds 0.2. The variance is
  // 51.0 + 50.8² / 50, and 1.28 deviations are 13.
  forecast = spares(half_heard(), known_delay(), period)
  expect forecast
    == Forecast { calls: 51, likely: 51, low: 39, high: 64, from_stretches: 51, if_not_stopped: 51 }
}

test "the spares from stretches count every stretch, and no ordinary day" {
  // The bad batches have had 90.5% and 49.6% of their calls, so 9.5 and 50.8 are to come. The
  // other days go at about 1 in 1,000, and have 22,200 cartons unopened.
  batches = [
    batch(0, 20_000), batch(60, 1000), batch(61, 20_000), batch(80, 1000), batch(100, 20_000),
  ]
  calls = calls_about(0, 20) + calls_about(60, 90) + calls_about(61, 18) + calls_about(80, 50)
  study = Study(calls, batches, known_delay(), period)
  forecast = spares(study, known_delay(), period)
  expect study.stretches.size == 2
  expect (forecast.from_stretches, forecast.likely) == (60, 83)
}

test "cartons that nobody has opened are expected to bring calls at the usual rate" {
  batches = [batch(0, 40_000), batch(100, 20_000)]
  study = Study(calls_about(0, 40), batches, known_delay(), period)
  forecast = spares(study, known_delay(), period)
  expect forecast.likely == 21 and forecast.from_stretches == 0
}

test "doubt about the delay widens the range" {
  unsure = Delay { ..known_delay(), slow: Curve { median: 35.0, width: 0.5 } }
  forecast = spares(half_heard(), unsure, period)
  expect forecast.likely == 51 and forecast.low < 30 and forecast.high > 100
}

test "the weeks add up to the whole forecast" {
  weeks = by_week(groups_of(half_heard()), half_heard().demand(), known_delay().usual, period, 100)
  var total = 0.0
  for expected in weeks { total += expected }
  expect total.is_near(51.0, 0.1)

  // From 20 days old to 27, the share that's in goes from 49.6% to 71.4%, of 100.8 calls.
  expect weeks[0].is_near(22.05, 0.1)
}

test "one very early call doesn't ask for more spares than there are cartons" {
  study = Study(calls_about(100, 1, wait: 0), [batch(100, 30)], known_delay(), period)
  forecast = spares(study, known_delay(), period)
  expect forecast.likely <= 30 and forecast.high <= 30
}

test "with nothing packed, nothing is to come" {
  study = Study(calls_about(0, 3), [], known_delay(), period)
  expect spares(study, known_delay(), period).high == 0
}

// A plain model, a day at a time: what will be requested if the line has been at least as bad as in
// this stretch ever since it began.
fn requested_if_going_on(going_on: Stretch<PerCarton>, study: Study) -> F64 {
  var requested = 0.0
  for at, judged in study.days {
    rate = max(rate_like(at, study), rate_like(min(at, going_on.run.first), study))
    unopened = 1.0 - known_delay().usual.share_by(days_between(judged.batch.packed, period.last))
    requested += rate * F64(judged.batch.cartons) * unopened
  }

  requested
}

// The rate of the days that are in the same stretch as this one, or like it are in none.
fn rate_like(at: Int, study: Study) -> F64 {
  like = stretch_at(at, study)
  var complaints = if like is none { 0.5 } else { 0.0 }, opened = 0.0
  for other_at, other in study.days {
    if stretch_at(other_at, study) != like { continue }
    complaints += F64(other.complaints) / 1e6
    opened += F64(other.batch.cartons) * other.heard
  }

  min(complaints / opened, 1.0)
}

fn stretch_at(at: Int, study: Study) -> Int? { study.stretches.find_where(it => it.run.has(at)) }

fn latest_to_reach_the_end(study: Study) -> Stretch<PerCarton>? {
  study.stretches.filter(it => it.widest.last == study.days.size - 1).max_by(it => it.run.first)
}

// For some days in a row, each packing day draws extra calls.
data Burst { age: Age, days: Length, calls: Length, wait: Age }
type Age = Int where 0 <= it <= 40
type Length = Int where 1 <= it <= 6
type Bursts = List<Burst> where it.size <= 4

// Days 0 to 100 have from 100 to 160 cartons each.
fn study_with(bursts: [Burst]) -> Study {
  var calls = ordinary_calls()
  for burst in bursts {
    first = 100 - burst.age
    for packed in first..min(first + burst.days, 101) {
      calls += calls_about(packed, burst.calls, wait: min(burst.wait, 100 - packed))
    }
  }

  batches = List.filled_by(101, packed => batch(packed, log.Cartons(100 + packed % 7 * 10)))
  Study(calls, batches, known_delay(), period)
}

test "where a stretch may be going on, the range reaches what would be requested if it is" (
  bursts: Bursts,
) {
  study = study_with(bursts)
  forecast = spares(study, known_delay(), period)
  going_on = latest_to_reach_the_end(study) else {
    expect forecast.if_not_stopped is none
    return
  }

  requested = requested_if_going_on(going_on, study).round()
  expect F64(forecast.high) >= requested
  expect forecast.if_not_stopped == requested.to_int()
}

test "of two stretches that may be going on, the later is used" {
  older = Burst { age: 8, days: 1, calls: 2, wait: 8 }
  study = study_with([older, Burst { age: 1, days: 1, calls: 2, wait: 1 }])
  expect study.stretches.map(it => (it.run.first, it.widest.last)) == [(99, 100), (92, 100)]

  figures = study.stretches.map(it => requested_if_going_on(it, study).round().to_int())
  expect figures[0] != figures[1]
  expect spares(study, known_delay(), period).if_not_stopped == figures[0]
}

type Severe = Int where 50 <= it <= 300

fn doubt_about_ends(severe_calls: Int) -> F64 {
  mild = List.filled_by(8, at => calls_about(71 + at, 2)).flat_map(it => it)
  calls = ordinary_calls() + mild + calls_about(80, severe_calls)
  ends_variance(Study(calls, steady_batches(), known_delay(), period), known_delay().usual, period)
}

test "the doubt about one stretch's ends doesn't grow with the spares that another will need" (
  severe_calls: Severe,
) {
  expect doubt_about_ends(severe_calls).is_near(doubt_about_ends(50), 1e-6)
}

test "a group's rate is pulled toward the one expected, the more so the less has been heard" {
  rates = half_heard().days.map(day => {
    Group.of([day]).pulled_to(0.01, 3.0).rate(known_delay().usual, period)
  })

  // The batches have 40 complaints from 39,800 opened and 50 from 496. The pull adds 3 from 300.
  expect rates[0].is_near(43.0 / 40_100.0, 1e-5) and rates[1].is_near(53.0 / 796.0, 1e-4)
}
