import ./helpers { batch, call, calls_about, day, known_delay, ordinary_calls, steady_batches }

fn study_of(calls: [Call], began: Int = 0, delay: Delay = known_delay()) -> Study {
  Study(calls, steady_batches(), delay, Period { first: day(began), last: day(99) })
}

// Each verdict in turn, with the day on which it begins.
fn verdicts(study: Study) -> List<(Int, Verdict)> {
  var changes = List<(Int, Verdict)>()
  for at, judged in study.days {
    if changes.last()?.1 != judged.verdict { changes.push((at, judged.verdict)) }
  }

  changes
}

test "with nothing wrong, days are clean until they're too recent" {
  study = study_of(ordinary_calls())
  expect verdicts(study) == [(0, :clean), (60, :too_recent)]
  expect study.verdict() == :clean
}

test "a burst is named, and the days around it stay clean" {
  study = study_of(ordinary_calls() + calls_about(32, 12) + calls_about(33, 12))
  expect verdicts(study) == [(0, :clean), (32, :bad), (34, :clean), (60, :too_recent)]
  expect study.stretches[0].tally.complaints == 24 * whole and study.usual.complaints == 16 * whole
}

// At the same rate, the days since would have drawn about 18 calls by now.
test "a fault that took up most of the record isn't taken for the usual rate" {
  study = study_of(List.filled_by(60, packed => calls_about(packed, 1)[0]))
  expect study.days[..60].all(it => it.verdict == :bad)
  expect study.stretches.map(it => it.run) == [Run { first: 0, last: 59 }]
}

test "the latest named stretch leads, even if an older one was worse" {
  study =
    study_of(ordinary_calls() + calls_about(12, 50) + calls_about(32, 12) + calls_about(52, 4))
  expect study.stretches.map(it => (it.run.first, it.is_named))
    == [(32, true), (12, true), (52, false)]
}

test "a mild stretch just before a severe one doesn't cast doubt on the months since" {
  mild = List.filled_by(8, at => calls_about(11 + at, 2)).flat_map(it => it)
  study = study_of(ordinary_calls() + mild + calls_about(21, 150))
  expect study.stretches.map(it => (it.run.first, it.run.last)) == [(21, 21), (10, 18)]
  expect stretch.latest_going_on(study.stretches) is none
  expect study.days[25..60].all(it => it.verdict == :clean)
}

test "three calls are weak evidence against an old batch, and strong against a new one" {
  expect study_of(ordinary_calls() + calls_about(32, 3)).days[32].verdict == :clean
  expect study_of(ordinary_calls() + calls_about(32, 4)).days[32].verdict == :suspect
  expect study_of(ordinary_calls() + calls_about(92, 3, wait: 6)).days[92].verdict == :bad
}

test "smudged codes lean toward a bad day, and don't blacken its month" {
  smudged = List.filled(20, call(60, "2602??"))
  study = study_of(ordinary_calls() + calls_about(42, 20) + smudged)
  expect verdicts(study) == [(0, :clean), (42, :bad), (43, :clean), (60, :too_recent)]
  expect study.days[42].complaints > 37 * whole
  expect study.days.sum(it => it.complaints) == 56 * whole
}

test "codes that give only the month blame the month, if their calls come over many weeks" {
  var calls = ordinary_calls()
  for packed in 31..=58 {
    for wait in [13, 20, 32] { calls.push(call(packed + wait, "2602??")) }
  }

  run = study_of(calls).stretches[0].run
  expect 30 <= run.first <= 33 and 58 <= run.last <= 60
}

test "if they all come on one day, they blame the days that make the wait a usual one" {
  run = study_of(ordinary_calls() + List.filled(90, call(75, "2602??"))).stretches[0].run
  expect 45 <= run.first <= 55 and 58 <= run.last <= 60
}

test "days whose calls came before the log began aren't declared clean" {
  study = study_of(ordinary_calls().filter(it => it.received >= day(50)), began: 50)
  expect verdicts(study) == [(0, :unknown), (30, :clean), (60, :too_recent)]
}

test "nothing is clean until the delay has been learned" {
  study = study_of(ordinary_calls(), delay: known_delay(learned_from: 19))
  expect verdicts(study) == [(0, :unknown)]
}

test "a product with no packing totals has calls but no days" {
  study = Study([call(5, "")], [], known_delay(), Period { first: day(5), last: day(9) })
  expect study.untraced_count() == 1 and study.verdict() == :unknown
}

test "codes that only lean toward a suspect day aren't the evidence that names it" {
  study = study_of(ordinary_calls() + calls_about(42, 4) + List.filled(3, call(60, "2602??")))
  expect study.days[42].complaints > 5 * whole and study.days[42].verdict == :suspect
}

test "unopened days just after a bad one are suspect" {
  study = study_of(ordinary_calls() + calls_about(97, 3, wait: 2))
  expect study.days[97..].map(it => it.verdict) == [:bad, :suspect, :suspect]
}

// Days in a row from day 0, and calls as (how many, the day they came, the code).
fn rates_against_usual(cartons: [log.Cartons], heard: [(Int, Int, Str)], today: Int) -> List<F64> {
  batches = List.filled_by(cartons.size, packed => batch(packed, cartons[packed]))
  calls = heard.flat_map(((count, received, stamp)) => List.filled(count, call(received, stamp)))
  study = Study(calls, batches, known_delay(), Period { first: day(0), last: day(today) })
  study.stretches.map(it => it.tally.rate() / study.usual.rate())
}

// In these logs the search doesn't settle, and the codes' last lean empties one of its runs.
test "a run that the smudged codes have left isn't shown, and the others still are" {
  first = [(12, 10, "26010[16]"), (37, 10, "26010[28]"), (14, 10, "26010[56]")]
  second = [(9, 14, "26010[49]"), (14, 2, "26010[35]"), (11, 14, "26010?"), (27, 14, "26010[14]")]
  ratios = each(
    rates_against_usual([2, 815, 2, 1, 290, 11, 1, 1], first, 10),
    rates_against_usual([753, 875, 1132, 1], second, 14),
  )

  expect not ratios.is_empty() and ratios.all(ratio => ratio > 1.0)
}

data Burst { gap: Gap, days: Length, calls_a_day: Calls }
type Gap = Int where 0 <= it <= 3
type Length = Int where 1 <= it <= 6
type Calls = Int where 2 <= it <= 60

// The bursts follow each other from day 20, and are over by day 38.
test "days that are well clear of every burst are clean, however the bursts lie together" (
  bursts: [Burst; 2],
) {
  var calls = ordinary_calls(), packed = 20
  for burst in bursts {
    packed += burst.gap
    for _ in 0..burst.days {
      calls += calls_about(packed, burst.calls_a_day)
      packed += 1
    }
  }

  study = study_of(calls)
  expect (study.days[..10] + study.days[48..60]).all(it => it.verdict == :clean)
  expect stretch.latest_going_on(study.stretches) is none
}
