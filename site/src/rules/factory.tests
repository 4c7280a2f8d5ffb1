// These tests run many made-up factories, and count how often the page is right about them.
import ./helpers { day }
import ./report { Report }

const today = day(160)
const trials = 100

fn desks(spells: [Spell], busy: [Spell], seed: Int) -> Log {
  parts: List<Part> = [Part { name: "Hinge", missing_per_thousand: 3.0, spells }]
  run([Product { name: "Desk", cartons_a_day: 200, parts, spells: busy }], day(0), today, seed)
}

test "a sound factory is seldom accused, even when it has a rush" {
  rush = Spell { first: day(60), last: day(74), times: 5.0 }
  verdicts = List.filled_by(trials, seed => {
    Report(desks([], [rush], seed), today).findings[0].study.verdict()
  })

  expect verdicts.count(it => it == :bad) <= 1
  expect verdicts.count(it => it == :suspect) <= 5
}

test "a bad week is found to within three days, whether it's old or recent" {
  began = each(67, 130)
  fault = Spell { first: day(began), last: day(began + 4), times: 15.0 }
  var found = 0
  for seed in 0..trials {
    study = Report(desks([fault], [], seed), today).findings[0].study
    bad = study.days.filter(it => it.verdict == :bad).map(it => it.batch.packed)
    first = bad.first() else continue
    last = bad.last() else continue
    early = time.days_between(first, fault.first)
    late = time.days_between(fault.last, last)
    if early.abs() <= 3 and late.abs() <= 3 { found += 1 }
  }

  expect found >= 85
}

test "the range for spares holds the true number about eight times in ten" {
  began = each(67, 130, 144)
  fault = Spell { first: day(began), last: day(began + 4), times: 20.0 }
  var held = 0, forecast_total = 0, true_total = 0
  for seed in 0..trials {
    whole_log = desks([fault], [], seed)
    still_to_come = whole_log.calls.count(call => call.received > today)
    spares = Report(whole_log, today).findings[0].spares else panic("the log is months old")
    if spares.low <= still_to_come <= spares.high { held += 1 }
    forecast_total += spares.likely
    true_total += still_to_come
  }

  expect 70 <= held <= 92
  expect (forecast_total - true_total).abs() * 5 <= true_total
}

test "if a fault hasn't stopped, the figure for that is about right" {
  fault = Spell { first: day(135), last: today, times: 10.0 }
  var shown = 0, reached = 0, figure_total = 0, true_total = 0
  for seed in 0..trials {
    whole_log = desks([fault], [], seed)
    still_to_come = whole_log.calls.count(call => call.received > today)
    spares = Report(whole_log, today).findings[0].spares else panic("the log is months old")
    figure = spares.if_not_stopped else continue
    shown += 1
    if still_to_come <= spares.high { reached += 1 }
    figure_total += figure
    true_total += still_to_come
  }

  expect shown >= 75 and reached >= 45
  expect (figure_total - true_total).abs() * 4 <= true_total
}
