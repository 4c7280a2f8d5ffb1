import ./helpers { batch, call, calls_about, day, ordinary_calls, steady_batches }

fn busy_log() -> Log {
  dowels = calls_about(40, 25, part: "Dowel")
  beds = [call(30, "260101", product: "Bed"), call(31, "260102", product: "Bed")]
  Log(ordinary_calls() + dowels + beds, steady_batches() + [batch(0, 50, product: "Bed")])
}

test "each part of each product is judged by itself, and the worst comes first" {
  report = Report(busy_log(), day(99))
  summaries = report.findings.map(it => {
    "{it.subject.product} {it.subject.part} {it.study.tracing.traces.size} {it.study.verdict().name}"
  })

  expect summaries == ["Desk Dowel 25 bad", "Desk Hinge 16 clean", "Bed Hinge 2 unknown"]
  expect report.untraced_count() == 1
}

test "a report on an earlier day knows nothing of what came later" {
  report = Report(busy_log(), day(59))
  expect report.finding_for(Subject { product: "Desk", part: "Dowel" }) is none
  expect report.findings.all(it => it.study.days.all(judged => judged.batch.packed <= day(59)))
}

test "an empty log has no findings" { expect Report(Log([], []), day(0)).findings.is_empty() }

type Small = Int where 0 <= it <= 40

test "any log gives a report in which each call counts once" (
  packing: List<(Small, log.Cartons)>,
  heard: List<(Small, Small, Bool)>,
  today: u16,
) {
  calls = heard.map(((packed, wait, is_smudged)) => {
    if is_smudged { call(packed + wait, "2601??") } else { calls_about(packed, 1, wait: wait)[0] }
  })

  report =
    Report(Log(calls, packing.map(((packed, cartons)) => batch(packed, cartons))), day(today))
  pieces = report.findings.sum(it => it.study.days.sum(judged => judged.complaints))
  expect pieces + report.untraced_count() * 1_000_000
    == calls.count(it => it.received <= day(today)) * 1_000_000
}
