import ./helpers { call, calls_about, day, ordinary_calls, steady_batches }
import ./log { Log }
import ./report { Subject }

fn previewed(new: Call) -> List<Place> {
  log = Log(ordinary_calls() + calls_about(42, 30), steady_batches())
  preview(new, Report(log, day(99)))
}

test "a preview lists just the days that fit, with the bad one first, however names are typed" {
  found = previewed(call(62, "26021[23]", product: "desk", part: "HINGE"))
  expect found.map(place => (place.packed, place.verdict)) == [(day(42), :bad), (day(43), :clean)]
  expect found.sum(place => place.share) == millionths.whole
}

test "a product that has never been packed has no places" {
  expect previewed(call(62, "", product: "Sofa")).is_empty()
}

// Four calls make day 32 worth a look, and three don't.
test "a call that's being edited isn't counted twice, and a new one is counted" {
  logged = calls_about(32, 3)
  report = Report(Log(ordinary_calls() + calls_about(62, 1) + logged, steady_batches()), day(99))
  expect preview(logged[0], report).map(place => place.verdict) == [:clean]
  expect preview(Call { ..logged[0], id: "" }, report).map(place => place.verdict) == [:suspect]
}

type Packed = Int where 0 <= it <= 79
type Smudge = Int where 4 <= it <= 5

// A smudged code teaches nothing about the delay, so here the preview has no excuse to differ.
test "a smudged call is traced, once it's saved, just as its preview said" (
  packed: Packed,
  smudge: Smudge,
  is_new_part: Bool,
) {
  var new = calls_about(packed, 1, part: if is_new_part { "Knob" } else { "Hinge" })[0]
  new.id = "new"
  new.code.marks[smudge] = :smudged
  calls = ordinary_calls() + calls_about(42, 30) + calls_about(12, 9, part: "Dowel")
  saved = Report(Log(calls + [new], steady_batches()), day(99))
  study = saved.case_for(Subject { product: "Desk", part: new.part }).study
  traced = study.tracing.traces.first_where(it => it.call == new) else panic("it was saved")
  expect preview(new, Report(Log(calls, steady_batches()), day(99))) == places(traced, study)
}

// The computer's clock may have been put back since they were logged.
test "a preview leaves out calls that are dated after today, as the findings do" {
  log = Log(ordinary_calls() + calls_about(62, 4) + calls_about(32, 30, wait: 90), steady_batches())
  expect preview(calls_about(32, 1)[0], Report(log, day(99))).map(it => it.verdict) == [:clean]
}

test "a call that's dated before any other shows that the log was open by then" {
  report = Report(
    Log(
      ordinary_calls().filter(it => it.received >= day(50)) + calls_about(42, 30),
      steady_batches(),
    ),
    day(99),
  )
  expect preview(calls_about(10, 1, wait: 45)[0], report).map(it => it.verdict) == [:unknown]
  expect preview(calls_about(10, 1, wait: 2)[0], report).map(it => it.verdict) == [:clean]
}

test "a call from before the log was kept has no places, and doesn't move the log's start" {
  log = Log(ordinary_calls() + calls_about(42, 30), steady_batches(), kept_since: day(50))
  report = Report(log, day(99))
  expect preview(calls_about(10, 1, wait: 39)[0], report).is_empty()
  expect preview(calls_about(10, 1, wait: 40)[0], report).map(it => it.verdict) == [:unknown]
}
