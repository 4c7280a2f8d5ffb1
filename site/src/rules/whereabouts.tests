import ./helpers { call, calls_about, day, ordinary_calls, steady_batches }

fn previewed(new: Call) -> List<Place> {
  log = Log(ordinary_calls() + calls_about(42, 30), steady_batches())
  preview(new, log, Report(log, day(99)))
}

test "a preview lists just the days that fit, with the bad one first, however names are typed" {
  found = previewed(call(62, "26021[23]", product: "desk", part: "HINGE"))
  expect found.map(place => (place.packed, place.verdict)) == [(day(42), :bad), (day(43), :clean)]
  expect found.sum(place => place.pieces) == trace.whole
}

test "a product that has never been packed has no places" {
  expect previewed(call(62, "", product: "Sofa")).is_empty()
}
