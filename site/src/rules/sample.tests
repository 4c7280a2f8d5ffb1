import ./report { Report }

test "the sample's two faults are found to the day, and its rush isn't blamed" {
  var found = List<Text>()
  for finding in Report(sample_log(), today).findings {
    for stretch in finding.study.stretches {
      days = finding.study.days_in(stretch.run).map(day => day.batch.packed)
      found.push("{finding.subject.part} {days[0]} {days[days.size - 1]}")
    }
  }

  expect found == ["Hinge 2026-11-05 2026-11-13", "Drawer runner 2026-08-11 2026-08-14"]
}
