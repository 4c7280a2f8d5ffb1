import ../rules/helpers { date, day }

test "each day has an equal part of the width" {
  calendar = Calendar { first: day(10), last: day(13) }
  expect calendar.left_of(day(10)) == 0.0 and calendar.middle_of(day(13)) == 87.5
}

test "a long calendar is labeled by month, and a short one by week" {
  year = Calendar { first: day(3), last: day(364) }.ticks()
  expect year.map(it => it.month) == [2, 4, 6, 8, 10, 12] and year.all(it => it.day == 1)
  expect Calendar { first: day(0), last: day(14) }.ticks()
    == [date("2026-01-05"), date("2026-01-12")]
}

test "an axis ends at a round number" {
  expect [0.0, 1.5, 4.0, 41.0, 83.0, 1200.0].map(round_up) == [1.0, 2.0, 4.0, 60.0, 100.0, 2000.0]
}
