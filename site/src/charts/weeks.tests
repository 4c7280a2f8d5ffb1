import ../rules/finding_helpers { hinge_pool }
import ../rules/helpers { batch, call, day, known_delay }
import ../rules/log { Call }
import ../rules/worked_logs { beds_and_desks, beds_by_four_and_desks_by_two, july_24 }

test "each call falls in its own week, and the forecast begins tomorrow" {
  period = Period { first: day(0), last: day(99) }
  calls = [43, 44, 92, 93, 99].map(received => call(received, ""))
  study = Study(calls, [batch(30, 100)], known_delay(), period)
  weeks = around_today(study, known_delay().usual, period)
  expect weeks[..8].map(week => week.spares) == [1.0, 0.0, 0.0, 0.0, 0.0, 0.0, 1.0, 2.0]
  expect weeks[0].first == day(44) and not weeks[7].is_ahead
  expect weeks[8].first == day(100) and weeks[8].is_ahead
}

test "a past week has what its own calls asked for, and one ahead goes by the average" {
  period = Period { first: day(0), last: day(99) }
  weeks_for = [[1, 1, 1], [9, 1, 2]].map(quantities => {
    calls = List.filled_by(3, at => Call { ..call(92 + at, ""), quantity: quantities[at] })
    around_today(Study(calls, [batch(70, 100)], known_delay(), period), known_delay().usual, period)
  })

  expect weeks_for[1][6..8].map(week => week.spares) == [9.0, 3.0]
  expect weeks_for[0][8].spares > 0.1
    and weeks_for[1][8].spares.is_near(4.0 * weeks_for[0][8].spares, 1e-9)
}

test "the weeks for all products are the sums of each product's" {
  log = each(beds_and_desks(), beds_by_four_and_desks_by_two())
  (pool, period) = (hinge_pool(log), log.period(july_24))
  own = pool.lines.map(line => around_today(line.own.study, line.own.delay.usual, period))
  for at, week in around_today_for_pool(pool, period) {
    expect week.spares.is_near(own[0][at].spares + own[1][at].spares, 1e-9)
  }
}
