import ../rules/helpers { batch, call, day, known_delay }
import ../rules/pool { hinge_pool }
import ../rules/worked_logs { beds_and_desks, july_24 }

test "each call falls in its own week, and the forecast begins tomorrow" {
  period = Period { first: day(0), last: day(99) }
  calls = [43, 44, 92, 93, 99].map(received => call(received, ""))
  study = Study(calls, [batch(30, 100)], known_delay(), period)
  weeks = around_today(study, known_delay().usual, period)
  expect weeks[..8].map(week => week.calls) == [1.0, 0.0, 0.0, 0.0, 0.0, 0.0, 1.0, 2.0]
  expect weeks[0].first == day(44) and not weeks[7].is_ahead
  expect weeks[8].first == day(100) and weeks[8].is_ahead
}

test "the weeks for all products are the sums of each product's" {
  (pool, period) = (hinge_pool(beds_and_desks()), beds_and_desks().period(july_24))
  own = pool.lines.map(line => around_today(line.own.study, line.own.delay.usual, period))
  for at, week in around_today_for_pool(pool, period) {
    expect week.calls.is_near(own[0][at].calls + own[1][at].calls, 1e-9)
  }
}
