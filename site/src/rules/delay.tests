import random
import ./helpers { day }

// Ten calls for each packing day, of which the log has only those that came during the period.
fn logged_waits(median: F64, period: Period) -> List<Wait> {
  var rng = random.new(1), waits = List<Wait>()
  for packed in day(0).through(period.last) {
    for _ in 0..10 {
      days = (median * (0.5 * rng.normal()).exp()).round().to_int_clamped(0, 999)
      called = packed.plus_days(days) else continue
      if period.first <= called <= period.last { waits.push(Wait { packed, called }) }
    }
  }

  waits
}

fn middle_wait(waits: [Wait]) -> Int {
  waits.map(wait => days_between(wait.packed, wait.called)).sorted()[waits.size / 2]
}

test "a curve gives the shares that a table of the normal distribution does" {
  curve = Curve { median: 20.5, width: 0.5 }
  expect curve.share_by(-1) == 0.0
  expect curve.share_by(20).is_near(0.98 * 0.5 + 0.02 * 0.2894, 0.0001)
  expect curve.share_by(40).is_near(0.98 * 0.9134 + 0.02 * 0.4908, 0.0001)
  expect curve.days_until(50) == 21 and curve.days_until(90) == 40
}

test "a day's share leaves out its calls before the log began, and those still to come" {
  // By the test above, 49.58% have come after 20 days, and 90.49% after 40.
  curve = Curve { median: 20.5, width: 0.5 }
  expect curve.share_during(day(10), Period { first: day(0), last: day(30) })
    .is_near(0.4958, 0.0001)
  expect curve.share_during(day(10), Period { first: day(31), last: day(50) })
    .is_near(0.4091, 0.0002)
}

test "the delay is learned from a long log" {
  median = each(8.0, 25.0, 60.0)
  period = Period { first: day(0), last: day(300) }
  delay = learn(logged_waits(median, period), period)
  expect delay.is_learned()
  expect delay.usual.median.is_near(median, median * 0.05)
  expect delay.usual.width.is_near(0.5, 0.04)
}

test "calls that haven't come yet don't make the delay look short" {
  period = Period { first: day(0), last: day(70) }
  waits = logged_waits(40.0, period)
  expect middle_wait(waits) < 34
  expect learn(waits, period).usual.median.is_near(40.0, 3.0)
}

test "calls that came before the log began don't make it look long" {
  period = Period { first: day(100), last: day(140) }
  waits = logged_waits(30.0, period).filter(wait => wait.packed <= day(90))
  expect middle_wait(waits) > 38
  expect learn(waits, period).usual.median.is_near(30.0, 4.0)
}

test "a long transit is learned, and a product that's just slow is given none" {
  period = Period { first: day(0), last: day(300) }
  shipped = logged_waits(8.0, Period { ..period, last: day(200) }).map(wait => {
    Wait { ..wait, called: wait.called.plus_days(100) else panic("that's a date") }
  })

  curve = learn(shipped, period).usual
  expect curve.days_until(50) == 108 and curve.share_by(100) < 0.03
  expect learn(logged_waits(90.0, period), period).usual.transit == 0
}

test "a young log leaves room for a much slower curve" {
  period = Period { first: day(0), last: day(35) }
  delay = learn(logged_waits(40.0, period), period)
  true_days = Curve { median: 40.0, width: 0.5 }.days_until(90)
  expect delay.quick.days_until(90) < true_days < delay.slow.days_until(90)
}

test "with no calls, the first guess stands" {
  delay = learn([], Period { first: day(0), last: day(0) })
  expect not delay.is_learned()
  expect delay.usual.median.is_near(28.0, 4.0)
}

test "any waits give curves that are in order" (pairs: List<(u8, u8)>) {
  waits =
    pairs.map(((packed, wait)) => Wait { packed: day(packed), called: day(Int(packed) + wait) })
  delay = learn(waits, Period { first: day(0), last: day(510) })
  expect delay.quick.days_until(90) <= delay.usual.days_until(90) <= delay.slow.days_until(90)
}
