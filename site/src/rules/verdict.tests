import ./delay { Curve, Wait }
import ./helpers { day, known_delay }

test "a batch settles when nine calls in ten are in, by the slowest plausible curve" {
  expect settling_days(known_delay()) == 40
  expect settling_days(Delay { ..known_delay(), slow: Curve { median: 41.0, width: 0.5 } }) == 79
}

test "even the quickest customers leave a batch unsettled for two weeks" {
  expect settling_days(Delay { ..known_delay(), slow: Curve { median: 2.0, width: 0.2 } }) == 14
}

fn settling_after(own_days: [Int]) -> Int {
  own_waits = own_days.map(days => Wait { packed: day(0), called: day(days) })
  settling_days(Delay { ..known_delay(), own_waits })
}

test "whatever the curve says, a product also waits for nine in ten of its own calls" {
  expect settling_after([]) == 40 and settling_after([3, 5]) == 40
  expect settling_after([70]) == 70

  // The slowest is left out of ten calls, but not of nine, and only one is left out of nineteen.
  expect settling_after([90, 60] + List.filled(7, 50)) == 90
  expect settling_after([90, 60] + List.filled(8, 50)) == 60
  expect settling_after([90, 60, 55] + List.filled(16, 50)) == 60
}

test "a quiet day is clean only once there's enough to go on" {
  quiet = Facts { alarm: :quiet, age: 40, heard: 0.9 }
  standard = Standard { settling_days: 40, days_compared: 10 }
  expect judge(quiet, standard) == :clean
  expect judge(Facts { ..quiet, age: 39 }, standard) == :too_recent
  expect judge(Facts { ..quiet, heard: 0.4 }, standard) == :unknown
  expect judge(quiet, Standard { ..standard, days_compared: 9 }) == :unknown
  expect judge(quiet, Standard { ..standard, settling_days: none }) == :unknown
}
