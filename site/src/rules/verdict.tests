import ./delay { Curve }
import ./helpers { known_delay }

test "a batch settles when nine calls in ten are in, by the slowest plausible curve" {
  expect settling_days(known_delay()) == 40
  expect settling_days(Delay { ..known_delay(), slow: Curve { median: 41.0, width: 0.5 } }) == 79
}

test "even the quickest customers leave a batch unsettled for two weeks" {
  expect settling_days(Delay { ..known_delay(), slow: Curve { median: 2.0, width: 0.2 } }) == 14
}

test "a quiet day is clean only once there's enough to go on" {
  day = Facts { alarm: :quiet, age: 40, heard: 0.9 }
  standard = Standard { settling_days: 40, days_compared: 10 }
  expect judge(day, standard) == :clean
  expect judge(Facts { ..day, age: 39 }, standard) == :too_recent
  expect judge(Facts { ..day, heard: 0.4 }, standard) == :unknown
  expect judge(day, Standard { ..standard, days_compared: 9 }) == :unknown
  expect judge(day, Standard { ..standard, settling_days: none }) == :unknown
}
