import ./helpers { calls_about, day, known_delay, steady_batches }
import ./log { Call }
import ./search

// Days 0 to 99 have 100 cartons each, and day 99 is today.
fn confirmed_among(runs: [Run], calls: [Call], began: Int = 0) -> List<Run> {
  period = Period { first: day(began), last: day(99) }
  logged = calls.filter(call => period.first <= call.received <= period.last)
  tracing = Tracing(logged, steady_batches(), known_delay().usual)
  (days, places) =
    (search.tallies(tracing, List.filled(100, 1.0)), List.filled_by(100, at => Size(at)))
  confirmed(runs, days, [Side { tracing, places }], period)
}

fn each_day(first: Int, last: Int, count: Int, wait: Int) -> List<Call> {
  List.filled_by(last - first + 1, at => calls_about(first + at, count, wait: wait)).flatten()
}

test "days aren't worse than others that are too young, or too old, to have had their calls" {
  expect confirmed_among([Run { first: 0, last: 39 }], each_day(0, 99, 5, 60)).is_empty()
  expect confirmed_among([Run { first: 30, last: 79 }], each_day(0, 99, 5, 20), began: 50)
    .is_empty()
}

test "they are worse than others that have waited as long, and had none" {
  run = Run { first: 0, last: 39 }
  expect confirmed_among([run], each_day(0, 39, 5, 55)) == [run]
}

test "a bad week is compared with the days of the runs that are dropped" {
  week = Run { first: 10, last: 16 }
  runs = [Run { first: 0, last: 9 }, week, Run { first: 17, last: 39 }]
  expect confirmed_among(runs, each_day(0, 99, 5, 60) + each_day(10, 16, 10, 60)) == [week]
}
