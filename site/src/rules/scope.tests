import ./helpers { day, known_delay, steady_batches }
import ./millionths { whole }
import ./scan { PerCarton }

// By this delay, over 19 in 20 of a day's calls have come when it's 49 days old.
test "a day is out of scope if nearly all of its calls came before the log began" {
  firsts = [0, 49, 50, 80, 200].map(began => {
    Scope.of(steady_batches(), known_delay().usual, Period { first: day(began), last: day(300) })
  })

  expect firsts.map(scope => scope.first) == [0, 0, 1, 31, 100]
}

test "a run is found, and widened, only among the days in scope" {
  var days = List.filled(60, Tally<PerCarton> { complaints: whole / 5, base: 100 * whole })
  for at in 5..=20 { days[at] = Tally { complaints: 0, base: whole / 100 } }
  for at in [3, 21] { days[at].complaints = 9 * whole }

  (scope, run) = (Scope { first: 10 }, Run { first: 21, last: 21 })
  expect scope.find_runs(days) == [run] and scope.best_runs(days, 0.002) == [run]
  expect scope.widest(days, run, [run], 0.002).first == 10
  expect scope.part_of(Run { first: 3, last: 21 }) == Run { first: 10, last: 21 }
  expect scope.part_of(Run { first: 3, last: 9 }) is none
}
