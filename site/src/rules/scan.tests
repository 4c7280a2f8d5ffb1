fn tally(complaints: Int, cartons: Int) -> Tally<PerCarton> {
  Tally { complaints: complaints * whole, base: cartons * whole }
}

// Sixty days of 100 cartons, with one complaint on every fifth day, apart from the given days.
fn record(unusual: [(Int, Tally<PerCarton>)]) -> List<Tally<PerCarton>> {
  var days = List.filled_by(60, day => tally(if day % 5 == 0 { 1 } else { 0 }, 100))
  for (day, counted) in unusual { days[day] = counted }
  days
}

test "a burst of complaints is found from its first day to its last" {
  days = record([(20, tally(4, 100)), (21, tally(0, 100)), (22, tally(5, 100))])
  expect find_runs(days) == [Run { first: 20, last: 22 }]
}

test "an ordinary record has no run" {
  expect find_runs(record([])).is_empty()
  expect find_runs<PerCarton>([]).is_empty()
  expect find_runs([tally(50, 100)]).is_empty()
}

test "a busy day isn't blamed for its many complaints, but a quiet day is for as many" {
  days = record([(12, tally(10, 5000)), (42, tally(10, 100))])
  expect find_runs(days) == [Run { first: 42, last: 42 }]
}

test "one complaint is never a run, however few cartons there were" {
  expect find_runs(record([(32, tally(1, 1))])).is_empty()
}

test "two bursts are two runs, and a mild one shows beside a severe one" {
  days =
    record([(21, tally(90, 100)), (22, tally(90, 100)), (32, tally(4, 100)), (33, tally(4, 100))])
  expect find_runs(days) == [Run { first: 21, last: 22 }, Run { first: 32, last: 33 }]
}

test "bad days in a row are one run, unless their rates clearly differ" {
  days = record([(21, tally(90, 100)), (22, tally(70, 100)), (23, tally(8, 100))])
  expect find_runs(days) == [Run { first: 21, last: 22 }, Run { first: 23, last: 23 }]
}

test "the evidence is the log of the likelihood ratio" {
  // One shared rate would put 2 and 18 complaints there: 10 ln(10/2) + 10 ln(10/18).
  expect tally(10, 100).evidence_against(tally(10, 900)).is_near(10.2165, 0.0001)
  expect tally(10, 900).evidence_against(tally(10, 100)) == 0.0
}

test "a run may reach into days that have hardly been opened, but not into clean ones" {
  days = record([(57, tally(9, 100)), (58, tally(0, 3)), (59, tally(0, 1))])
  expect widest(days, Run { first: 57, last: 57 }, [], 0.002) == Run { first: 57, last: 59 }
}

test "a run may also have begun earlier, on days that had too few cartons to show it" {
  days = record([(31, tally(0, 1)), (32, tally(0, 3)), (33, tally(9, 100))])
  expect widest(days, Run { first: 33, last: 33 }, [], 0.002) == Run { first: 31, last: 33 }
}

// The gain of the best choice of runs, found by trying every choice.
fn best_gain(days: [Tally<PerCarton>], usual: F64, cost: F64) -> F64 {
  if days.is_empty() { return 0.0 }
  var best = best_gain(days[1..], usual, cost)
  for size in 1..=days.size {
    seen = F64(days[..size].sum(day => day.complaints)) / 1e6
    expected = F64(days[..size].sum(day => day.base)) / 1e6 * usual
    if seen < 2.0 or seen <= expected { continue }
    gain = seen * (seen / expected).ln() - seen + expected - cost
    best = max(best, gain + best_gain(days[size..], usual, cost))
  }

  best
}

type Few = Int where 0 <= it <= 6

test "no choice of runs gains more than the one that's found" (counts: [(Few, Few); 9]) {
  days = counts.map(((complaints, hundreds)) => tally(complaints, 100 * hundreds + 10))
  cost = bar_to_suspect(9)
  var found = 0.0
  for run in best_runs(days, 0.003) {
    found += best_gain(days[run.first..run.last + 1], 0.003, cost)
  }

  expect found.is_near(best_gain(days, 0.003, cost), 1e-6)
}

test "days with the same complaints per carton are never told apart" (sizes: List<u8>, rate: u8) {
  expect find_runs(sizes.map(size => tally(Int(size) * rate, Int(size) * 1000))).is_empty()
}

type DayCount = Int where 0 <= it <= 60
type Tenths = Int where 0 <= it <= 30

fn steady(count: Int, tenths_of_a_complaint: Int) -> List<Tally<PerCarton>> {
  List.filled(count, Tally { ..tally(0, 100), complaints: tenths_of_a_complaint * whole / 10 })
}

// A burst comes first, which may be far worse than the fault, or may have no days at all.
test "a fault that's clear enough to name is found, however much of the record it takes up" (
  burst: Few,
  before: DayCount,
  during: DayCount,
  after: Few,
  usual: Few,
  extra: Tenths,
) {
  (start, fault, end) =
    (steady(before + 5, usual), steady(during, usual + extra), steady(after, usual))
  days = steady(burst, 300) + start + fault + end
  if total(fault).evidence_against(total(start + end)) < bar_to_name(days.size) { return }

  runs = find_runs(days)
  for at in 0..during { expect runs.any(run => run.has(burst + start.size + at)) }
}

test "the evidence among several products compares each only with itself" {
  inside = tally(12, 500)
  usual = tally(30, 9000)
  alone = inside.evidence_against(usual)
  one = Contrast { inside, usual }
  expect shared_evidence([one]).is_near(alone, 1e-6)
  expect shared_evidence([one, one]).is_near(2.0 * alone, 1e-6)
  expect shared_evidence([one, Contrast { inside, usual: total([]) }]).is_near(alone, 1e-6)
  expect shared_evidence([Contrast { inside: usual, usual: inside }]) == 0.0
}
