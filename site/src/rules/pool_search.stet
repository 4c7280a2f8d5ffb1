// The steps from a part's products to the stretches that they share. `stretches` has them in order.
// Unlike one product's search, it confirms its runs only once they've settled.
import ./delay { Period }
import ./line { Line, pooled_days }
import ./scan { PerExpected, Run, Tally }
import ./scope { Scope }
import ./stretch { Stretch, worst_first }
import ./wait_for_wait

// The worst comes first. Each line is left with them out of its usual rate, and with its smudged
// codes leaning toward them.
pub fn stretches(
  edit lines: List<Line>,
  day_count: Size,
  period: Period,
) -> List<Stretch<PerExpected>> {
  claim have_same_days(lines, old lines)
  claim every stretch in result {
    lines.any(line => line.is_worse_in(stretch.run))
      and stretch.may_be_going_on == (stretch.widest.last == day_count - 1)
  }

  scope = scope_of(lines, day_count)
  var runs = List<Run>()
  for round in 0..5 {
    // 1. Propose the runs that have more complaints than the products' usual rates would give.
    proposed = proposed_runs(lines, day_count, scope, is_first_round: round == 0)
    if proposed == runs { break }
    runs = proposed

    // 2. Take them out of the usual rates and lean the smudged codes toward them, which may move
    // their ends or reveal another in the next round.
    lean_toward(runs, edit lines, day_count)
  }

  // 3. Confirm them, product by product and wait for wait.
  standing = confirmed(runs, edit lines, day_count, period)

  // 4. Weigh those that stand, for how wide each could be and whether it's clear enough to name.
  pooled = pooled_days(lines, day_count)
  worst_first(standing.map(run => weighed(run, standing, lines, pooled, scope, period)))
}

spec fn have_same_days(lines: [Line], others: [Line]) -> Bool {
  lines.size == others.size and every at, line in lines {
    identical(line.own, others[at].own) and line.places == others[at].places
  }
}

// A day is in scope from the first that is for any product.
fn scope_of(lines: [Line], day_count: Size) -> Scope {
  firsts = lines.filter_map(line => line.places.get(line.own.study.scope.first))
  Scope { first: firsts.min() else day_count }
}

// `find_runs` makes the better start, since it can see through a fault that takes up most of the
// record. But it sets the usual rate afresh from all the other days, and so trusts the quiet ones.
fn proposed_runs(lines: [Line], day_count: Size, scope: Scope, is_first_round: Bool) -> List<Run> {
  pooled = pooled_days(lines, day_count)
  starts_wide = is_first_round
    and lines.all(line => line.own.delay.is_trusted() or line.tracing.traced_count() == 0)
  if starts_wide { scope.find_runs(pooled) } else { scope.best_runs(pooled, 1.0) }
}

fn lean_toward(runs: [Run], edit lines: List<Line>, day_count: Size) {
  claim have_same_days(lines, old lines)

  for edit line in lines { line.set_apart(runs) }
  for _ in 0..2 {
    pooled = pooled_days(lines, day_count)
    for edit line in lines { line.lean(runs, pooled) }
  }
}

// Dropping a run makes its days usual, so the rest have to be looked at again.
fn confirmed(runs: [Run], edit lines: List<Line>, day_count: Size, period: Period) -> List<Run> {
  claim have_same_days(lines, old lines)
  claim every run in result { lines.any(line => line.is_worse_in(run)) }

  var kept: List<Run> = runs
  while not kept.is_empty() {
    pooled = pooled_days(lines, day_count)
    sides = lines.map(line => wait_for_wait.Side { tracing: line.tracing, places: line.places })
    clear = kept.filter(run => stands_out(run, lines, pooled, period))
    standing = wait_for_wait.confirmed(clear, pooled, sides, period)
    if standing.size == kept.size { break }
    kept = standing
    for edit line in lines { line.set_apart(kept) }
  }

  kept
}

// The proposal takes the usual rates as known. This allows for how few calls they may rest on.
fn stands_out(run: Run, lines: [Line], pooled: [Tally<PerExpected>], period: Period) -> Bool {
  claim if result { lines.any(line => line.is_worse_in(run)) }

  tally = scan.inside(pooled, run)
  tally.complaints > tally.base
    and lines.any(line => line.inside(run).is_worse_than(line.usual))
    and scan.shared_evidence(lines.map(line => line.contrast(run, period)))
      >= scan.bar_to_suspect(pooled.size)
}

fn weighed(
  run: Run,
  runs: [Run],
  lines: [Line],
  pooled: [Tally<PerExpected>],
  scope: Scope,
  period: Period,
) -> Stretch<PerExpected> {
  claim result.run == run and result.may_be_going_on == (result.widest.last == pooled.size - 1)

  contrasts = lines.map(line => line.impartial_contrast(run, runs, pooled, period))
  Stretch.of(run, scope.widest(pooled, run, runs, 1.0), pooled, scan.shared_evidence(contrasts))
}
