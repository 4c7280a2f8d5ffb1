// The steps from one product's traced calls to its stretches. `Search.stretches` has them in order.
import ./delay { Period }
import ./millionths { Millionths, whole }
import ./scan { PerCarton, Run, Tally }
import ./scope { Scope }
import ./stretch { Stretch, worst_first }
import ./trace { Tracing }
import ./wait_for_wait

// What stays the same throughout. `heard` has the share of each day's calls that the log could have
// had so far. Quiet days are trusted under the product's own delay, but not under a borrowed one.
pub data Search { heard: [F64], scope: Scope, trusts_quiet_days: Bool, period: Period }

// The worst comes first. The tracing is left with its smudged codes leaning toward them.
pub fn Search.stretches(self, edit tracing: Tracing) -> List<Stretch<PerCarton>> {
  claim tracing.has_same_leads(old tracing)
  claim every stretch in result {
    (run, widest, counted) = (stretch.run, stretch.widest, tallies(tracing, @heard))
    ordinary = scan.ordinary_days(counted, counted.size, result.map(it => it.run))
    @scope.first <= widest.first <= run.first
      and run.last <= widest.last < counted.size
      and stretch.may_be_going_on == (widest.last == counted.size - 1)
      and scan.is_total_of(stretch.tally, counted[run.first..run.last + 1])
      and scan.have_higher_rate(counted[run.first..run.last + 1], ordinary)
  }

  claim every later in 0..result.size {
    every earlier in 0..later {
      (one, other) = (result[earlier].run, result[later].run)
      one.last < other.first or other.last < one.first
    }
  }

  // The first round gives no day the benefit of a smudged code.
  var days = tallies(tracing, @heard), runs = List<Run>()
  for _ in 0..4 {
    invariant scan.are_apart(runs) and runs.all(run => run.first >= @scope.first)
    invariant identical(days, tallies(tracing, @heard))

    // 1. Propose the runs that have too many complaints, going by the learned delay.
    proposed = @scope.find_runs(days, @trusts_quiet_days)

    // 2. Confirm them without it, unless they're the ones that the last round confirmed.
    if proposed != runs { runs = @confirmed(proposed, days, tracing) }

    // 3. Lean the smudged codes toward them. That sharpens their ends for the next round, and takes
    // false blame off the days around them.
    @lean_toward(runs, edit days, edit tracing)
    if runs.is_empty() { break }
  }

  // 4. Drop any run whose complaints the last lean took away.
  standing = scan.still_standing(days, runs)

  // 5. Weigh the rest, for how wide each could be and whether it's clear enough to name.
  stretches = worst_first(standing.map(run => @weighed(run, standing, days, tracing)))
  prove every stretch in stretches { standing.has(stretch.run) }
  proof scan.same_ordinary_days(days, days.size, standing, stretches.map(stretch => stretch.run))
  stretches
}

fn Search.confirmed(
  self,
  proposed: [Run],
  days: [Tally<PerCarton>],
  tracing: Tracing,
) -> List<Run> {
  proved require scan.are_apart(proposed) and proposed.all(run => run.first >= @scope.first)
  claim scan.are_apart(result) and result.all(run => run.first >= @scope.first)

  places: List<Size> = List.filled_by(days.size, at => at)
  sides = [wait_for_wait.Side { tracing, places }]
  confirmed = wait_for_wait.confirmed(proposed, days, sides, @period)
  if confirmed == proposed { return confirmed }

  // The proposal was misled about the usual rate, which may have blurred or hidden a real run.
  again = @scope.best_runs(days, scan.outside(days, confirmed).cautious_rate())
  wait_for_wait.confirmed(again, days, sides, @period)
}

// The shares and the rates depend on each other, so they're worked out in turn until they settle.
fn Search.lean_toward(self, runs: [Run], edit days: List<Tally<PerCarton>>, edit tracing: Tracing) {
  claim tracing.has_same_leads(old tracing) and identical(days, tallies(tracing, @heard))

  rounds = if runs.is_empty() { 1 } else { 3 }
  for _ in 0..rounds {
    tracing.lean(rates_of(days, runs))
    days = tallies(tracing, @heard)
  }
}

fn Search.weighed(
  self,
  run: Run,
  runs: [Run],
  days: [Tally<PerCarton>],
  tracing: Tracing,
) -> Stretch<PerCarton> {
  claim result.run == run
  claim min(@scope.first, run.first) <= result.widest.first <= run.first
  claim run.last <= result.widest.last < days.size
  claim result.may_be_going_on == (result.widest.last == days.size - 1)
  claim scan.is_total_of(result.tally, days[run.first..run.last + 1])

  // Codes that lean toward a run because it's suspected can't also be the evidence against it.
  var impartial = copy tracing, rates = rates_of(days, runs)
  usual_rate = scan.outside(days, runs).cautious_rate()
  rates[run.first..run.last + 1].fill(usual_rate)
  impartial.lean(rates)
  fair = tallies(impartial, @heard)
  evidence = scan.inside(fair, run).evidence_against(scan.outside(fair, runs))
  Stretch.of(run, @scope.widest(days, run, runs, usual_rate), days, evidence)
}

// Ordinary days share one rate. A day in a run has its own, or else the smudged codes would keep
// propping up a day that was only caught in the run because of them.
fn rates_of(days: [Tally<PerCarton>], runs: [Run]) -> List<F64> {
  var rates = List.filled(days.size, scan.outside(days, runs).cautious_rate())
  for run in runs {
    run_rate = scan.inside(days, run).rate()
    for at in run.first..=run.last { rates[at] = days[at].rate_near(run_rate) }
  }

  rates
}

// Each day's complaints and cartons opened, as the calls are now shared out.
pub fn tallies(tracing: Tracing, heard: [F64]) -> List<Tally<PerCarton>> {
  claim result.size == tracing.batches.size
  claim every at, day in result { day.complaints == tracing.complaints_on(at) }
  claim result.sum(day => day.complaints) == whole * tracing.traced_count()
  claim every at, day in result {
    day.complaints == 0 or tracing.traces.any(it => it.call.could_be_from(tracing.batches[at]))
  }

  claim every at, day in result {
    day.base == tracing.batches[at].cartons * to_millionths(heard[at])
  }

  var days = List<Tally<PerCarton>>()
  for at, complaints in tracing.complaints() {
    share = (heard[at] * F64(whole)).round().to_int_clamped(1, whole)
    days.push(Tally { complaints, base: tracing.batches[at].cartons * share })
  }

  days
}

pub spec fn to_millionths(share: F64) -> Millionths {
  (share * 1e6).round().to_int_clamped(1, 1_000_000)
}
