// The search for runs of packing days with too many complaints per carton.
import ./millionths { Millionths, in_wholes, whole }

// A run needs more than one unlucky customer.
const least_complaints = 2 * whole

// An end of a run is in doubt if moving it costs less log-likelihood than this.
const doubt_margin = 2.0

// The complaints of a packing day, or of several together, and the `base` that they're measured
// against. `Per` says what that counts, and so what the tally's rate means. The search is the same
// for both kinds, but they can't be mixed.
pub data Tally<Per> { complaints: Millionths, base: Millionths }

// The base is the cartons opened, which is those packed, times the share of their calls that the
// log could have heard so far. The rate is complaints per carton.
pub data PerCarton {}

// The base is the complaints that were expected. The rate is a multiple of that, so 1 is usual.
pub data PerExpected {}

// Positions in a list of packing days, from `first` to `last` inclusive.
pub data Run { first: Size, last: Size } where first <= last

pub fn Run.has(self, day: Int) -> Bool { @first <= day <= @last }

pub fn is_in(runs: [Run], day: Int) -> Bool {
  claim result == runs.any(run => run.has(day))

  for run in runs {
    if run.has(day) { return true }
  }

  false
}

// Whether each run ends before the next begins.
pub spec fn are_apart(runs: [Run]) -> Bool {
  every later in 0..runs.size {
    every earlier in 0..later { runs[earlier].last < runs[later].first }
  }
}

pub fn total<Per>(days: [Tally<Per>]) -> Tally<Per> {
  Tally { complaints: days.sum(day => day.complaints), base: days.sum(day => day.base) }
}

pub fn inside<Per>(days: [Tally<Per>], run: Run) -> Tally<Per> {
  total(days[run.first..run.last + 1])
}

pub fn outside<Per>(days: [Tally<Per>], runs: [Run]) -> Tally<Per> {
  claim is_total_of(result, ordinary_days(days, days.size, runs))

  var sum = total<Per>([])
  for index, day in days {
    invariant is_total_of(sum, ordinary_days(days, index, runs))

    if not is_in(runs, index) { sum.add(day) }
  }

  sum
}

fn days_outside<Per>(days: [Tally<Per>], runs: [Run]) -> List<Tally<Per>> {
  claim result == ordinary_days(days, days.size, runs)

  var rest = List<Tally<Per>>()
  for index, day in days {
    invariant rest == ordinary_days(days, index, runs)

    if not runs.any(run => run.has(index)) { rest.push(day) }
  }

  rest
}

// Those of the first `count` days that are in no run.
pub spec fn ordinary_days<Per>(days: [Tally<Per>], count: Int, runs: [Run]) -> [Tally<Per>] {
  claim every day in result { days.has(day) }

  if not 0 < count <= days.size { return [] }
  is_in_run = runs.any(run => run.first < count <= run.last + 1)
  ordinary_days(days, count - 1, runs) + if is_in_run { [] } else { [days[count - 1]] }
}

pub spec fn is_total_of<Per>(tally: Tally<Per>, days: [Tally<Per>]) -> Bool {
  tally.complaints == days.sum(day => day.complaints) and tally.base == days.sum(day => day.base)
}

pub spec fn have_higher_rate<Per>(these: [Tally<Per>], others: [Tally<Per>]) -> Bool {
  these.sum(day => day.complaints) * others.sum(day => day.base)
    > others.sum(day => day.complaints) * these.sum(day => day.base)
}

pub fn Tally.rate(self) -> F64 { F64(@complaints) / F64(max(@base, 1)) }

// The same with half a complaint added, since having had none yet doesn't mean that none will come.
pub fn Tally.cautious_rate(self) -> F64 { F64(@complaints + whole / 2) / F64(max(@base, 1)) }

// The rate, pulled toward an expected one by the weight of half a complaint.
pub fn Tally.rate_near(self, expected: F64) -> F64 { @rate_pulled_to(expected, 0.5) }

pub fn Tally.rate_pulled_to(self, expected: F64, complaints: F64) -> F64 {
  weight = complaints * F64(whole)
  (F64(@complaints) + weight) / (F64(@base) + weight / expected)
}

pub fn Tally.is_worse_than(self, other: Tally<Per>) -> Bool {
  i128(@complaints) * other.base > i128(other.complaints) * @base
}

// The log-likelihood that a run has to gain to be worth a look. A longer record has more places for
// a fluke, so it asks for more.
pub fn bar_to_suspect(day_count: Int) -> F64 { F64(day_count).ln() + 1.0 }

// A check that leaves out what's known of the delay finds a little less evidence for the same run.
pub fn bar_to_confirm(day_count: Int) -> F64 { F64(day_count).ln() }

pub fn bar_to_name(day_count: Int) -> F64 { F64(day_count).ln() + 4.0 }

// How much better the days' own rate explains their complaints than `rate` does.
fn Tally.gain_over(self, rate: F64) -> F64 {
  seen = in_wholes(@complaints)
  expected = rate * F64(@base) / F64(whole)
  if @complaints == 0 { expected } else { seen * (seen / expected).ln() - (seen - expected) }
}

// How much better two rates explain these days and the rest than one shared rate does.
pub fn Tally.evidence_against(self, rest: Tally<Per>) -> F64 {
  if not @is_worse_than(rest) { return 0.0 }
  shared = total([self, rest]).rate()
  @gain_over(shared) + rest.gain_over(shared)
}

// One product's days in a run, and the days that they're compared with.
pub data Contrast { inside: Tally<PerCarton>, usual: Tally<PerCarton> }

// How much better it explains several products' complaints if all their rates rose by one factor in
// a run. Each is compared only with itself, so one that has no days on either side says nothing.
pub fn shared_evidence(contrasts: [Contrast]) -> F64 {
  // The gain has one peak, and this closes in on the logarithm of the factor that's there.
  var low = 0.0, high = 30.0
  for _ in 0..40 {
    third = (high - low) / 3.0
    if gain_at(low + third, contrasts) < gain_at(high - third, contrasts) {
      low += third
    } else {
      high -= third
    }
  }

  gain_at(low, contrasts)
}

fn gain_at(log_factor: F64, contrasts: [Contrast]) -> F64 {
  var gain = 0.0
  for contrast in contrasts {
    both = total([contrast.inside, contrast.usual])
    share_inside = F64(contrast.inside.base) / F64(max(both.base, 1))
    growth = 1.0 + share_inside * (log_factor.exp() - 1.0)
    gain += F64(contrast.inside.complaints) * log_factor - F64(both.complaints) * growth.ln()
  }

  gain / F64(whole)
}

// Finds the runs that stand out. Each that's found lowers the usual rate, which may reveal another.
//
// A run that takes up most of the record shows only because the other days are so quiet. Under a
// borrowed delay they may just be unopened, so such a run is only sought if `trusts_quiet_days`.
pub fn find_runs<Per>(days: [Tally<Per>], trusts_quiet_days: Bool = true) -> List<Run> {
  claim every run in result {
    run.last < days.size
      and have_higher_rate(days[run.first..run.last + 1], ordinary_days(days, days.size, result))
  }

  claim are_apart(result)

  var runs = List<Run>()
  for _ in 0..5 {
    rest = days_outside(days, runs)
    usual = if trusts_quiet_days { without_long_fault(rest) } else { total(rest) }
    proposed = best_runs(days, usual.cautious_rate())
    if proposed == runs or not all_stand_out(days, proposed) { break }
    runs = proposed
  }

  runs
}

// The total of some days, less any run that's clear enough to name. A long one would otherwise
// raise the usual rate nearly to its own, and so hide. It's sought at each tenth of the days' rate.
fn without_long_fault<Per>(days: [Tally<Per>]) -> Tally<Per> {
  all = total(days)
  var sound = all, strongest = bar_to_name(days.size)
  for tenths in 1..=10 {
    run = furthest_above(days, all.rate() * F64(tenths) / 10.0)
    rest = all.without(run)
    evidence = run.evidence_against(rest)
    if evidence >= strongest {
      sound = rest
      strongest = evidence
    }
  }

  sound
}

// The total of the run that has the most complaints beyond those that a rate would give.
fn furthest_above<Per>(days: [Tally<Per>], rate: F64) -> Tally<Per> {
  var best = total<Per>([]), run = total<Per>([])
  for day in days {
    if run.surplus_over(rate) <= 0.0 { run = total([]) }
    run.add(day)
    if run.surplus_over(rate) > best.surplus_over(rate) { best = run }
  }

  best
}

fn Tally.surplus_over(self, rate: F64) -> F64 { F64(@complaints) - rate * F64(@base) }

// Those of some runs that stand out among these days, which may have changed since the search.
pub fn still_standing<Per>(days: [Tally<Per>], runs: [Run]) -> List<Run> {
  claim every run in result {
    run.last < days.size
      and have_higher_rate(days[run.first..run.last + 1], ordinary_days(days, days.size, result))
  }

  claim result.all(run => runs.has(run))
  claim if are_apart(runs) { are_apart(result) }
  claim if all_stand_out(days, runs) { result == runs }

  var kept: List<Run> = runs
  while not all_stand_out(days, kept) {
    rest = outside(days, kept)
    kept.retain(run => stands_out(days, run, rest))
  }

  kept
}

// A day is never blamed for being busy. If every day has the same complaints per carton, no run is
// found, however the days differ in size.
pub proof fn even_days_have_no_run<Per>(
  days: [Tally<Per>],
  rate: Tally<Per>,
  trusts_quiet_days: Bool,
) {
  require rate.base > 0 and days.all(day => has_rate(day, rate))
  claim find_runs(days, trusts_quiet_days).is_empty()

  runs = find_runs(days, trusts_quiet_days)
  if runs.first() is some(run) {
    neither_is_higher(days[run.first..run.last + 1], ordinary_days(days, days.size, runs), rate)
  }
}

pub spec fn has_rate<Per>(day: Tally<Per>, rate: Tally<Per>) -> Bool {
  day.complaints * rate.base == rate.complaints * day.base
}

// The order of the runs makes no difference to which days are ordinary.
pub proof fn same_ordinary_days<Per>(
  days: [Tally<Per>],
  count: Int,
  runs: [Run],
  reordered: [Run],
) {
  require runs.all(run => reordered.has(run)) and reordered.all(run => runs.has(run))
  claim ordinary_days(days, count, runs) == ordinary_days(days, count, reordered)

  if 0 < count <= days.size { same_ordinary_days(days, count - 1, runs, reordered) }
}

proof fn total_has_rate<Per>(days: [Tally<Per>], rate: Tally<Per>) {
  require days.all(day => has_rate(day, rate))
  claim days.sum(day => day.complaints) * rate.base == rate.complaints * days.sum(day => day.base)

  if days.size > 0 { total_has_rate(days[1..], rate) }
}

pub proof fn neither_is_higher<Per>(these: [Tally<Per>], others: [Tally<Per>], rate: Tally<Per>) {
  require rate.base > 0 and these.all(day => has_rate(day, rate))
  require others.all(day => has_rate(day, rate))
  claim not have_higher_rate(these, others)

  total_has_rate(these, rate)
  total_has_rate(others, rate)
}

fn all_stand_out<Per>(days: [Tally<Per>], runs: [Run]) -> Bool {
  rest = outside(days, runs)
  runs.all(run => stands_out(days, run, rest))
}

fn stands_out<Per>(days: [Tally<Per>], run: Run, rest: Tally<Per>) -> Bool {
  run.last < days.size and inside(days, run).is_worse_than(rest)
}

// The best choice of runs among some first days, and the run that it ends with, if any.
data Choice { gain: F64, final_run: Run? }

// Chooses the runs that gain most over the usual rate, when each has to pay `bar_to_suspect`. All
// are chosen together, so two bursts aren't mistaken for one long run with clean days inside it.
// Runs may touch, where a fault got worse or eased, and each is then forecast at its own rate.
pub fn best_runs<Per>(days: [Tally<Per>], usual: F64) -> List<Run> {
  claim are_apart(result)

  cost = bar_to_suspect(days.size)
  var choices: List<Choice> = [Choice { gain: 0.0, final_run: none }]
  for last in 0..days.size {
    invariant choices.size == last + 1 and end_in_place(choices)

    var best = Choice { gain: choices[last].gain, final_run: none }

    // A run is always better off without an end that's below the usual rate.
    if days[last].rate() > usual {
      var sum = total<Per>([])
      for first in reverse 0..=last {
        sum.add(days[first])
        if days[first].rate() <= usual or sum.complaints < least_complaints { continue }
        gain = choices[first].gain + sum.excess_over(usual) - cost
        if gain > best.gain { best = Choice { gain, final_run: Run { first, last } } }
      }
    }

    choices.push(best)
  }

  chosen_runs(choices)
}

pub fn Tally.add(edit self, other: Tally<Per>) {
  @complaints += other.complaints
  @base += other.base
}

fn Tally.without(self, part: Tally<Per>) -> Tally<Per> {
  Tally { complaints: @complaints - part.complaints, base: @base - part.base }
}

// Unusually good days gain nothing.
fn Tally.excess_over(self, rate: F64) -> F64 {
  if @rate() > rate { @gain_over(rate) } else { 0.0 }
}

spec fn end_in_place(choices: [Choice]) -> Bool {
  every count, choice in choices {
    if choice.final_run is some(run) { run.last == count - 1 }
  }
}

// Follows the choices back from the last day.
fn chosen_runs(choices: [Choice]) -> List<Run> {
  proved require end_in_place(choices)
  claim are_apart(result)

  var runs = List<Run>(), end = choices.size - 1
  while end > 0 {
    // The next run that's gathered ends before all of these.
    invariant every run in runs { end <= run.first }

    // The runs are gathered latest first.
    invariant every later in 0..runs.size {
      every earlier in 0..later { runs[later].last < runs[earlier].first }
    }

    run = choices[end].final_run else {
      end -= 1
      continue
    }

    runs.push(run)
    end = run.first
  }

  runs.reversed()
}

// How far a run's ends could be moved outward, and still explain the complaints nearly as well.
// Days that are in any of the `runs` are explained already, so they count neither way.
pub fn widest<Per>(days: [Tally<Per>], run: Run, runs: [Run], usual: F64) -> Run {
  claim result.first <= run.first and run.last <= result.last < days.size

  least = inside(days, run).excess_over(usual) - doubt_margin
  var wide = run, earlier = inside(days, run), later = inside(days, run)
  for first in reverse 0..run.first {
    if not runs.any(other => other.has(first)) { earlier.add(days[first]) }
    if earlier.excess_over(usual) < least { break }
    wide.first = first
  }

  for last in run.last + 1..days.size {
    if not runs.any(other => other.has(last)) { later.add(days[last]) }
    if later.excess_over(usual) < least { break }
    wide.last = last
  }

  wide
}
