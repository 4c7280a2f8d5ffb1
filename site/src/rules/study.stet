// The whole case for one part of one product: where its calls lead, which days stand out, and what
// can be said of each day.
import time { Date, days_between }
import ./delay { Delay, Period }
import ./log { Batch, Call }
import ./scan { Run, Tally }
import ./trace { Tracing, whole }
import ./verdict { Alarm, Facts, Standard, Verdict }

// `complaints` is in millionths. `heard` is the share of the day's calls that the log could have
// had so far.
pub data Day { batch: Batch, complaints: Int, heard: F64, verdict: Verdict }

// A run of days that stands out. Its true ends may be anywhere out to `widest`. It's named only if
// the evidence is strong, and is otherwise just suspected.
pub data Stretch { run: Run, widest: Run, tally: Tally, is_named: Bool }

// Named stretches come first, and among those the latest, since an old one has been dealt with.
// `usual` is the total of the days that are in none.
pub type Study {
  pub readonly tracing: Tracing,
  pub readonly days: List<Day>,
  pub readonly stretches: List<Stretch>,
  pub readonly usual: Tally,
}

pub fn Study.new(calls: [Call], batches: [Batch], delay: Delay, period: Period) -> Study {
  claim result.days.size == batches.size
  claim every at, day in result.days { day.batch == batches[at] }

  // Each call that could match a batch counts as exactly one complaint, and only where it could.
  claim result.days.sum(day => day.complaints)
    == whole * calls.count(call => batches.any(batch => call.could_be_from(batch)))
  claim every day in result.days {
    day.complaints == 0 or calls.any(call => call.could_be_from(day.batch))
  }

  // No batch is called clean while its customers may not have opened it.
  claim every day in result.days {
    age = days_between(day.batch.packed, period.last)
    if day.verdict == :clean {
      delay.learned_from >= 20 and age >= 14 and age >= delay.slow.days_until(90)
    }
  }

  claim every day in result.days {
    age = days_between(day.batch.packed, period.last)
    if day.verdict == :clean and delay.source is :borrowed(own_waits) {
      own_waits.count(wait => wait.days() <= age) * 10 >= own_waits.size * 9
    }
  }

  heard = batches.map(batch => delay.usual.share_during(batch.packed, period))
  var tracing = Tracing(calls, batches, delay.usual)
  found = search(edit tracing, heard)
  proof trace.counts_matching_calls(tracing.traces, calls, batches)
  counted = tallies(tracing, heard)

  // The codes lean once more after the last search, which can take a run's complaints away.
  runs = scan.still_standing(counted, found)
  var stretches = runs.map(run => weigh(run, runs, tracing, heard))
  stretches.sort_by(stretch => (not stretch.is_named, -stretch.run.first))

  standard = Standard {
    settling_days: if delay.is_learned() { verdict.settling_days(delay) } else { none },
    days_compared: heard.count(share => share >= verdict.least_heard),
  }

  var days = List<Day>()
  for at, batch in batches {
    invariant days.sum(day => day.complaints) == counted[..at].sum(day => day.complaints)

    age = days_between(batch.packed, period.last)
    facts = Facts { alarm: alarm_on(at, stretches), age, heard: heard[at] }
    days.push(Day {
      batch,
      complaints: counted[at].complaints,
      heard: heard[at],
      verdict: verdict.judge(facts, standard),
    })
  }

  Study { tracing, days, stretches, usual: scan.outside(counted, runs) }
}

// The first search gives no day the benefit of a smudged code. Once a run is found, such codes lean
// toward it, which sharpens its ends and takes false blame off the days around it.
fn search(edit tracing: Tracing, heard: [F64]) -> List<Run> {
  claim tracing.has_same_leads(old tracing)

  var runs = List<Run>()
  for _ in 0..4 {
    runs = scan.find_runs(tallies(tracing, heard))
    lean_toward(edit tracing, heard, runs)
    if runs.is_empty() { break }
  }

  runs
}

// The shares and the rates depend on each other, so they're worked out in turn until they settle.
fn lean_toward(edit tracing: Tracing, heard: [F64], runs: [Run]) {
  claim tracing.has_same_leads(old tracing)

  rounds = if runs.is_empty() { 1 } else { 3 }
  for _ in 0..rounds { tracing.lean(rates_of(tallies(tracing, heard), runs)) }
}

fn tallies(tracing: Tracing, heard: [F64]) -> List<Tally> {
  claim result.size == tracing.batches.size
  claim result.sum(day => day.complaints) == whole * tracing.traced_count()
  claim every at, day in result {
    day.complaints == 0 or tracing.traces.any(it => it.call.could_be_from(tracing.batches[at]))
  }

  var days = List<Tally>()
  for at, complaints in tracing.complaints() {
    millionths = (heard[at] * F64(whole)).round().to_int_clamped(1, whole)
    days.push(Tally { complaints, opened: tracing.batches[at].cartons * millionths })
  }

  days
}

// Ordinary days share one rate. A day in a run has its own, or else the smudged codes would keep
// propping up a day that was only caught in the run because of them.
fn rates_of(days: [Tally], runs: [Run]) -> List<F64> {
  var rates = List.filled(days.size, scan.outside(days, runs).cautious_rate())
  for run in runs {
    run_rate = scan.inside(days, run).rate()
    for at in run.first..=run.last { rates[at] = days[at].rate_near(run_rate) }
  }

  rates
}

fn weigh(run: Run, runs: [Run], tracing: Tracing, heard: [F64]) -> Stretch {
  counted = tallies(tracing, heard)

  // Codes that lean toward a run because it's suspected can't also be the evidence against it.
  var impartial = copy tracing
  var rates = rates_of(counted, runs)
  usual_rate = scan.outside(counted, runs).cautious_rate()
  rates[run.first..run.last + 1].fill(usual_rate)
  impartial.lean(rates)
  fair = tallies(impartial, heard)
  evidence = scan.inside(fair, run).evidence_against(scan.outside(fair, runs))

  Stretch {
    run,
    widest: scan.widest(counted, run, usual_rate),
    tally: scan.inside(counted, run),
    is_named: evidence >= scan.bar_to_name(counted.size),
  }
}

fn alarm_on(day: Int, stretches: [Stretch]) -> Alarm {
  if stretches.any(stretch => stretch.is_named and stretch.run.has(day)) { return :named }
  if stretches.any(stretch => stretch.widest.has(day)) { :suspected } else { :quiet }
}

pub fn Study.days_in(self, run: Run) -> [Day] { @days[run.first..run.last + 1] }

// The calls can't show that a stretch has stopped if it could reach the last packing day.
pub fn Study.may_be_going_on(self, stretch: Stretch) -> Bool {
  stretch.widest.last == @days.size - 1
}

pub fn Study.latest_going_on(self) -> Stretch? {
  claim (result is none) == not @stretches.any(stretch => @may_be_going_on(stretch))
  claim if result is some(latest) {
    @may_be_going_on(latest) and every other in @stretches {
      if @may_be_going_on(other) { other.run.first <= latest.run.first }
    }
  }

  @stretches.filter(stretch => @may_be_going_on(stretch)).max_by(stretch => stretch.run.first)
}

pub fn Study.untraced_count(self) -> Int { @tracing.traces.size - @tracing.traced_count() }

// The worst that's said of any day, or else the best that can be said.
pub fn Study.verdict(self) -> Verdict {
  Verdict.all.first_where(it => @days.any(day => day.verdict == it)) else :unknown
}
