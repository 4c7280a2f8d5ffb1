// The whole case for one part of one product: where its calls lead, which days stand out, and what
// can be said of each day.
import time { Date, days_between }
import ./delay { Delay, Period }
import ./demand { Demand }
import ./log { Batch, Call }
import ./millionths { Millionths, whole }
import ./packing_day { PackingDay }
import ./scan { PerCarton, Run, Tally }
import ./scope { Scope }
import ./search { Search, tallies, to_millionths }
import ./stretch { Stretch, alarm_on }
import ./trace { Tracing }
import ./verdict { Facts, Standard, Verdict }

// `heard` is the share of the day's calls that the log could have had so far.
pub data Day { batch: Batch, complaints: Millionths, heard: F64, verdict: Verdict }

pub Day is PackingDay {
  fn packed(self) -> Date { @batch.packed }
  fn cartons(self) -> Int { @batch.cartons }
  fn verdict(self) -> Verdict { @verdict }
}

// The worst stretch comes first. `usual` is the total of the days that are in none. Only the days
// in `scope` were searched.
pub type Study {
  pub readonly tracing: Tracing,
  pub readonly days: List<Day>,
  pub readonly stretches: List<Stretch<PerCarton>>,
  pub readonly usual: Tally<PerCarton>,
  pub readonly scope: Scope,
}
  // A day's complaints are just the shares that its calls' traces give it.
  claim @days.size == @tracing.batches.size
  claim every at, day in @days {
    day.batch == @tracing.batches[at] and day.complaints == @tracing.complaints_on(at)
  }

  // A day is called bad just when it's in a named stretch. It's worth a look just when it isn't,
  // but some stretch could reach it.
  claim every at, day in @days {
    (day.verdict == :bad) == @stretches.any(it => it.is_named and it.run.first <= at <= it.run.last)
      and (day.verdict is :bad | :suspect)
        == @stretches.any(it => it.widest.first <= at <= it.widest.last)
  }

  // A stretch's figures are those of its own days, and the usual ones are those of the days that
  // are in none. By those figures, every stretch has more complaints per carton than is usual.
  claim scan.is_total_of(@usual, ordinary_tallies(@days, @stretches))
  claim every stretch in @stretches {
    stretch.widest.first <= stretch.run.first
      and stretch.run.last <= stretch.widest.last < @days.size
      and scan.is_total_of(
        stretch.tally,
        @days.map(tally_of)[stretch.run.first..stretch.run.last + 1],
      )
      and stretch.tally.complaints * @usual.base > @usual.complaints * stretch.tally.base
  }

  // A stretch may be going on just when it could reach the last packing day.
  claim every stretch in @stretches {
    stretch.may_be_going_on == (stretch.widest.last == @days.size - 1)
  }

  // No day is in two stretches, where its spares would be forecast twice.
  claim every later in 0..@stretches.size {
    every earlier in 0..later {
      (one, other) = (@stretches[earlier].run, @stretches[later].run)
      one.last < other.first or other.last < one.first
    }
  }

// Each of a day's own cartons counts for the share that's been heard, to the nearest millionth.
pub spec fn tally_of(day: Day) -> Tally<PerCarton> {
  Tally { complaints: day.complaints, base: day.batch.cartons * to_millionths(day.heard) }
}

spec fn ordinary_tallies(days: [Day], stretches: [Stretch<PerCarton>]) -> [Tally<PerCarton>] {
  scan.ordinary_days(days.map(tally_of), days.size, stretches.map(stretch => stretch.run))
}

// No day is blamed for being busy. If all have the same complaints per carton, none is accused.
pub proof fn even_days_are_not_blamed(study: Study, rate: Tally<PerCarton>) {
  require rate.base > 0 and study.days.all(day => scan.has_rate(tally_of(day), rate))
  claim study.days.all(day => day.verdict != :bad and day.verdict != :suspect)

  if study.stretches.first() is some(stretch) {
    these = study.days.map(tally_of)[stretch.run.first..stretch.run.last + 1]
    scan.neither_is_higher(these, ordinary_tallies(study.days, study.stretches), rate)
  }
}

pub fn Study.new(calls: [Call], batches: [Batch], delay: Delay, period: Period) -> Study {
  claim result.days.size == batches.size
  claim every at, day in result.days { day.batch == batches[at] }
  claim result.tracing.traces.map(traced => traced.call) == calls
  claim every day in result.days {
    identical(day.heard, delay.usual.share_during(day.batch.packed, period))
  }

  // Each call that could match a batch counts as exactly one complaint, and only where it could.
  claim result.days.sum(day => day.complaints)
    == whole * calls.count(call => batches.any(batch => call.could_be_from(batch)))
  claim every day in result.days {
    day.complaints == 0 or calls.any(call => call.could_be_from(day.batch))
  }

  // No day is put under suspicion if over 19 in 20 of its calls would have come before the log.
  claim every day in result.days {
    if delay.usual.share_by(days_between(day.batch.packed, period.first) - 1) > 0.95 {
      day.verdict is not :bad | :suspect
    }
  }

  // No batch is called clean while its customers may not have opened it.
  claim every day in result.days {
    age = days_between(day.batch.packed, period.last)
    if day.verdict == :clean { age >= 14 and age >= delay.slow.days_until(90) }
  }

  // Without a delay of its own, a product's days are never clean, nor said to be waiting to be.
  claim every day in result.days {
    if day.verdict is :clean | :too_recent { delay.source == :own and delay.learned_from >= 20 }
  }

  claim every day in result.days {
    age = days_between(day.batch.packed, period.last)
    if day.verdict == :clean {
      delay.own_waits.count(wait => wait.days() <= age) * 10 >= delay.own_waits.size * 9
    }
  }

  // Nor is a verdict held back from a day that has waited, and that no stretch could reach.
  claim every day in result.days {
    age = days_between(day.batch.packed, period.last)
    has_enough = day.heard >= 0.5 and result.days.count(other => other.heard >= 0.5) >= 10
    has_own_delay = delay.source == :own and delay.learned_from >= 20
    if has_own_delay and age >= verdict.settling_days(delay) and has_enough {
      day.verdict is :clean | :suspect | :bad
    }
  }

  heard = batches.map(batch => delay.usual.share_during(batch.packed, period))
  var tracing = Tracing(calls, batches, delay.usual)
  scope = Scope.of(batches, delay.usual, period)
  search = Search { heard, scope, trusts_quiet_days: delay.source == :own, period }
  stretches = search.stretches(edit tracing)
  proof trace.counts_matching_calls(tracing.traces, calls, batches)
  counted = tallies(tracing, heard)

  standard = Standard {
    settling_days: if delay.is_trusted() { verdict.settling_days(delay) } else { none },
    days_compared: heard.count(share => share >= verdict.least_heard),
  }

  var days = List<Day>()
  for at, batch in batches {
    invariant days.sum(day => day.complaints) == counted[..at].sum(day => day.complaints)

    age = days_between(batch.packed, period.last)
    facts = Facts { alarm: alarm_on(at, stretches), age, heard: heard[at] }
    days.push(Day {
      batch,
      complaints: counted[at].complaints,
      heard: heard[at],
      verdict: verdict.judge(facts, standard),
    })
  }

  prove days.map(tally_of) == counted
  usual = scan.outside(counted, stretches.map(stretch => stretch.run))
  Study { tracing, days, stretches, usual, scope }
}

pub fn Study.days_in(self, run: Run) -> [Day] { @days[run.first..run.last + 1] }

// The complaints per carton in the stretch that a day is in. A carton can't lack a part twice.
pub fn Study.stretch_rate_on(self, day: Int) -> F64? {
  @stretches.first_where(it => it.run.has(day)).map(it => min(it.tally.rate(), 1.0))
}

pub fn Study.untraced_count(self) -> Int { @tracing.traces.size - @tracing.traced_count() }

// A call with no matching day counts too, since it says as much about how many go missing.
pub fn Study.demand(self) -> Demand { Demand.of(@tracing.traces.map(it => it.call.quantity)) }

pub fn Study.cartons(self) -> Int { @days.sum(day => day.batch.cartons) }

pub fn Study.verdict(self) -> Verdict {
  // However many days are clean, they never hide a stretch.
  claim (result == :bad) == @stretches.any(stretch => stretch.is_named)
  claim (result is :bad | :suspect) == not @stretches.is_empty()
  claim (result == :clean) == (@stretches.is_empty() and @days.any(day => day.verdict == :clean))

  prove every stretch in @stretches {
    first = @days[stretch.run.first].verdict
    first == :bad or (first == :suspect and not stretch.is_named)
  }

  packing_day.overall_verdict(@days)
}
