// What holds for every finding, in terms of the log that it's from. Nothing here is run, and the
// numbers are written out, so that a slip in the code can't also change what's claimed of it.
import time { Date, days_between }
import ./delay { Delay, Period }
import ./forecast
import ./log { Call, Log }
import ./report { Finding, Subject }

pub spec fn keeps_the_rules(finding: Finding, log: Log, today: Date) -> Bool {
  opaque  // Most proofs only pass this along, and are much quicker if they don't look inside.

  counts_its_own_calls(finding, log)
    and goes_by(finding.delay, finding.subject.product, log, log.period(today))
    and allows_for_the_delay(finding, log.period(today))
    and blames_no_stragglers(finding, log.period(today))
    and clears_only_old_days(finding, log, today)
    and has_its_forecast(finding, log, today)
}

pub spec fn is_about(call: Call, subject: Subject) -> Bool {
  call.product == subject.product and call.part == subject.part
}

// A finding has all of its part's calls, all of its product's totals, and no others. Each call that
// could match a total is exactly one complaint, and a day has none unless a call could match it.
spec fn counts_its_own_calls(finding: Finding, log: Log) -> Bool {
  calls = log.calls.filter(call => is_about(call, finding.subject))
  batches = log.batches.filter(batch => batch.product == finding.subject.product)
  days = finding.study.days
  finding.study.tracing.traces.map(traced => traced.call) == calls
    and days.map(day => day.batch) == batches
    and days.sum(day => day.complaints)
      == 1_000_000 * calls.count(call => batches.any(batch => call.could_be_from(batch)))
    and every day in days {
      day.complaints == 0 or calls.any(call => call.could_be_from(day.batch))
    }
}

// A product with 20 known waits goes by what's learned from those, and any other by the whole log.
pub spec fn goes_by(learned: Delay, product: Str, log: Log, period: Period) -> Bool {
  own = log.own_waits(product)
  waits = if own.size >= 20 { own } else { log.all_waits() }
  learned.learned_from == waits.size
    and learned.source == (if own.size >= 20 { :own } else { :borrowed })
    and learned.own_waits == own
    and identical(learned, Delay {
      ..delay.learn(waits, period),
      source: learned.source,
      own_waits: learned.own_waits,
    })
}

// The share of each day's cartons that's taken as opened comes from the finding's own delay.
spec fn allows_for_the_delay(finding: Finding, period: Period) -> Bool {
  every day in finding.study.days {
    identical(day.heard, finding.delay.usual.share_during(day.batch.packed, period))
  }
}

// No day is suspected if over 19 in 20 of its calls would have come before the log began.
spec fn blames_no_stragglers(finding: Finding, period: Period) -> Bool {
  every day in finding.study.days {
    if finding.delay.usual.share_by(days_between(day.batch.packed, period.first) - 1) > 0.95 {
      day.verdict is not :bad | :suspect
    }
  }
}

pub spec fn clears_only_old_days(finding: Finding, log: Log, today: Date) -> Bool {
  every day in finding.study.days {
    if day.verdict == :clean {
      has_had_time(day.batch.packed, day.batch.product, finding.delay, log, today)
    }
  }
}

// Whether a batch is old enough to be cleared, given the delay that its product `goes_by`. That has
// to be its own. Whatever the curve says, nine in ten of its known waits have to be no longer.
pub spec fn has_had_time(
  packed: Date,
  product: Str,
  learned: Delay,
  log: Log,
  today: Date,
) -> Bool {
  own = log.own_waits(product)
  age = days_between(packed, today)
  own.size >= 20
    and age >= 14
    and age >= learned.slow.days_until(90)
    and own.count(wait => wait.days() <= age) * 10 >= own.size * 9
}

// A finding has a forecast once its product has a total and the log is a week old.
// That's worked out from its own study and delay. With no stretch and under five traced calls, it's
// withheld if it's over ten more calls for each of them, or over ten for none.
spec fn has_its_forecast(finding: Finding, log: Log, today: Date) -> Bool {
  batches = log.batches.filter(batch => batch.product == finding.subject.product)
  estimate = forecast.spares(finding.study, finding.delay, log.period(today))
  traced = finding.study.tracing.traces.count(it => not it.leads.is_empty())
  can_have_one = not batches.is_empty()
    and is_a_week_old(log, today)
    and (traced >= 5
      or not finding.study.stretches.is_empty()
      or estimate.calls <= 10 * max(traced, 1))
  spares = finding.spares else return not can_have_one
  may_be_going_on = finding.study.stretches.any(it => it.widest.last == batches.size - 1)
  can_have_one
    and spares == estimate
    and forecast.is_within_the_cap(spares, finding.study)
    and (spares.if_not_stopped is not none) == may_be_going_on
    and (spares.if_not_stopped else 0) <= spares.high
}

pub spec fn is_a_week_old(log: Log, today: Date) -> Bool {
  match log.kept_since {
    some(since) => days_between(since, today) >= 7
    none => log.calls.any(call => days_between(call.received, today) >= 7)
  }
}
