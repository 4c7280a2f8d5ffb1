// Everything that the page has to say about a log on one day.
import time { Date, days_between }
import ./delay { Delay, Period }
import ./forecast { Forecast }
import ./log { Call, Log }
import ./promises { clears_only_old_days, goes_by, is_a_week_old, is_about, keeps_the_rules }
import ./study { Study }

// One part of one product. Each is studied by itself, since a bin that runs out spoils only one.
pub data Subject { product: Text, part: Text }

// `delay` is the one that the product goes by.
pub data Finding { subject: Subject, delay: Delay, study: Study, spares: Forecast? }

// `log` is what counted on the report's day. The most urgent finding comes first. `whole_log_delay`
// is private, so that nothing is judged by it without asking `delay_for`.
pub type Report {
  pub readonly log: Log,
  pub readonly period: Period,
  pub readonly findings: List<Finding>,
  whole_log_delay: Delay,
}
  claim @period == @log.period(@period.last)
  claim @whole_log_delay.learned_from == @log.all_waits().size
  claim identical(@whole_log_delay, delay.learn(@log.all_waits(), @period))

  // Each call is in exactly one finding.
  claim every call in @log.calls { @findings.any(finding => is_about(call, finding.subject)) }
  claim every later in 0..@findings.size {
    every earlier in 0..later { @findings[earlier].subject != @findings[later].subject }
  }
  claim every finding in @findings { keeps_the_rules(finding, @log, @period.last) }

pub fn Report.new(whole_log: Log, today: Date) -> Report {
  claim identical(result.log, whole_log.as_of(today)) and result.period.last == today

  // No day is clean before its own product's customers have had time, whatever else is in the log.
  claim every finding in result.findings {
    clears_only_old_days(finding, whole_log.as_of(today), today)
  }

  Report.of(whole_log.as_of(today), today)
}

// Logs that differ only in the calls from before they were kept have the same report, on any day.
pub proof fn early_calls_change_nothing(one: Log, other: Log, since: Date, today: Date) {
  require one.kept_since == since and other.kept_since == since and one.batches == other.batches
  require one.calls.filter(call => call.received >= since)
    == other.calls.filter(call => call.received >= since)
  claim if Report(one, today) returns first and Report(other, today) returns second {
    identical(first, second)
  }

  log.counts_among_those_since(one, since, today)
  log.counts_among_those_since(other, since, today)
}

fn Report.of(take log: Log, today: Date) -> Report {
  claim identical(result.log, old log) and result.period.last == today

  period = log.period(today)
  whole_log_delay = delay.learn(log.known_waits(), period)

  var findings = List<Finding>()
  groups = by_subject(log.calls)
  for subject, calls in groups {
    invariant every finding in findings { keeps_the_rules(finding, log, today) }
    invariant every finding in findings { not _rest.has(finding.subject) }
    invariant every call in log.calls {
      _rest.has(subject_of(call)) or findings.any(finding => is_about(call, finding.subject))
    }

    invariant every later in 0..findings.size {
      every earlier in 0..later { findings[earlier].subject != findings[later].subject }
    }

    product = subject.product
    learned = delay_among(findings, product)
      else delay.for_product(log.known_waits_of(product), whole_log_delay, period)
    findings.push(Finding.of(subject, calls, log, learned, period))
  }

  findings.sort_by(finding => (Int(finding.study.verdict()), -(finding.spares?.likely else 0)))

  // Sorting changes no finding. Saying so makes the proof much quicker.
  prove period.last == today and every finding in findings { keeps_the_rules(finding, log, today) }
  Report { log, period, findings, whole_log_delay }
}

// A product's parts all go by one delay, so it's only learned for the first of them.
fn delay_among(findings: [Finding], product: Str) -> Delay? {
  findings.first_where(finding => finding.subject.product == product)?.delay
}

// A product that has no finding has no calls, and so no waits of its own.
pub fn Report.delay_for(self, product: Str) -> Delay {
  claim goes_by(result, product, @log, @period)

  delay_among(@findings, product) else delay.for_product([], @whole_log_delay, @period)
}

fn Finding.of(
  subject: Subject,
  calls: [Call],
  log: Log,
  learned: Delay,
  period: Period,
) -> Finding {
  proved require calls == log.calls.filter(call => is_about(call, subject))
  proved require period == log.period(period.last)
  proved require goes_by(learned, subject.product, log, period)
  claim result.subject == subject and identical(result.delay, learned)
  claim identical(result.study, Study(calls, log.batches_of(subject.product), learned, period))
  claim keeps_the_rules(result, log, period.last)

  batches = log.batches_of(subject.product)
  studied = Study(calls, batches, learned, period)
  prove batches == log.batches.filter(batch => batch.product == subject.product)
  prove studied.days.map(day => day.batch) == batches
  prove studied.days.sum(day => day.batch.cartons) == batches.sum(batch => batch.cartons)
  prove (days_between(period.first, period.last) >= 7) == is_a_week_old(log, period.last)
  Finding {
    subject,
    delay: learned,
    study: studied,
    spares: forecast.if_supported(studied, learned, period),
  }
}

// The finding for any part, even one that isn't listed since nobody had asked for it yet.
pub fn Report.case_for(self, subject: Subject) -> Finding {
  claim result.subject == subject and keeps_the_rules(result, @log, @period.last)
  claim every finding in @findings { finding.subject != subject or identical(result, finding) }

  @finding_for(subject) else Finding.of(subject, [], @log, @delay_for(subject.product), @period)
}

fn by_subject(calls: [Call]) -> Map<Subject, List<Call>> {
  claim result.values().sum(group => group.size) == calls.size
  claim every call in calls { result.has(subject_of(call)) }
  claim every subject, group in result { group == calls.filter(call => is_about(call, subject)) }

  var groups = Map<Subject, List<Call>>()
  for at, call in calls {
    invariant every done in calls[..at] { groups.has(subject_of(done)) }
    invariant every subject, group in groups {
      group == calls[..at].filter(it => is_about(it, subject))
    }

    groups.get_or_insert(subject_of(call), []).push(call)
  }

  groups
}

fn subject_of(call: Call) -> Subject { Subject { product: call.product, part: call.part } }

pub fn Report.finding_for(self, subject: Subject) -> read Finding? {
  @findings.first_where(finding => finding.subject == subject)
}
