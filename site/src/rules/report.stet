// Everything that the page has to say about a log on one day.
import time { Date, days_between }
import ./delay { Delay, Period }
import ./forecast { Forecast }
import ./log { Batch, Call, Log }
import ./study { Study }

// One part of one product. Each is studied by itself, since a bin that runs out spoils only one.
pub data Subject { product: Text, part: Text }

// `delay` is the one that the product goes by.
pub data Finding { subject: Subject, delay: Delay, study: Study, spares: Forecast? }

// `log` is as it stood on the report's day. The most urgent finding comes first. `whole_log_delay`
// is private, so that nothing is judged by it without asking `delay_for`.
pub type Report {
  pub readonly log: Log,
  pub readonly period: Period,
  pub readonly findings: List<Finding>,
  whole_log_delay: Delay,
}
  claim @period == @log.period(@period.last)
  claim identical(@whole_log_delay, delay.learn(@log.known_waits(), @period))
  claim every finding in @findings {
    identical(
      finding.delay,
      delay.for_product(@log.known_waits_of(finding.subject.product), @whole_log_delay, @period),
    )
  }

  // Each call is in exactly one finding.
  claim every call in @log.calls { @findings.any(finding => is_about(call, finding.subject)) }
  claim every later in 0..@findings.size {
    every earlier in 0..later { @findings[earlier].subject != @findings[later].subject }
  }
  claim every finding in @findings { counts_its_own_calls(finding, @log) }

pub fn Report.new(whole_log: Log, today: Date) -> Report {
  claim identical(result.log, whole_log.as_of(today)) and result.period.last == today

  // No day is clean before its own product's customers have had time, whatever else is in the log.
  claim every finding in result.findings {
    clears_only_old_days(finding, whole_log.as_of(today), today)
  }

  log = whole_log.as_of(today)
  period = log.period(today)
  whole_log_delay = delay.learn(log.known_waits(), period)

  var findings = List<Finding>()
  groups = by_subject(log.calls)
  for subject, calls in groups {
    invariant every finding in findings {
      own_waits = log.known_waits_of(finding.subject.product)
      identical(finding.delay, delay.for_product(own_waits, whole_log_delay, period))
    }

    invariant every finding in findings { clears_only_old_days(finding, log, today) }
    invariant every finding in findings { counts_its_own_calls(finding, log) }
    invariant every finding in findings { not _rest.has(finding.subject) }
    invariant every call in log.calls {
      _rest.has(subject_of(call)) or findings.any(finding => is_about(call, finding.subject))
    }

    invariant every later in 0..findings.size {
      every earlier in 0..later { findings[earlier].subject != findings[later].subject }
    }

    product = subject.product
    learned = delay_among(findings, product)
      else delay.for_product(log.known_waits_of(product), whole_log_delay, period)
    spec own = log.known_waits_of(product)
    prove identical(learned, delay.for_product(own, whole_log_delay, period))
    prove if own.size >= 20 { identical(learned.slow, delay.learn(own, period).slow) }
    findings.push(Finding.of(subject, calls, log.batches_of(product), learned, period))
  }

  findings.sort_by(finding => (Int(finding.study.verdict()), -(finding.spares?.likely else 0)))
  Report { log, period, findings, whole_log_delay }
}

spec fn is_about(call: Call, subject: Subject) -> Bool {
  call.product == subject.product and call.part == subject.part
}

// A finding has all of its part's calls, all of its product's totals, and no others. Each call that
// could match a total is exactly one complaint, and a day has none unless a call could match it.
spec fn counts_its_own_calls(finding: Finding, log: Log) -> Bool {
  calls = log.calls.filter(call => is_about(call, finding.subject))
  batches = log.batches.filter(batch => batch.product == finding.subject.product)
  days = finding.study.days
  finding.study.tracing.traces.map(traced => traced.call) == calls
    and days.map(day => day.batch) == batches
    and days.sum(day => day.complaints)
      == 1_000_000 * calls.count(call => batches.any(batch => call.could_be_from(batch)))
    and every day in days {
      day.complaints == 0 or calls.any(call => call.could_be_from(day.batch))
    }
}

// A product's parts all go by one delay, so it's only learned for the first of them.
fn delay_among(findings: [Finding], product: Str) -> Delay? {
  findings.first_where(finding => finding.subject.product == product)?.delay
}

// A product that has no finding has no calls, and so no waits of its own.
pub fn Report.delay_for(self, product: Str) -> Delay {
  delay_among(@findings, product) else delay.for_product([], @whole_log_delay, @period)
}

// A product with 20 known waits goes by its own slow curve. One with fewer goes by the whole log's,
// and also waits for nine in ten of its own.
spec fn clears_only_old_days(finding: Finding, log: Log, today: Date) -> Bool {
  own = log.known_waits_of(finding.subject.product)
  waits = if own.size >= 20 { own } else { log.known_waits() }
  slow = delay.learn(waits, log.period(today)).slow
  every day in finding.study.days {
    age = days_between(day.batch.packed, today)
    if day.verdict == :clean {
      waits.size >= 20
        and age >= 14
        and age >= slow.days_until(90)
        and (own.size >= 20 or own.count(wait => wait.days() <= age) * 10 >= own.size * 9)
    }
  }
}

fn Finding.of(
  subject: Subject,
  calls: [Call],
  batches: [Batch],
  learned: Delay,
  period: Period,
) -> Finding {
  claim result.subject == subject and identical(result.delay, learned)
  claim identical(result.study, Study(calls, batches, learned, period))

  studied = Study(calls, batches, learned, period)
  can_forecast = forecast.is_possible(studied, period)
  spares = if can_forecast { forecast.spares(studied, learned, period) } else { none }
  Finding { subject, delay: learned, study: studied, spares }
}

// A part that a report doesn't list, since nobody had asked for it yet.
pub fn Finding.before_any_call(subject: Subject, log: Log, report: Report) -> Finding {
  batches = log.as_of(report.period.last).batches_of(subject.product)
  Finding.of(subject, [], batches, report.delay_for(subject.product), report.period)
}

fn by_subject(calls: [Call]) -> Map<Subject, List<Call>> {
  claim result.values().sum(group => group.size) == calls.size
  claim every call in calls { result.has(subject_of(call)) }
  claim every subject, group in result { group == calls.filter(call => is_about(call, subject)) }
  claim every subject, group in result {
    every call in group {
      call.product == subject.product and call.part == subject.part
    }
  }

  var groups = Map<Subject, List<Call>>()
  for at, call in calls {
    invariant every done in calls[..at] { groups.has(subject_of(done)) }
    invariant every subject, group in groups {
      group == calls[..at].filter(it => is_about(it, subject))
    }

    groups.get_or_insert(subject_of(call), []).push(call)
  }

  groups
}

fn subject_of(call: Call) -> Subject { Subject { product: call.product, part: call.part } }

pub fn Report.finding_for(self, subject: Subject) -> read Finding? {
  @findings.first_where(finding => finding.subject == subject)
}

pub fn Report.untraced_count(self) -> Int {
  @findings.sum(finding => finding.study.untraced_count())
}
