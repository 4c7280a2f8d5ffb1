// Everything that the page has to say about a log on one day.
import time { Date, days_between }
import ./delay { Delay, Period }
import ./forecast { Forecast }
import ./log { Batch, Call, Log }
import ./study { Study }

// One part of one product. Each is studied by itself, since a bin that runs out spoils only one.
pub data Subject { product: Text, part: Text }

pub data Finding { subject: Subject, study: Study, spares: Forecast? }

// The most urgent finding comes first. The delay is learned once, from the calls about every part.
pub data Report { period: Period, delay: Delay, findings: List<Finding> }

pub fn Report.new(whole_log: Log, today: Date) -> Report {
  // No day is clean before its own product's customers have had time, whatever else is in the log.
  claim every finding in result.findings {
    clears_only_old_days(finding, whole_log.as_of(today), today)
  }

  log = whole_log.as_of(today)
  period = log.period(today)
  learned = delay.learn(log.known_waits(), period)

  var findings = List<Finding>()
  for subject, calls in by_subject(log.calls) {
    findings.push(Finding.of(subject, calls, log.batches_of(subject.product), learned, period))
  }

  findings.sort_by(finding => (Int(finding.study.verdict()), -(finding.spares?.likely else 0)))
  Report { period, delay: learned, findings }
}

spec fn clears_only_old_days(finding: Finding, log: Log, today: Date) -> Bool {
  own = log.known_waits_of(finding.subject.product)
  waits = if own.size >= 20 { own } else { log.known_waits() }
  slow = delay.learn(waits, log.period(today)).slow
  every day in finding.study.days {
    age = days_between(day.batch.packed, today)
    if day.verdict == :clean {
      waits.size >= 20
        and age >= slow.days_until(90)
        and (own.size >= 20 or own.count(wait => wait.days() <= age) * 10 >= own.size * 9)
    }
  }
}

fn Finding.of(
  subject: Subject,
  calls: [Call],
  batches: [Batch],
  learned: Delay,
  period: Period,
) -> Finding {
  studied = Study(calls, batches, learned, period)
  can_forecast = forecast.is_possible(studied, period)
  spares = if can_forecast { forecast.spares(studied, learned, period) } else { none }
  Finding { subject, study: studied, spares }
}

// A part that a report doesn't list, since nobody had asked for it yet.
pub fn Finding.before_any_call(subject: Subject, log: Log, report: Report) -> Finding {
  batches = log.as_of(report.period.last).batches_of(subject.product)
  Finding.of(subject, [], batches, report.delay, report.period)
}

fn by_subject(calls: [Call]) -> Map<Subject, List<Call>> {
  claim result.values().sum(group => group.size) == calls.size
  claim every subject, group in result {
    every call in group {
      call.product == subject.product and call.part == subject.part
    }
  }

  var groups = Map<Subject, List<Call>>()
  for call in calls {
    groups.get_or_insert(Subject { product: call.product, part: call.part }, []).push(call)
  }

  groups
}

pub fn Report.finding_for(self, subject: Subject) -> read Finding? {
  @findings.first_where(finding => finding.subject == subject)
}

pub fn Report.untraced_count(self) -> Int {
  @findings.sum(finding => finding.study.untraced_count())
}
