// What the page finds in a test's log. Nearly every call in the tests is about a hinge.
import time { Date }
import ./log { Log }
import ./pool { Pool }
import ./report { Finding, Report, Subject }
import ./worked_logs { july_24 }

pub fn hinge(product: Str) -> Subject { Subject { product, part: "Hinge" } }

pub fn hinges_of(product: Str, log: Log, today: Date = july_24) -> Finding {
  Report(log, today).finding_for(hinge(product)) else panic("nobody has called")
}

// For the hinges of every product in the log.
pub fn hinge_pool(log: Log, today: Date = july_24) -> Pool {
  report = Report(log, today)
  products = report.log.products()
  Pool(products.map(product => report.case_for(hinge(product))), report.period)
}

pub fn bad_days(finding: Finding) -> List<Date> {
  finding.study.days.filter(it => it.verdict == :bad).map(it => it.batch.packed)
}
