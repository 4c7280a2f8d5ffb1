// A report's findings, together with an "All products" finding for each part that has several.
import time { Date }
import ./choices { Choice, products_of }
import ./delay { Period }
import ./forecast { Forecast }
import ./packing_day { dates_of }
import ./pool { Pool }
import ./pool_forecast
import ./promises { keeps_the_rules }
import ./report { Report, Subject }
import ./verdict { Verdict }

// What a finding is about.
pub type Topic = one_product(Subject) | all_products(part: Text)

pub fn Topic.part(self) -> Text {
  match self {
    :one_product(subject) => subject.part
    :all_products(part) => part
  }
}

pub data PoolFinding { part: Text, pool: Pool, spares: Forecast? }

// A row in the list of findings.
pub data Listing { key topic: Topic, verdict: Verdict, to_come: Int? }

// `pools` goes by part, and the most urgent is listed first. The report is only read, so nothing
// here can change a product's own finding, or be counted with it.
pub type Overview { pub readonly pools: Map<Text, Pool>, pub readonly listed: List<Listing> }

pub fn Overview.new(report: Report, choices: [Choice]) -> Overview {
  // A part has this finding just when it has a counted call and two or more products.
  claim every part: Text {
    result.pools.has(part)
      == (report.log.calls.any(call => call.part == part)
        and products_of(part, report.log, choices).size >= 2)
  }

  claim every part, pool in result.pools {
    is_made_of(pool, part, products_of(part, report.log, choices), report)
  }

  // So a line has just its product's calls for the part, its totals and its delay.
  claim every _, pool in result.pools {
    every line in pool.lines { keeps_the_rules(line.own, report.log, report.period.last) }
  }

  claim every part, _ in result.pools { result.listed.any(it => it.topic == :all_products(part)) }
  claim every finding in report.findings {
    result.listed.any(it => it.topic == :one_product(finding.subject))
  }

  // The list never gives fewer spares for all products than any one of them has.
  claim every it in result.listed {
    if it.topic is :all_products(part) and result.pools.get(part) is some(pool) {
      every line in pool.lines { (it.to_come else 0) >= (line.own.spares?.likely else 0) }
    }
  }

  claim result.listed.size == result.pools.size + report.findings.size

  var pools = Map<Text, Pool>()
  parts = report.log.parts()
  for at, part in parts {
    invariant every done: Text {
      pools.has(done)
        == (parts[..at].has(done) and products_of(done, report.log, choices).size >= 2)
    }

    invariant every done, pool in pools {
      is_made_of(pool, done, products_of(done, report.log, choices), report)
    }

    invariant every _, pool in pools {
      every line in pool.lines { keeps_the_rules(line.own, report.log, report.period.last) }
    }

    products = products_of(part, report.log, choices)
    if products.size >= 2 { pools[part] = pool_of(part, products, report) }
  }

  var listed = pools.map((part, pool) => {
    to_come = pool_forecast.to_come(pool, report.period)
    Listing { topic: :all_products(part), verdict: pool.verdict(), to_come }
  })

  // Saying this before the products' rows join them makes the proof much quicker.
  prove every it in listed {
    if it.topic is :all_products(part) and pools.get(part) is some(pool) {
      it.to_come == pool_forecast.to_come(pool, report.period)
    }
  }

  listed += report.findings.map(it => {
    Listing {
      topic: :one_product(it.subject),
      verdict: it.study.verdict(),
      to_come: it.spares?.likely,
    }
  })

  listed.sort_by(it => (Int(it.verdict), -(it.to_come else 0)))
  Overview { pools, listed }
}

// A pool has a line for each product and no other. Each has that product's own finding.
spec fn is_made_of(pool: Pool, part: Text, products: [Text], report: Report) -> Bool {
  pool.lines.size == products.size and every at, line in pool.lines {
    line.own.subject.part == part
      and line.own.subject.product == products[at]
      and every finding in report.findings {
        finding.subject != line.own.subject or identical(finding, line.own)
      }
  }
}

fn pool_of(part: Str, products: [Text], report: Report) -> Pool {
  claim is_made_of(result, part, products, report)
  claim every line in result.lines { keeps_the_rules(line.own, report.log, report.period.last) }

  Pool(products.map(product => report.case_for(Subject { product, part })), report.period)
}

// On a day before the part had this finding, it has no products.
pub fn Overview.case_for(self, part: Str, period: Period) -> PoolFinding {
  pool = @pools.get(part) else Pool([], period)
  PoolFinding { part, spares: pool_forecast.spares(pool, period), pool }
}

// A product that was added has a finding too, though it isn't listed until it has a call.
pub fn Overview.has(self, topic: Topic) -> Bool {
  if @listed.any(it => it.topic == topic) { return true }
  :one_product(subject) = topic else return false
  pool = @pools.get(subject.part) else return false
  pool.lines.any(line => line.own.subject == subject)
}

// The dates of each likely bad shared stretch that covers one of a product's packing days.
pub fn Overview.shared_stretches_of(self, subject: Subject) -> List<(Date, Date)> {
  pool = @pools.get(subject.part) else return []
  line = pool.lines.first_where(it => it.own.subject == subject) else return []
  pool.stretches
    .filter(stretch => stretch.is_named and line.part_of(stretch.run) is not none)
    .map(stretch => dates_of(stretch.run, pool.days))
}
