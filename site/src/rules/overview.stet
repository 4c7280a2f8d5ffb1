// A report's findings, together with an "All products" finding for each part that has several.
import time { Date }
import ./choices { Choice, products_of }
import ./delay { Period }
import ./forecast { Forecast }
import ./pool { Pool }
import ./pool_forecast
import ./report { Report, Subject }
import ./verdict { Verdict }

// What a finding is about.
pub type Topic = one_product(Subject) | all_products(part: Text)

pub fn Topic.part(self) -> Text {
  match self {
    :one_product(subject) => subject.part
    :all_products(part) => part
  }
}

pub data PoolFinding { part: Text, pool: Pool, spares: Forecast? }

// A row in the list of findings.
pub data Listing { key topic: Topic, verdict: Verdict, to_come: Int? }

// `pools` goes by part, and the most urgent is listed first. The report is only read, so nothing
// here can change a product's own finding, or be counted with it.
pub type Overview { pub readonly pools: Map<Text, Pool>, pub readonly listed: List<Listing> }

pub fn Overview.new(report: Report, choices: [Choice]) -> Overview {
  var pools = Map<Text, Pool>()
  for part in report.log.parts() {
    products = products_of(part, report.log, choices)
    if products.size >= 2 { pools[part] = pool_of(part, products, report) }
  }

  var listed = pools.map((part, pool) => {
    to_come = pool_forecast.to_come(pool, report.period)
    Listing { topic: :all_products(part), verdict: pool.verdict(), to_come }
  })

  listed += report.findings.map(it => {
    Listing {
      topic: :one_product(it.subject),
      verdict: it.study.verdict(),
      to_come: it.spares?.likely,
    }
  })

  listed.sort_by(it => (Int(it.verdict), -(it.to_come else 0)))
  Overview { pools, listed }
}

fn pool_of(part: Str, products: [Text], report: Report) -> Pool {
  Pool(products.map(product => report.case_for(Subject { product, part })), report.period.last)
}

// On a day before the part had this finding, it has no products.
pub fn Overview.case_for(self, part: Str, period: Period) -> PoolFinding {
  pool = @pools.get(part) else Pool([], period.last)
  PoolFinding { part, spares: pool_forecast.spares(pool, period), pool }
}

// A product that was added has a finding too, though it isn't listed until it has a call.
pub fn Overview.has(self, topic: Topic) -> Bool {
  if @listed.any(it => it.topic == topic) { return true }
  :one_product(subject) = topic else return false
  pool = @pools.get(subject.part) else return false
  pool.lines.any(line => line.own.subject == subject)
}

// The dates of each likely bad shared stretch that covers one of a product's packing days.
pub fn Overview.shared_stretches_of(self, subject: Subject) -> List<(Date, Date)> {
  pool = @pools.get(subject.part) else return []
  line = pool.lines.first_where(it => it.own.subject == subject) else return []
  pool.stretches
    .filter(stretch => stretch.is_named and line.part_of(stretch.run) is not none)
    .map(stretch => pool.dates_of(stretch.run))
}
