import ./finding_helpers { hinge }
import ./helpers { batch, calls_about, code, date, day }
import ./log { Batch, Call, Log }
import ./sample
import ./worked_logs {
  calls_after, daily, joined, july_24, short_bin, short_bin_and_lamps, since, six_products,
}

fn overview_of(log: Log, choices: [Choice] = [], today: Date = july_24) -> Overview {
  Overview(Report(log, today), choices)
}

fn leaving_out(products: [Text]) -> List<Choice> {
  products.map(product => Choice { part: "Hinge", product, is_added: false })
}

const adding_lamps = Choice { part: "Hinge", product: "Lamp", is_added: true }

fn calls_in(overview: Overview) -> Int? { overview.pools.get("Hinge")?.call_count() }

test "a short bin is listed first, and its products keep their order" {
  report = Report(short_bin(), july_24)
  topics = Overview(report, []).listed.map(it => it.topic)
  expect topics[0] == :all_products("Hinge")
  expect topics[1..] == report.findings.map(it => Topic.one_product(it.subject))
}

test "a product with no calls counts only once it's added" {
  expect overview_of(short_bin_and_lamps()) == overview_of(short_bin())
  expect not overview_of(short_bin_and_lamps()).has(:one_product(hinge("Lamp")))

  with_lamps = overview_of(short_bin_and_lamps(), choices: [adding_lamps])
  expect with_lamps.pools["Hinge"].lines.size == 7 and calls_in(with_lamps) == 195
  expect with_lamps.listed.size == 7 and with_lamps.has(:one_product(hinge("Lamp")))
}

test "it takes two products, and the calls of those that are left out don't count" {
  alone = overview_of(short_bin(), choices: leaving_out(six_products[1..]))
  expect alone.pools.is_empty() and alone.listed == overview_of(short_bin()).listed[1..]
  expect calls_in(overview_of(short_bin(), choices: leaving_out(six_products[2..]))) == 67
}

// Beds have the first call, on January 17, and cots the second, on January 22.
test "looking back, it's there from the second product's first call, or else the part's first" {
  on = ["2026-01-16", "2026-01-17", "2026-01-21", "2026-01-22"].map(date)
  log = short_bin_and_lamps()
  expect on.map(today => calls_in(overview_of(log, today: today))) == [none, none, none, 2]
  expect on.map(today => calls_in(overview_of(log, choices: [adding_lamps], today: today)))
    == [none, 1, 1, 2]
}

test "calls from before the log was kept change nothing" {
  since = date("2026-03-01")
  whole = joined([short_bin_and_lamps(), Log(calls_after([3], date("2026-01-06"), "Lamp"), [])])
  counted = whole.calls.filter(call => call.received >= since)
  expect overview_of(Log(whole.calls, whole.batches, kept_since: since))
    == overview_of(Log(counted, whole.batches, kept_since: since))
}

test "a product is told of a shared stretch only if it was packed then, and isn't left out" {
  late_lamps =
    Log(calls_after([20], date("2026-04-25"), "Lamp"), daily("Lamp", 100, since("2026-04-19")))
  overview = overview_of(joined([short_bin(), late_lamps]), choices: leaving_out(["Cot"]))
  expect ["Bed", "Cot", "Lamp"].map(it => overview.shared_stretches_of(hinge(it)))
    == [[(date("2026-04-15"), date("2026-04-18"))], [], []]
}

test "a stretch that's only worth a look is told to no product" {
  extra = six_products.flat_map(it => calls_after([20], date("2026-02-24"), it))
  overview = overview_of(joined([short_bin(), Log(extra, [])]))
  expect overview.pools["Hinge"].stretches.map(it => it.is_named) == [true, false]
  expect overview.shared_stretches_of(hinge("Bed")).size == 1
}

test "the sample's only shared part is the cam lock" {
  overview = overview_of(sample.sample_log(), today: sample.today)
  cam_lock = overview.case_for("Cam lock", sample.sample_log().period(sample.today))
  expect overview.pools.size == 1 and cam_lock.pool.call_count() == 66
  expect cam_lock.pool.stretches.is_empty() and cam_lock.spares?.likely == 13
  days = cam_lock.pool.days.filter(it => date("2026-10-14") <= it.packed <= date("2026-10-15"))
  expect days.map(it => it.verdict) == [:clean, :too_recent]
}

type Small = Int where 0 <= it <= 30
type Which = Int where 0 <= it <= 2

// Bursts of calls, so that there are often stretches.
data Heard { product: Which, packed: Small, wait: Small, count: Small, is_smudged: Bool }

test "in any log, each traced call of a part's products is one complaint, and its figures are sound" (
  packing: List<(Which, Small, Small, log.Cartons)>,
  heard: List<Heard>,
  chosen: List<(Which, Bool)>,
  days_on: u8,
) {
  var totals = Map<Text, Batch>()
  for (which, first, count, cartons) in packing {
    for packed in first..=first + count {
      total = batch(packed, cartons, product: six_products[which])
      totals[total.id()] = total
    }
  }

  calls = heard.flat_map(it => {
    calls_about(it.packed, it.count, wait: it.wait).map(whole => Call {
      ..whole,
      product: six_products[it.product],
      code: if it.is_smudged { code("2601??") } else { whole.code },
    })
  })

  choices = Map.of(chosen, it => it).map((which, is_added) => {
    Choice { part: "Hinge", product: six_products[which], is_added }
  })

  report = Report(Log(calls, totals.values()), day(days_on))
  products = six_products.filter(product => {
    choices.first_where(it => it.product == product)?.is_added
      else report.log.calls.any(call => call.product == product)
  })

  finding = Overview(report, choices).case_for("Hinge", report.period)
  if products.size < 2 or report.log.calls.is_empty() {
    expect finding.pool.lines.is_empty()
    return
  }

  traced = report.log.calls.count(call => {
    products.has(call.product) and report.log.batches.any(it => call.could_be_from(it))
  })

  expect finding.pool.days.sum(it => it.complaints) == traced * 1_000_000
  expect (finding.spares?.high else 0) <= finding.pool.days.sum(it => it.cartons)
  for stretch in finding.pool.stretches {
    (first, last) = dates_of(stretch.run, finding.pool.days)
    within = finding.pool.days.filter(it => first <= it.packed <= last)
    expect within.sum(it => it.complaints) == stretch.tally.complaints
    expect finding.pool.lines.sum(it => it.inside(stretch.run).complaints)
      == stretch.tally.complaints
    expect stretch.tally.rate() > 1.0
  }
}
