import ./helpers { call, date }
import ./log { Batch, Call, Log }
import ./report { Report, Subject }
import ./worked_logs { beds_and_desks, beds_and_sofas, joined, july_24, run_of_desks }

// For the hinges of every product in the log.
pub fn hinge_pool(log: Log, today: Date = july_24) -> Pool {
  report = Report(log, today)
  Pool(report.log.products().map(product => report.case_for(Subject { product, part: "Hinge" })))
}

fn Pool.day_at(self, packed: Str) -> PoolDay {
  @days.first_where(day => day.packed == date(packed)) else panic("nothing was packed then")
}

fn Pool.verdicts_on(self, dates: [Str]) -> List<Verdict> { dates.map(it => @day_at(it).verdict) }

test "a day has the cartons and complaints of every product that was packed then" {
  pool = hinge_pool(run_of_desks())
  expect pool.days.size == 201 and pool.call_count() == 251
  expect pool.day_at("2026-04-20")
    == PoolDay { packed: date("2026-04-20"), cartons: 1200, complaints: 5_000_000, verdict: :clean }
  expect pool.verdicts_on(["2026-06-01", "2026-06-02"]) == [:clean, :too_recent]
}

// The complaints that one more call about a desk adds to each day.
fn added_by(code: Str) -> (List<(Date, Int)>, Int) {
  further = Call { ..call(0, code), received: date("2026-05-10") }
  before = hinge_pool(run_of_desks())
  after = hinge_pool(joined([run_of_desks(), Log([further], [])]))
  changes = List.filled_by(201, at => {
    (after.days[at].packed, after.days[at].complaints - before.days[at].complaints)
  })

  (changes.filter(((_, pieces)) => pieces != 0), after.untraced_count())
}

test "a call is spread only over its own product's days, though beds were packed on the others" {
  expect added_by("260[34]20") == ([(date("2026-04-20"), 1_000_000)], 0)
  expect added_by("260320") == ([], 1)
}

test "a day isn't clean until it's clean for the slowest product" {
  pool = hinge_pool(beds_and_desks())
  expect pool.verdicts_on(["2026-03-27", "2026-03-28"]) == [:clean, :too_recent]
}

test "a product that borrows its delay holds back just the days on which it was packed" {
  pool = hinge_pool(beds_and_sofas())
  expect pool.verdicts_on(["2026-04-15"]) == [:clean]
  expect pool.days.all(day => (day.verdict == :unknown) == (day.packed >= date("2026-04-16")))
}

test "products with no totals have no days" {
  pool = hinge_pool(Log([call(5, ""), call(6, "", product: "Bed")], []))
  expect pool.days.is_empty() and pool.untraced_count() == 2 and pool.verdict() == :unknown
}
