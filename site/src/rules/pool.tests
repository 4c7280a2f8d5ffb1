import ./finding_helpers { hinge_pool }
import ./helpers { call, date, dates, days_after }
import ./log { Batch, Call, Cartons, Log }
import ./worked_logs {
  beds, beds_and_desks, beds_and_sofas, calls_after, daily, days_ending, desk_waits, even_line,
  fault, january_5, joined, july_24, long_packed, all_days, run_of_desks, shelf_waits,
  shelves_bad_in_april, shelves_bad_on, short_bin, short_bin_and_lamps, six_products, sound_line,
}

fn Pool.day_at(self, packed: Str) -> PoolDay {
  @days.first_where(day => day.packed == date(packed)) else panic("nothing was packed then")
}

fn Pool.verdicts_on(self, dates: [Str]) -> List<Verdict> { dates.map(it => @day_at(it).verdict) }

test "a day has the cartons and complaints of every product that was packed then" {
  pool = hinge_pool(run_of_desks())
  expect pool.days.size == 201 and pool.call_count() == 251
  expect pool.day_at("2026-04-20")
    == PoolDay { packed: date("2026-04-20"), cartons: 1200, complaints: 5_000_000, verdict: :clean }
  expect pool.verdicts_on(["2026-06-01", "2026-06-02"]) == [:clean, :too_recent]
}

// The complaints that one more call about a desk adds to each day.
fn added_by(code: Str) -> (List<(Date, Millionths)>, Int) {
  further = Call { ..call(0, code), received: date("2026-05-10") }
  before = hinge_pool(run_of_desks())
  after = hinge_pool(joined([run_of_desks(), Log([further], [])]))
  changes = List.filled_by(201, at => {
    (after.days[at].packed, after.days[at].complaints - before.days[at].complaints)
  })

  (changes.filter(((_, added)) => added != 0), after.untraced_count())
}

test "a call is spread only over its own product's days, though beds were packed on the others" {
  expect added_by("260[34]20") == ([(date("2026-04-20"), 1_000_000)], 0)
  expect added_by("260320") == ([], 1)
}

test "a day isn't clean until it's clean for the slowest product" {
  pool = hinge_pool(beds_and_desks())
  expect pool.verdicts_on(["2026-03-27", "2026-03-28"]) == [:clean, :too_recent]
}

test "a product that borrows its delay holds back just the days on which it was packed" {
  pool = hinge_pool(beds_and_sofas())
  expect pool.verdicts_on(["2026-04-15"]) == [:clean]
  expect pool.days.all(day => (day.verdict == :unknown) == (day.packed >= date("2026-04-16")))
}

test "products with no totals have no days" {
  pool = hinge_pool(Log([call(5, ""), call(6, "", product: "Bed")], []))
  expect pool.days.is_empty() and pool.untraced_count() == 2 and pool.verdict() == :unknown
}

fn Pool.found(self) -> List<Text> {
  @stretches.map(stretch => {
    (first, last) = packing_day.dates_of(stretch.run, @days)
    "{if stretch.is_named { "bad" } else { "suspect" }} {first} {last}"
  })
}

// Each product's complaints in the worst stretch, and the number expected.
fn Pool.table(self) -> List<Text> {
  run = @stretches[0].run
  @lines.map(line => {
    complaints = F64(line.inside(run).complaints) / 1e6
    "{line.own.subject.product} {complaints.to_fixed(0)} {line.expected_in(run).to_fixed(0)}"
  })
}

test "a bad week that every product calls clean is found among them all" {
  pool = hinge_pool(short_bin())
  expect pool.lines.all(line => line.own.study.stretches.is_empty())
  expect pool.found() == ["bad 2026-04-15 2026-04-18"] and pool.call_count() == 195
  expect pool.stretches[0].tally.complaints == 28_000_000
  expect pool.table() == ["Bed 5 1", "Cot 5 1", "Desk 4 1", "Shelf 4 1", "Sofa 5 1", "Table 5 1"]
  expect pool.verdicts_on(["2026-03-01", "2026-04-15", "2026-05-22", "2026-05-23"])
    == [:clean, :bad, :clean, :too_recent]
  expect hinge_pool(short_bin(), today: date("2026-04-30")).stretches.is_empty()
}

test "a product with no calls hides no stretch, but keeps its days from being clean" {
  pool = hinge_pool(short_bin_and_lamps())
  expect pool.found() == ["bad 2026-04-15 2026-04-18"] and pool.call_count() == 195
  expect pool.verdicts_on(["2026-03-01"]) == [:unknown]
}

test "packing more of a product that always draws more calls is no fault" {
  expect hinge_pool(run_of_desks()).stretches.is_empty()
}

test "one line's fault shows in its own row, and not in the others" {
  pool = hinge_pool(joined([beds(), shelves_bad_in_april()]))
  expect pool.found() == ["bad 2026-04-15 2026-04-21"]
  expect pool.table() == ["Bed 70 70", "Shelf 70 7"]
}

// Ten calls are many for shelves, but few beside the beds'.
test "a day that only one product finds bad is worth a look" {
  pool = hinge_pool(joined([beds(), shelves_bad_on([date("2026-04-15")])]))
  expect pool.lines[1].own.study.verdict() == :bad and pool.stretches.is_empty()
  expect pool.verdicts_on(["2026-04-14", "2026-04-15"]) == [:clean, :suspect]
  expect pool.verdict() == :suspect
}

// Five slow sellers have 12 calls each, and borrow the delay of the beds, which lack only dowels.
fn slow_sellers(extra: [Call]) -> Log {
  var calls = beds().calls.map(it => Call { ..it, part: "Dowel" }) + extra
  for turn in 0..=20 {
    for at, product in six_products[1..] {
      packed = min(days_after(january_5, 10 * turn + 2 * at), july_24)
      calls += calls_after([desk_waits[turn % 3]], packed, product)
    }
  }

  Log(calls, beds().batches + six_products[1..].flat_map(product => daily(product, 200)))
}

test "slow products that borrow a quick delay don't add up to a stretch, or hide a real one" {
  expect hinge_pool(slow_sellers([])).stretches.is_empty()
  burst = six_products[1..].flat_map(
    it => calls_after([80], date("2026-02-24"), it) + calls_after([95], date("2026-02-25"), it)
  )
  expect hinge_pool(slow_sellers(burst + burst)).found() == ["bad 2026-02-24 2026-02-25"]
}

const rush_days = dates("2026-02-24", "2026-03-05")

// From its first day to its last, a product draws this many calls for each lot that's packed.
data Steady { first: Few, days: Days, calls: Few, lot: Lot, rush: Few, is_slow: Bool }
type Few = Int where 1 <= it <= 4
type Days = Int where 1 <= it <= 60
type Lot = Int where 1 <= it <= 5000
type Steadies = List<Steady> where 2 <= it.size <= 4

test "products that each keep a steady rate have no shared stretch" (products: Steadies) {
  var logs = List<Log>()
  for number, steady in products {
    product = six_products[number]
    for place in 15 * steady.first..15 * steady.first + steady.days {
      packed = all_days[place]
      lots = if rush_days.has(packed) { 2 * steady.rush } else { 1 }
      waits = List.filled_by(lots * steady.calls, at => {
        15 + (place + at) % 10 + if steady.is_slow { 40 } else { 0 }
      })

      total = daily(product, Cartons(lots * steady.lot), [packed])
      logs.push(Log(calls_after(waits, packed, product), total))
    }
  }

  expect hinge_pool(
    Log(joined(logs).calls, joined(logs).batches, kept_since: date("2026-01-01"))
  ).stretches.is_empty()
}

// No curve fits such waits exactly, and the same small error is made in every product.
test "however many steady products there are, their delays' errors don't add up to a stretch" {
  set_time_limit(120s)
  waits: List<Int> =
    each([15, 20, 25, 30], [30, 30, 30, 30], [75, 90, 105], [9, 10, 11, 90], [3, 40, 80])
  logs = List.filled_by(each(2, 6, 20), number => even_line("Product {number}", waits))
  expect hinge_pool(joined(logs)).stretches.is_empty()
}

test "nor do a few calls that come long after the rest" {
  waits = List.filled_by(24, at => [1, 1, 1, 1, 1, 1, 2, 48][at % 8])
  expect hinge_pool(joined([even_line("Bed", waits), even_line("Cot", waits)])).stretches.is_empty()

  lines =
    List.filled_by(20, at => even_line("Product {at}", [8, 9, 10, 11, 12, 12, 13, 14, 16, 90]))
  expect hinge_pool(joined(lines)).stretches.is_empty()
}

// Cartons from one day, at least three months before the log began, that are opened during it. Each
// of these counts the days from the log's start.
data Stragglers { is_desk: Bool, packed: LongBefore, called: Logged, count: Few }
type LongBefore = Int where -700 <= it <= -90
type Logged = Int where 0 <= it <= 200
type AllStragglers = List<Stragglers> where it.size <= 4
type ShortlyBefore = Int where -35 <= it <= -10

test "stragglers from long before the log cast doubt on no day, and hide no fault just before it" (
  stragglers: AllStragglers,
  fault_began: ShortlyBefore?,
) {
  logs = ["Desk", "Shelf"].map(product => {
    late = stragglers.filter(it => it.is_desk == (product == "Desk")).flat_map(it => {
      calls_after(
        List.filled(it.count, it.called - it.packed),
        days_after(january_5, it.packed),
        product,
      )
    })

    real = fault_began.map(first => {
      fault(product, days_ending(days_after(january_5, first + 9), 10), shelf_waits, 2).calls
    })

    long_packed(product, late + (real else []))
  })

  pool = hinge_pool(joined(logs))
  var wanted = List<Run>()
  if fault_began is some(first) { wanted.push(Run { first: 700 + first, last: 709 + first }) }
  expect pool.runs() == wanted
  expect pool.lines.all(line => line.own.study.stretches.map(it => it.run) == wanted)
  expect pool.days[..=610].all(day => day.verdict == :unknown)
}

// Every lot that's packed draws `calls` after each of the waits, which begin when the transit ends.
data Shipping { transit: Transit, waits: Wave, calls: Few, rush: Few }
type Transit = Int where 0 <= it <= 199
type Wave = List<Days> where 1 <= it.size <= 8

fn Shipping.log_of(self, product: Str) -> Log {
  waits = @waits.map(wait => @transit + wait)
  calls = fault(product, all_days, waits, @calls).calls
    + fault(product, rush_days, waits, @calls * @rush).calls
  totals = daily(product, 1000).map(it => {
    if rush_days.has(it.packed) {
      Batch { ..it, cartons: Cartons(1000 + 1000 * @rush) }
    } else {
      it
    }
  })

  Log(calls, totals)
}

// Beside the shelves, a line that has had few calls borrows a delay that's far too quick.
test "a line whose days all draw the same calls per carton has no stretch, however long its transit" (
  shipping: Shipping,
  is_beside_shelves: Bool,
  is_start_given: Bool,
) {
  lines = joined([
    shipping.log_of("Bed"),
    if is_beside_shelves { sound_line("Shelf") } else { shipping.log_of("Cot") },
  ])
  start: Date? = if is_start_given { january_5 } else { none }
  pool = hinge_pool(Log(lines.calls, lines.batches, kept_since: start))
  expect pool.lines.all(line => line.own.study.stretches.is_empty()) and pool.stretches.is_empty()
}
