import time { Date }
import ./finding_helpers { hinge_pool }
import ./helpers { date, dates, days_after }
import ./log { Call, Log }
import ./packing_day { dates_of }
import ./worked_logs {
  asking_for, bad_shelves, bad_shelves_and_desks, bed_waits, beds, beds_and_desks, beds_and_sofas,
  beds_by_four_and_desks_by_two, calls_after, daily, days_ending, desk_waits, fault, joined,
  july_24, mild_fault, run_of_desks, shelf_waits, shelves_bad_in_april, shelves_still_bad, since,
  slow_desks, sound_line, still_to_come,
}

fn total_for(log: Log, today: Date = july_24) -> Forecast {
  spares(hinge_pool(log, today: today), log.period(today)) else panic("the log is months old")
}

test "with no shared stretch, the figure is the sum of the products' figures" {
  expect [run_of_desks(), beds_and_desks(), beds_and_sofas()].map(it => total_for(it).likely)
    == [30, 156, 134]

  // The products' own ranges are 118 to 149 and 15 to 32, and their margins add up as squares.
  total = total_for(beds_and_desks())
  expect (total.low, total.high, total.if_not_stopped) == (139, 174, none)
}

test "a product with no forecast of its own is left out, and if all are, there's no figure" {
  lamps = Log(calls_after([6], date("2026-07-17"), "Lamp"), daily("Lamp", 200, since("2026-07-17")))
  log = joined([sound_line("Shelf"), lamps])
  own = hinge_pool(log).lines.map(line => line.own.spares)
  expect own[0] is none and own[1] == total_for(log)

  first_week = date("2026-01-19")
  expect spares(hinge_pool(log, today: first_week), log.period(first_week)) is none
}

// Beds and desks are both 13 times as bad as usual, but no desk from then has been opened.
fn short_bin_in_june() -> Log {
  days = dates("2026-06-14", "2026-06-23")
  joined([beds_and_desks(), fault("Bed", days, bed_waits, 12), fault("Desk", days, desk_waits, 1)])
}

test "a shared stretch is allowed for in a slow product that has had no call from it yet" {
  log = short_bin_in_june()
  expect hinge_pool(log).lines.map(own_figure) == [146, 23]

  // The desks' 10 days will bring 30 more calls. Their silence so far takes a tenth off that.
  total = total_for(log)
  expect total.likely == 146 + 23 + 27 and total.if_not_stopped is none
}

test "one line's fault is neither passed on to a sound product, nor watered down by it" {
  log = joined([
    beds(),
    sound_line("Shelf"),
    fault("Shelf", dates("2026-07-02", "2026-07-08"), [12, 16, 19, 22, 25, 28], 6),
  ])
  pool = hinge_pool(log)
  expect pool.stretches.size == 1
  expect (total_for(log).likely - pool.lines.sum(own_figure)).abs() <= 10
}

test "a product's own stretch still counts beside a shared one" {
  recent = fault("Shelf", [date("2026-07-04")], shelf_waits, 3)
  log = joined([beds(), shelves_bad_in_april(), recent])
  pool = hinge_pool(log)
  expect pool.stretches.size == 1 and pool.lines[1].own.study.stretches.size == 2
  expect (total_for(log).likely - pool.lines.sum(own_figure)).abs() <= 1
}

test "overlapping faults in two products need about their two figures together" {
  log = bad_shelves_and_desks()
  expect log.as_of(july_24).calls.size == 550 and still_to_come(log) == 234

  total = total_for(log)
  expect 200 <= total.likely <= 265 and total.low <= 234 <= total.high
}

test "a product's short fault isn't watered down by a busier one's long fault" {
  log = joined([
    bad_shelves(),
    beds(),
    fault("Bed", dates("2026-04-15", "2026-07-14"), bed_waits, 3),
  ])
  pool = hinge_pool(log)
  expect pool.runs().map(run => dates_of(run, pool.days))
    == [(date("2026-04-15"), date("2026-07-14"))]
  expect still_to_come(log) == 367
  expect (total_for(log).likely - pool.lines.sum(own_figure)).abs() <= 10
}

// For some days up to July 8, a product draws so many more calls after each of its waits.
data Trouble { ended_ago: Weeks, weeks: Weeks, times: Times }
type Weeks = Int where 0 <= it <= 10
type Times = Int where 1 <= it <= 4

fn Trouble.in_product(self, product: Str, waits: [Int]) -> Log {
  last = days_after(date("2026-07-08"), -2 * @ended_ago)
  fault(product, days_ending(last, 7 * @weeks + 3), waits, @times)
}

test "however two products' own faults overlap, the total is near their figures added together" (
  in_shelves: Trouble,
  in_beds: Trouble,
) {
  faults = [in_shelves.in_product("Shelf", shelf_waits), in_beds.in_product("Bed", bed_waits)]
  log = joined([sound_line("Shelf"), beds()] + faults)
  together = hinge_pool(log).lines.sum(own_figure)
  expect (total_for(log).likely - together).abs() * 10 <= together
}

// Both draw twice their usual calls for a while, and the desks were last packed in May.
fn mild_short_bin() -> Log {
  desks = sound_line("Desk", dates("2026-01-05", "2026-05-15"))
  days = dates("2026-04-15", "2026-05-05")
  joined([sound_line("Shelf"), desks, mild_fault("Shelf", days, 1), mild_fault("Desk", days, 1)])
}

// Only the shared stretch takes the fault out of the shelves' usual rate.
test "an old shared stretch doesn't leave all products with less than one of them" {
  expect hinge_pool(mild_short_bin()).lines.map(own_figure) == [1, 32]
  expect 32 <= total_for(mild_short_bin()).likely <= 33
}

fn bin_still_short() -> Log {
  joined([shelves_still_bad(), slow_desks(), fault("Desk", since("2026-06-29"), [75, 90], 1)])
}

test "if a shared stretch may be going on, the range reaches what every product would need" {
  log = bin_still_short()
  total = total_for(log)
  figure = total.if_not_stopped else panic("the stretch hasn't stopped")
  expect figure <= total.high and (figure - still_to_come(log)).abs() * 10 <= figure
  expect figure - hinge_pool(log).lines.sum(own_figure_if_going_on) >= 40
}

test "if only a product's stretch may be going on, its figure is added to the others'" {
  log = joined([beds(), shelves_still_bad()])
  pool = hinge_pool(log)
  own = pool.lines[1].own.spares?.if_not_stopped else panic("the stretch hasn't stopped")
  expect pool.stretches.is_empty()
  expect total_for(log).if_not_stopped == 133 + own and total_for(log).high >= 133 + own
}

test "each product goes by its own average" {
  log = beds_by_four_and_desks_by_two()
  expect hinge_pool(log).lines.map(own_figure) == [533, 46]

  // The products' own ranges are 471 to 596 and 30 to 64, and their margins add up as squares.
  total = total_for(log)
  expect (total.likely, total.low, total.high) == (533 + 46, 515, 644)
}

test "in a shared stretch too, each product goes by its own average" {
  // With one to a call, the beds bring 146 and the desks 50.
  log = asking_for([10], "Desk", asking_for([2], "Bed", short_bin_in_june()))
  expect (total_for(log).likely - (2 * 146 + 10 * 50)).abs() <= 6
}

test "if every call asks for seven, each figure is seven times as much" {
  plain = each(bin_still_short(), short_bin_in_june(), joined([beds(), shelves_still_bad()]))
  log = Log(plain.calls.map(it => Call { ..it, quantity: 7 }), plain.batches)
  expect hinge_pool(log).days == hinge_pool(plain).days

  (calls, spares) = (figures_in(total_for(plain)), figures_in(total_for(log)))
  for at, figure in spares { expect (figure - 7 * calls[at]).abs() <= 7 }
}

fn figures_in(total: Forecast) -> List<Int> {
  [total.likely, total.low, total.high, total.from_stretches, total.if_not_stopped else 0]
}

test "the weeks add up to the whole forecast" {
  log = asking_for(each([1], [2, 9]), "Desk", each(short_bin_in_june(), mild_short_bin()))
  var total = 0.0
  for week in by_week(hinge_pool(log), log.period(july_24), 200) { total += week }
  expect total.is_near(F64(total_for(log).likely), 0.5)
}
