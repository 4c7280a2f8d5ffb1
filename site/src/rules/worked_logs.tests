// Logs with no chance in them, so that the calls still to come can be counted. Day 0 here is
// January 5, 2026. Each product is packed every day from its first until July 24, which is day 200.
import time { Date }
import ./helpers { batch, call, calls_about, date, day }
import ./log { Batch, Call, Cartons, Log, Quantity }

const january_5 = 4

pub const july_24 = day(january_5 + 200)

pub fn daily(product: Str, cartons: Cartons, first: Int = 0) -> List<Batch> {
  List.filled_by(201 - first, at => batch(january_5 + first + at, cartons, product: product))
}

pub fn calls_after(waits: [Int], packed: Int, product: Str) -> List<Call> {
  waits.map(wait => Call { ..calls_about(january_5 + packed, 1, wait: wait)[0], product })
}

// Each of these days draws so many more calls about a product, after each of the waits.
pub fn fault(product: Str, first: Int, last: Int, waits: [Int], times: Int) -> Log {
  days = List.filled_by((last - first + 1) * times, at => first + at / times)
  Log(days.flat_map(packed => calls_after(waits, packed, product)), [])
}

pub fn still_to_come(log: Log) -> Int { log.calls.count(call => call.received > july_24) }

// Beds are opened within three weeks.
pub fn beds() -> Log {
  var calls = List<Call>()
  for packed in 0..=200 {
    calls += calls_after([8, 9, 10, 11, 12, 12, 13, 14, 16, 18], packed, "Bed")
  }

  Log(calls, daily("Bed", 1000))
}

// Beds that spend weeks in transit, so that every call takes 50 to 60 days.
pub const shipped_waits = [50, 51, 52, 53, 54, 54, 55, 56, 58, 60]

// Every day has 1,000 cartons, and draws a call after each of the waits.
pub fn even_line(product: Str, waits: [Int]) -> Log {
  Log(fault(product, 0, 200, waits, 1).calls, daily(product, 1000))
}

// Desks sit in shops for three months. Only every so many days draws a call about one.
pub fn beds_and_desks(days_apart: Int = 4) -> Log {
  var calls = beds().calls
  for turn in 0..=200 / days_apart {
    calls += calls_after([[75, 90, 105][turn % 3]], turn * days_apart, "Desk")
  }

  Log(calls, beds().batches + daily("Desk", 200))
}

// Sofas are new on day 101. Each day draws a call after four months, and every tenth draws another
// after one.
pub fn beds_and_sofas() -> Log {
  var calls = beds().calls
  for packed in 101..=200 {
    calls += calls_after([120], packed, "Sofa")
    if packed % 10 == 1 { calls += calls_after([30], packed, "Sofa") }
  }

  Log(calls, beds().batches + daily("Sofa", 200, first: 101))
}

// Here the only calls about sofas come after a month, from every third day.
pub fn beds_and_quick_sofas(count: Int) -> Log {
  calls = List.filled_by(count, turn => calls_after([30], 101 + 3 * turn, "Sofa")[0])
  Log(beds().calls + calls, beds_and_sofas().batches)
}

pub const shelf_waits = [12, 16, 19, 22, 25, 28, 32, 37, 44, 55]

// An ordinary day draws one call, after each of the waits in turn. A bad day draws one after each.
pub fn shelves(first_bad: Int, last_bad: Int) -> Log {
  var calls = List<Call>()
  for packed in 0..=200 {
    if first_bad <= packed <= last_bad {
      calls += calls_after(shelf_waits, packed, "Shelf")
    } else {
      calls += calls_after([shelf_waits[packed % 10]], packed, "Shelf")
    }
  }

  Log(calls, daily("Shelf", 200))
}

// Each of these days draws so many more calls, after the wait that an ordinary shelf has on the day
// that's `ahead` of it.
pub fn mild_fault(product: Str, first: Int, last: Int, times: Int, ahead: Int = 0) -> Log {
  days = List.filled_by((last - first + 1) * times, at => first + at / times)
  Log(days.flat_map(it => calls_after([shelf_waits[(it + ahead).floor_mod(10)]], it, product)), [])
}

// From June 29 to July 8, they draw 21 times the usual calls.
pub fn bad_shelves() -> Log {
  joined([shelves(0, -1), fault("Shelf", 175, 184, shelf_waits, 2)])
}

// The same, after 60 days with three times the usual calls.
pub fn worsening_shelves() -> Log { joined([bad_shelves(), mild_fault("Shelf", 115, 174, 2)]) }

// Desks are like sound shelves, but have three times the usual calls from April 15 to July 14.
pub fn bad_shelves_and_desks() -> Log {
  desks = Log(mild_fault("Desk", 0, 200, 1).calls, daily("Desk", 200))
  joined([bad_shelves(), desks, mild_fault("Desk", 100, 190, 2, ahead: 3)])
}

pub const may_2 = date("2026-05-02")

// Sound shelves, with totals from day -200, but only the calls from May 2 on, and these others.
pub fn shelves_logged_late(others: [Call]) -> Log {
  calls = List.filled_by(401, at => calls_after([shelf_waits[at % 10]], at - 200, "Shelf")[0])
  Log(calls.filter(it => it.received >= may_2) + others, daily("Shelf", 200, first: -200))
}

// A product like the sound shelves, with totals from day -700, and these other calls. Only those
// that came from day 0 on are logged.
pub fn long_packed(product: Str, others: [Call]) -> Log {
  calls = mild_fault(product, -700, 200, 1).calls + others
  Log(calls.filter(it => it.received >= day(january_5)), daily(product, 200, first: -700))
}

// Both are packed from day -100, but only the calls from day 0 on are logged. The shelves' fault is
// so early that nearly all of the beds' calls from those days came before the log.
pub fn fault_too_early_for_beds() -> Log {
  all = joined([
    fault("Bed", -100, 200, [8, 9, 10, 11, 12, 12, 13, 14, 16, 18], 1),
    mild_fault("Shelf", -100, 200, 1),
    fault("Shelf", -35, -26, shelf_waits, 2),
  ])

  totals = daily("Bed", 1000, first: -100) + daily("Shelf", 200, first: -100)
  Log(all.calls.filter(it => it.received >= day(january_5)), totals)
}

pub fn blank_call_on(received: Date) -> Call { Call { ..call(0, "", product: "Shelf"), received } }

pub fn joined(logs: [Log]) -> Log {
  Log(logs.flat_map(it => it.calls), logs.flat_map(it => it.batches))
}

// The same log, but the calls about one product ask for these quantities in turn.
pub fn asking_for(quantities: [Quantity], product: Str, log: Log) -> Log {
  var calls = log.calls, turn = 0
  for edit it in calls {
    if it.product != product { continue }
    it.quantity = quantities[turn % quantities.size]
    turn += 1
  }

  Log(calls, log.batches, kept_since: log.kept_since)
}

// There are two calls in place of each, of which one asks for 1 and the other for 4.
pub fn beds_by_one_and_four() -> Log {
  Log(beds().calls + asking_for([4], "Bed", beds()).calls, beds().batches)
}

// Each call about a bed asks for 4, and each about a desk for 2.
pub fn beds_by_four_and_desks_by_two() -> Log {
  asking_for([2], "Desk", asking_for([4], "Bed", beds_and_desks()))
}

pub const six_products: List<Text> = ["Bed", "Cot", "Desk", "Shelf", "Sofa", "Table"]

// The ticket's log E. Each day draws one call, about the products in turn. For four days the bin
// runs short, and each of those draws another for every product.
pub fn short_bin() -> Log {
  var calls = List<Call>()
  for packed in 0..=200 {
    calls += calls_after([shelf_waits[packed % 10]], packed, six_products[packed % 6])
    if 100 <= packed <= 103 {
      calls += six_products.flat_map(it => calls_after([20], packed, it))
    }
  }

  Log(calls, six_products.flat_map(product => daily(product, 100)))
}

// Lamps are packed every day, and nobody has called about them.
pub fn short_bin_and_lamps() -> Log { joined([short_bin(), Log([], daily("Lamp", 100))]) }

// The ticket's log F. Desks always draw 20 times the beds' calls, and are packed for just 20 days.
pub fn run_of_desks() -> Log {
  var calls = List<Call>()
  for packed in 0..=200 {
    calls += calls_after([shelf_waits[packed % 10]], packed, "Bed")
    if 100 <= packed <= 119 { calls += calls_after([15, 20, 25, 30], packed, "Desk") }
  }

  Log(calls, daily("Bed", 1000) + daily("Desk", 200, first: 100)[..20])
}
