// Logs with no chance in them, so that the calls still to come can be counted. Unless one says
// otherwise, each product is packed every day from January 5, 2026, until today, which is July 24.
import time { Date, days_between }
import ./helpers { call, calls_about, date, dates, day, days_after }
import ./log { Batch, Call, Cartons, Log, Quantity }

pub const january_5 = date("2026-01-05")
pub const july_24 = date("2026-07-24")
pub const all_days = january_5.through(july_24)

pub const bed_waits = [8, 9, 10, 11, 12, 12, 13, 14, 16, 18]
pub const shelf_waits = [12, 16, 19, 22, 25, 28, 32, 37, 44, 55]
pub const desk_waits = [75, 90, 105]

// Beds that spend weeks in transit.
pub const shipped_waits = [50, 51, 52, 53, 54, 54, 55, 56, 58, 60]

pub fn since(first: Str) -> List<Date> { date(first).through(july_24) }

pub fn days_ending(last: Date, count: Int) -> List<Date> {
  days_after(last, 1 - count).through(last)
}

pub fn daily(product: Str, cartons: Cartons, days: [Date] = all_days) -> List<Batch> {
  days.map(packed => Batch { packed, product, cartons })
}

pub fn calls_after(waits: [Int], packed: Date, product: Str) -> List<Call> {
  number = days_between(day(0), packed)
  waits.map(wait => Call { ..calls_about(number, 1, wait: wait)[0], product })
}

pub fn still_to_come(log: Log) -> Int { log.calls.count(call => call.received > july_24) }

// Each of these days draws so many more calls about a product, after each of the waits.
pub fn fault(product: Str, days: [Date], waits: [Int], times: Int) -> Log {
  repeated = List.filled(times, waits.list()).flatten()
  Log(days.flat_map(packed => calls_after(repeated, packed, product)), [])
}

// The shelves' waits are taken in turn, one for each day.
fn wait_in_turn(packed: Date) -> Int { shelf_waits[days_between(january_5, packed).floor_mod(10)] }

fn call_in_turn(packed: Date, product: Str) -> Call {
  calls_after([wait_in_turn(packed)], packed, product)[0]
}

// Each of these days draws so many more calls, all after the wait whose turn it is on the day
// that's `ahead` of it.
pub fn mild_fault(product: Str, days: [Date], times: Int, ahead: Int = 0) -> Log {
  calls = days.flat_map(packed => {
    calls_after(List.filled(times, wait_in_turn(days_after(packed, ahead))), packed, product)
  })

  Log(calls, [])
}

// Every day has 200 cartons, and draws one call, after the wait whose turn it is.
pub fn sound_line(product: Str, days: [Date] = all_days) -> Log {
  Log(days.map(packed => call_in_turn(packed, product)), daily(product, 200, days))
}

// Every day has 1,000 cartons, and draws a call after each of the waits.
pub fn even_line(product: Str, waits: [Int], days: [Date] = all_days) -> Log {
  Log(fault(product, days, waits, 1).calls, daily(product, 1000, days))
}

// Only the calls that came from this day on are logged.
fn logged_from(first: Date, log: Log) -> Log {
  Log(log.calls.filter(it => it.received >= first), log.batches)
}

// Beds are opened within three weeks.
pub fn beds() -> Log { even_line("Bed", bed_waits) }

// Desks sit in shops for three months. Only every so many days draws a call about one.
pub fn slow_desks(days_apart: Int = 4) -> Log {
  calls = List.filled_by(200 / days_apart + 1, turn => {
    calls_after([desk_waits[turn % 3]], all_days[turn * days_apart], "Desk")[0]
  })

  Log(calls, daily("Desk", 200))
}

pub fn beds_and_desks(days_apart: Int = 4) -> Log { joined([beds(), slow_desks(days_apart)]) }

// Sofas are new on April 16.
const sofa_days = since("2026-04-16")

// So many of the sofas' days, which are so far apart, each draw one call after this wait.
pub fn sofas(count: Int, days_apart: Int, wait: Int) -> Log {
  calls =
    List.filled_by(count, turn => calls_after([wait], sofa_days[turn * days_apart], "Sofa")[0])
  Log(calls, daily("Sofa", 200, sofa_days))
}

// Each of the sofas' days draws a call after four months, and every tenth draws another after one.
pub fn beds_and_sofas() -> Log {
  joined([beds(), fault("Sofa", sofa_days, [120], 1), sofas(10, days_apart: 10, wait: 30)])
}

// Here the only calls about sofas come after a month, from every third day.
pub fn beds_and_quick_sofas(count: Int) -> Log {
  joined([beds(), sofas(count, days_apart: 3, wait: 30)])
}

// A sound line, except that each of these days draws a call after every one of the waits.
pub fn shelves_bad_on(bad_days: [Date]) -> Log {
  calls = all_days.flat_map(packed => {
    if bad_days.has(packed) {
      calls_after(shelf_waits, packed, "Shelf")
    } else {
      [call_in_turn(packed, "Shelf")]
    }
  })

  Log(calls, daily("Shelf", 200))
}

pub const april_15_to_21 = dates("2026-04-15", "2026-04-21")

pub fn shelves_bad_in_april() -> Log { shelves_bad_on(april_15_to_21) }

pub fn shelves_still_bad() -> Log { shelves_bad_on(since("2026-06-29")) }

// For ten days, they draw 21 times the usual calls.
pub fn bad_shelves() -> Log {
  joined([sound_line("Shelf"), fault("Shelf", dates("2026-06-29", "2026-07-08"), shelf_waits, 2)])
}

// The same, after 60 days with three times the usual calls.
pub fn worsening_shelves() -> Log {
  joined([bad_shelves(), mild_fault("Shelf", dates("2026-04-30", "2026-06-28"), 2)])
}

// The desks have three times the usual calls for three months.
pub fn bad_shelves_and_desks() -> Log {
  trouble = mild_fault("Desk", dates("2026-04-15", "2026-07-14"), 2, ahead: 3)
  joined([bad_shelves(), sound_line("Desk"), trouble])
}

pub const may_2 = date("2026-05-02")

// Sound shelves, with totals from the June before, but only the calls from May 2 on, and these
// others.
pub fn shelves_logged_late(others: [Call]) -> Log {
  joined([logged_from(may_2, sound_line("Shelf", since("2025-06-19"))), Log(others, [])])
}

// A sound line with totals from 700 days before its log began, and these other calls.
pub fn long_packed(product: Str, others: [Call]) -> Log {
  line = sound_line(product, days_after(january_5, -700).through(july_24))
  logged_from(january_5, joined([line, Log(others, [])]))
}

// Both were packed for 100 days before the log began. The shelves' fault is so early that nearly
// all of the beds' calls from those days came before the log.
pub fn fault_too_early_for_beds() -> Log {
  days = days_after(january_5, -100).through(july_24)
  trouble = fault("Shelf", dates("2025-12-01", "2025-12-10"), shelf_waits, 2)
  logged_from(january_5, joined([
    even_line("Bed", bed_waits, days),
    sound_line("Shelf", days),
    trouble,
  ]))
}

pub fn blank_call_on(received: Date) -> Call { Call { ..call(0, "", product: "Shelf"), received } }

pub fn joined(logs: [Log]) -> Log {
  Log(logs.flat_map(it => it.calls), logs.flat_map(it => it.batches))
}

// The same log, but the calls about one product ask for these quantities in turn.
pub fn asking_for(quantities: [Quantity], product: Str, log: Log) -> Log {
  var calls = log.calls, turn = 0
  for edit it in calls {
    if it.product != product { continue }
    it.quantity = quantities[turn % quantities.size]
    turn += 1
  }

  Log(calls, log.batches, kept_since: log.kept_since)
}

// There are two calls in place of each, of which one asks for 1 and the other for 4.
pub fn beds_by_one_and_four() -> Log {
  Log(beds().calls + asking_for([4], "Bed", beds()).calls, beds().batches)
}

// Each call about a bed asks for 4, and each about a desk for 2.
pub fn beds_by_four_and_desks_by_two() -> Log {
  asking_for([2], "Desk", asking_for([4], "Bed", beds_and_desks()))
}

pub const six_products: List<Text> = ["Bed", "Cot", "Desk", "Shelf", "Sofa", "Table"]

// Each day draws one call, about the products in turn. For four days the bin runs short, and each
// of those draws another for every product.
pub fn short_bin() -> Log {
  var calls = List<Call>()
  for turn, packed in all_days {
    calls.push(call_in_turn(packed, six_products[turn % 6]))
    if date("2026-04-15") <= packed <= date("2026-04-18") {
      calls += six_products.flat_map(it => calls_after([20], packed, it))
    }
  }

  Log(calls, six_products.flat_map(product => daily(product, 100)))
}

// Lamps are packed every day, and nobody has called about them.
pub fn short_bin_and_lamps() -> Log { joined([short_bin(), Log([], daily("Lamp", 100))]) }

// Desks always draw 20 times the beds' calls per carton, and are packed for just 20 days.
pub fn run_of_desks() -> Log {
  desk_days = dates("2026-04-15", "2026-05-04")
  calls = sound_line("Bed").calls + fault("Desk", desk_days, [15, 20, 25, 30], 1).calls
  Log(calls, daily("Bed", 1000) + daily("Desk", 200, desk_days))
}
