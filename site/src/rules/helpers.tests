import time { Date }
import ./date_code { DateCode }
import ./delay { Curve, Delay }
import ./log { Batch, Call, Cartons }

pub fn date(text: Str) -> Date { Date.parse(text) else panic("that isn't a date") }

pub fn code(text: Str) -> DateCode { DateCode.read(text) else panic("that isn't a date code") }

pub fn dates(first: Str, last: Str) -> List<Date> { date(first).through(date(last)) }

pub fn days_after(start: Date, days: Int) -> Date {
  start.plus_days(days) else panic("that's off the calendar")
}

// Wherever a test gives a day by its number, day 0 is January 1, 2026, and has the code 260101.
pub fn day(number: Int) -> Date { days_after(date("2026-01-01"), number) }

pub fn batch(packed: Int, cartons: Cartons, product: Str = "Desk") -> Batch {
  Batch { packed: day(packed), product, cartons }
}

pub fn call(received: Int, stamp: Str, product: Str = "Desk", part: Str = "Hinge") -> Call {
  Call { id: "{received} {stamp}", received: day(received), product, part, code: code(stamp) }
}

// A delay that's known exactly, by which half the calls take 21 days and nine in ten take 40.
pub fn known_delay(learned_from: Int = 100) -> Delay {
  curve = Curve { median: 20.5, width: 0.5 }
  Delay { usual: curve, quick: curve, slow: curve, learned_from }
}

// Calls with a legible code, which all came after the same wait.
pub fn calls_about(packed: Int, count: Int, wait: Int = 20, part: Str = "Hinge") -> List<Call> {
  stamp = "{DateCode.of(day(packed))}"
  List.filled_by(count, copy_number => {
    Call { ..call(packed + wait, stamp, part: part), id: "{part} {stamp} {wait} {copy_number}" }
  })
}

// 100 cartons on each of the first 100 days.
pub fn steady_batches() -> List<Batch> { List.filled_by(100, packed => batch(packed, 100)) }

// One call about every fifth day, from day 0 to day 75.
pub fn ordinary_calls() -> List<Call> { List.filled_by(16, fifth => calls_about(fifth * 5, 1)[0]) }
