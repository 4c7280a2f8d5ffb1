import time { Date }
import ./date_code { DateCode }
import ./log { Batch, Call, Cartons }

pub fn date(text: Str) -> Date { Date.parse(text) else panic("that isn't a date") }

pub fn code(text: Str) -> DateCode { DateCode.read(text) else panic("that isn't a date code") }

// Most tests count days from the start of 2026, so that day(0) has the code 260101.
pub fn day(number: Int) -> Date {
  date("2026-01-01").plus_days(number) else panic("that's off the calendar")
}

pub fn batch(packed: Int, cartons: Cartons, product: Str = "Desk") -> Batch {
  Batch { packed: day(packed), product, cartons }
}

pub fn call(received: Int, stamp: Str, product: Str = "Desk", part: Str = "Hinge") -> Call {
  Call { id: "{received} {stamp}", received: day(received), product, part, code: code(stamp) }
}
