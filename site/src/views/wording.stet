// How dates and numbers are written, so that they read the same all over the page.
import locale
import time { Date }
import ../rules/millionths { Millionths, in_wholes }
import ../rules/packing_day { PackingDay, dates_of }
import ../rules/scan { Run }
import ../rules/verdict { Verdict }

pub fn short_date(day: Date) -> Text { locale.date(day, :month_and_day) }

pub fn date_span(first: Date, last: Date) -> Text {
  if first == last { return locale.date(last) }
  start = if first.year == last.year { short_date(first) } else { locale.date(first) }
  "{start} to {locale.date(last)}"
}

pub fn run_dates(run: Run, days: [any PackingDay]) -> Text {
  (first, last) = dates_of(run, days)
  date_span(first, last)
}

pub fn decimal(value: F64) -> Text { locale.number(value, max_decimals: 1) }

// A smudged code leaves fractions of a complaint on a day.
pub fn complaints(amount: Millionths) -> Text {
  number = decimal(in_wholes(amount))
  if number == "1" { "1 complaint" } else { "{number} complaints" }
}

pub fn cartons(count: Int) -> Text {
  if count == 1 { "1 carton" } else { "{locale.number(count)} cartons" }
}

// The clerk's word for spares, as against the calls that ask for them.
pub fn pieces(spares: Int) -> Text {
  if spares == 1 { "1 piece" } else { "{locale.number(spares)} pieces" }
}

pub fn average(spares: F64) -> Text { locale.number(spares, decimals: 1) }

// A finding isn't called clean as a whole, since its latest days have yet to be heard from.
pub fn standing(verdict: Verdict) -> Text {
  if verdict == :clean { "Nothing so far" } else { verdict.label }
}

pub fn per_thousand(rate: F64) -> Text { decimal(rate * 1000.0) }

// It's never rounded up to 100%, since a few calls can always still come.
pub fn percent(share: F64) -> Text { "{(share * 100.0).round().to_int_clamped(0, 99)}%" }
