// Charts are placed in percentages of their box, so they fit any screen while their text stays
// the same size.
import time { Date, days_between }

// Some days laid out from left to right, each as wide as the others.
pub data Calendar { first: Date, last: Date } where first <= last

pub fn Calendar.has(self, day: Date) -> Bool { @first <= day <= @last }

pub fn Calendar.day_width(self) -> F64 { 100.0 / F64(days_between(@first, @last) + 1) }

pub fn Calendar.left_of(self, day: Date) -> F64 { F64(days_between(@first, day)) * @day_width() }

pub fn Calendar.middle_of(self, day: Date) -> F64 { @left_of(day) + @day_width() / 2.0 }

// At most six days to label: Mondays in a short calendar, and otherwise the starts of months.
pub fn Calendar.ticks(self) -> List<Date> {
  days = @first.through(@last)
  marked = days.filter(day => if days.size > 90 {
    day.day == 1
  } else {
    days.size <= 7 or day.weekday() == 1
  })

  marked.chunks(max(marked.size.ceil_div(6), 1)).map(group => group[0])
}

// The least round number that's no smaller than a value, for the top of an axis.
pub fn round_up(value: F64) -> F64 {
  if value <= 1.0 { return 1.0 }
  power = F64(10).pow(value.log10().floor())
  power * ([1.0, 2.0, 3.0, 4.0, 6.0, 8.0].first_where(step => step * power >= value) else 10.0)
}

pub fn days_after(day: Date, days: Int) -> Date { day.plus_days(days) else day }
