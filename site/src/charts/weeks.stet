// The calls in each recent week, and those that are expected in the weeks ahead.
import time { Date, days_between }
import ../rules/delay { Curve, Period }
import ../rules/forecast
import ../rules/study { Study }
import ./axes

pub const weeks_each_way = 8

pub data Week { key first: Date, calls: F64, is_ahead: Bool }

// The last of the past weeks ends today.
pub fn around_today(study: Study, curve: Curve, period: Period) -> List<Week> {
  var logged = List.filled(weeks_each_way, 0.0)
  for traced in study.tracing.traces {
    weeks_ago = days_between(traced.call.received, period.last) / 7
    if weeks_ago < weeks_each_way { logged[weeks_each_way - 1 - weeks_ago] += 1.0 }
  }

  calls = logged + forecast.by_week(forecast.groups_of(study), curve, period, weeks_each_way)
  List.filled_by(calls.size, at => {
    first = axes.days_after(period.last, 7 * (at - weeks_each_way) + 1)
    Week { first, calls: calls[at], is_ahead: at >= weeks_each_way }
  })
}
