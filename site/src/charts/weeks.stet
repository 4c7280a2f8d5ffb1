// The spares that were requested in each recent week, and those that are expected in the weeks
// ahead.
import time { Date, days_between }
import ../rules/delay { Curve, Period }
import ../rules/forecast
import ../rules/log { Quantity }
import ../rules/pool { Pool }
import ../rules/pool_forecast
import ../rules/study { Study }
import ./axes

pub const weeks_each_way = 8

pub data Week { key first: Date, spares: F64, is_ahead: Bool }

pub fn around_today(study: Study, curve: Curve, period: Period) -> List<Week> {
  ahead = forecast.by_week(forecast.groups_of(study), study.demand(), curve, period, weeks_each_way)
  weeks_of(requests_in(study), ahead, period)
}

pub fn around_today_for_pool(pool: Pool, period: Period) -> List<Week> {
  ahead = pool_forecast.by_week(pool, period, weeks_each_way)
  weeks_of(pool.lines.flat_map(line => requests_in(line.own.study)), ahead, period)
}

fn requests_in(study: Study) -> List<(Date, Quantity)> {
  study.tracing.traces.map(it => (it.call.received, it.call.quantity))
}

// The last of the past weeks ends today.
fn weeks_of(requests: [(Date, Quantity)], ahead: [F64], period: Period) -> List<Week> {
  var logged = List.filled(weeks_each_way, 0.0)
  for (received, quantity) in requests {
    weeks_ago = days_between(received, period.last) / 7
    if weeks_ago < weeks_each_way { logged[weeks_each_way - 1 - weeks_ago] += F64(quantity) }
  }

  spares = logged + ahead
  List.filled_by(spares.size, at => {
    first = axes.days_after(period.last, 7 * (at - weeks_each_way) + 1)
    Week { first, spares: spares[at], is_ahead: at >= weeks_each_way }
  })
}
