// The shapes of the main chart, which ties each call to the days that it could be from.
import time { Date, days_between }
import ../rules/contribution
import ../rules/delay { Curve, Period }
import ../rules/millionths { Millionths, in_wholes, whole }
import ../rules/packing_day { PackingDay }
import ../rules/pool { Pool }
import ../rules/study { Study }
import ../rules/trace { Tracing }
import ../rules/verdict { Verdict }
import ./axes { Calendar }

// More threads than this would only be a smear, so the faintest are left out.
const max_threads = 700

// A packing day. `rate` is its complaints per carton packed. For a day in a stretch, `final_rate`
// is where that's expected to end up, once all its cartons have been opened. Among several
// products, `expected` is the complaints that their usual rates would give.
pub data Column {
  key index: Size,
  packed: Date,
  cartons: Int,
  complaints: Millionths,
  heard: F64,
  verdict: Verdict,
  rate: F64,
  final_rate: F64,
  expected: F64? = none,
}

// All the complaints that one day's calls put on one packing day.
pub data Thread { called: Date, batch: Size, complaints: Millionths }

// A call, in the pile for its day. It takes the verdict of its likeliest day.
pub data Dot { called: Date, level: Int, is_certain: Bool, verdict: Verdict }

// All that's drawn of a finding. There's a column for each packing day, and the strongest threads
// come first.
pub data Plot { columns: List<Column>, threads: List<Thread>, dots: List<Dot> }

pub fn Plot.of(study: Study, curve: Curve, today: Date) -> Plot {
  var columns = List<Column>()
  for index, day in study.days {
    rate = in_wholes(day.complaints) / F64(day.batch.cartons)
    unopened = 1.0 - curve.share_by(days_between(day.batch.packed, today))
    columns.push(Column {
      index,
      packed: day.batch.packed,
      cartons: day.batch.cartons,
      complaints: day.complaints,
      heard: day.heard,
      verdict: day.verdict,
      rate,
      final_rate: rate + (study.stretch_rate_on(index) else 0.0) * unopened,
    })
  }

  var calls = Calls {}
  calls.add(study.tracing, columns.map(column => column.index), columns)
  calls.under(columns)
}

pub fn Plot.of_pool(pool: Pool, period: Period) -> Plot {
  var columns = List<Column>()
  for index, calls in prospects(pool, period) {
    day = pool.days[index]
    rate = in_wholes(day.complaints) / F64(day.cartons)
    columns.push(Column {
      index,
      packed: day.packed,
      cartons: day.cartons,
      complaints: day.complaints,
      heard: calls.usual_so_far / calls.usual_in_all,
      verdict: day.verdict,
      rate,
      final_rate: rate + calls.from_stretches / F64(day.cartons),
      expected: calls.usual_so_far,
    })
  }

  var calls = Calls {}
  for line in pool.lines { calls.add(line.tracing, line.places, columns) }
  calls.under(columns)
}

// The calls that the usual rates give for a day, and those that stretches are still to bring.
data Prospect { usual_so_far: F64 = 0.0, usual_in_all: F64 = 0.0, from_stretches: F64 = 0.0 }

fn prospects(pool: Pool, period: Period) -> List<Prospect> {
  var found = List.filled(pool.days.size, Prospect {})
  for line in pool.lines {
    rates = contribution.stretch_rates(line, pool, period)
    for at, day in line.own.study.days {
      (place, cartons) = (line.places[at], F64(day.batch.cartons))
      found[place].usual_so_far += line.usual_rate * cartons * day.heard
      found[place].usual_in_all += line.usual_rate * cartons

      rate = rates[at] else continue
      age = days_between(day.batch.packed, period.last)
      found[place].from_stretches += rate * cartons * (1.0 - line.own.delay.usual.share_by(age))
    }
  }

  found
}

// The threads and dots that have been gathered so far.
data Calls {
  threads: Map<(Date, Size), Millionths> = Map(),
  piles: Map<Date, Int> = Map(),
  dots: List<Dot> = [],
}

// `places` has the column for each of the tracing's batches.
fn Calls.add(edit self, tracing: Tracing, places: [Size], columns: [Column]) {
  for traced in tracing.traces {
    called = traced.call.received
    for at, lead in traced.leads {
      if traced.shares[at] < whole / 50 { continue }
      @threads.get_or_insert((called, places[lead.batch]), 0) += traced.shares[at]
    }

    verdict =
      traced.likeliest().map(lead => columns[places[lead.batch]].verdict) else Verdict.unknown
    edit pile = @piles.get_or_insert(called, 0)
    @dots.push(Dot { called, level: pile, is_certain: traced.leads.size == 1, verdict })
    pile += 1
  }
}

fn Calls.under(take self, take columns: List<Column>) -> Plot {
  threads = @threads.map((ends, sum) => Thread { called: ends.0, batch: ends.1, complaints: sum })
  Plot { columns, threads: threads.sorted_by(thread => -thread.complaints), dots: @dots }
}

pub fn Plot.threads_within(self, calendar: Calendar) -> List<Thread> {
  var shown = @threads.filter(thread => {
    thread.called >= calendar.first and @columns[thread.batch].packed <= calendar.last
  })

  shown.truncate(max_threads)
  shown
}

// Packing days in a row that have one verdict.
pub data Span { key first: Date, last: Date, verdict: Verdict }

pub fn spans(days: [any PackingDay]) -> List<Span> {
  var found = List<Span>()
  for day in days {
    if found.last()?.verdict == day.verdict() {
      found[found.size - 1].last = day.packed()
    } else {
      found.push(Span { first: day.packed(), last: day.packed(), verdict: day.verdict() })
    }
  }

  found
}

// `all` runs from the first packing day or call up to today, and has at least four weeks. `close`
// is ten weeks that hold the start of the worst stretch and its calls, or else the last ten.
pub data Calendars { all: Calendar, close: Calendar }

pub fn Calendars.of(study: Study, today: Date) -> Calendars {
  worst = study.stretches.first().map(stretch => study.days[stretch.run.first].batch.packed)
  Calendars.around(first_day_of(study, today), worst, today)
}

// With no shared stretch, the close-up is of the first day that a product has doubts about.
pub fn Calendars.of_pool(pool: Pool, today: Date) -> Calendars {
  first = pool.lines.map(line => first_day_of(line.own.study, today)).min() else today
  worst = match pool.stretches.first() {
    some(stretch) => some(pool.days[stretch.run.first].packed)
    none => pool.days.first_where(day => day.verdict == :suspect)?.packed
  }

  Calendars.around(first, worst, today)
}

fn first_day_of(study: Study, today: Date) -> Date {
  first_call = study.tracing.traces.first()?.call.received else today
  min(study.days.first()?.batch.packed else today, first_call)
}

fn Calendars.around(first: Date, worst: Date?, today: Date) -> Calendars {
  last = min(today, axes.days_after(worst else today, 59))
  Calendars {
    all: Calendar { first: min(first, axes.days_after(today, -27)), last: today },
    close: Calendar { first: axes.days_after(last, -69), last },
  }
}

// The first of the days that are too recent, and have no clean day after them. Among several
// products, a slow one's days may be followed by days on which only a quick one was packed.
pub fn first_unopened(shown: [Column]) -> Date? {
  start = shown.find_last_where(column => column.verdict == :clean) else 0
  shown[start..].first_where(column => column.verdict == :too_recent)?.packed
}

pub fn nearest(shown: [Column], calendar: Calendar, across: F64) -> Size? {
  shown.min_by(column => {
    ((calendar.middle_of(column.packed) - across).abs() * 1000.0).to_int_clamped(0)
  })?.index
}
