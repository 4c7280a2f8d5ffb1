// The shapes of the main chart, which ties each call to the days that it could be from.
import time { Date, days_between }
import ../rules/delay { Curve }
import ../rules/study { Day, Study }
import ../rules/trace { whole }
import ../rules/verdict { Verdict }
import ./axes { Calendar }

// More threads than this would only be a smear, so the faintest are left out.
const max_threads = 700

// A packing day. `rate` is its complaints per carton packed. For a day in a stretch, `final_rate`
// is where that's expected to end up, once all its cartons have been opened.
pub data Column { key index: Size, day: Day, rate: F64, final_rate: F64 }

// All the pieces of complaint that one day's calls put on one packing day.
pub data Thread { called: Date, batch: Size, pieces: Int }

// A call, in the pile for its day. It takes the verdict of its likeliest day.
pub data Dot { called: Date, level: Int, is_certain: Bool, verdict: Verdict }

pub fn columns(study: Study, curve: Curve, today: Date, calendar: Calendar) -> List<Column> {
  var found = List<Column>()
  for index, day in study.days {
    if not calendar.has(day.batch.packed) { continue }
    rate = F64(day.complaints) / F64(whole) / F64(day.batch.cartons)
    unopened = 1.0 - curve.share_by(days_between(day.batch.packed, today))
    stretch_rate = study.stretches.first_where(it => it.run.has(index))?.tally.rate() else 0.0
    found.push(Column { index, day, rate, final_rate: rate + min(stretch_rate, 1.0) * unopened })
  }

  found
}

// Packing days in a row that have one verdict.
pub data Span { key first: Date, last: Date, verdict: Verdict }

pub fn spans(study: Study) -> List<Span> {
  var found = List<Span>()
  for day in study.days {
    if found.last()?.verdict == day.verdict {
      found[found.size - 1].last = day.batch.packed
    } else {
      found.push(Span { first: day.batch.packed, last: day.batch.packed, verdict: day.verdict })
    }
  }

  found
}

// The strongest come first.
pub fn all_threads(study: Study) -> List<Thread> {
  var pieces = Map<(Date, Size), Int>()
  for traced in study.tracing.traces {
    for at, lead in traced.leads {
      if traced.shares[at] < whole / 50 { continue }
      pieces.get_or_insert((traced.call.received, lead.batch), 0) += traced.shares[at]
    }
  }

  pieces
    .map((ends, sum) => Thread { called: ends.0, batch: ends.1, pieces: sum })
    .sorted_by(thread => -thread.pieces)
}

pub fn threads_within(threads: [Thread], study: Study, calendar: Calendar) -> List<Thread> {
  var shown = threads.filter(thread => {
    thread.called >= calendar.first and study.days[thread.batch].batch.packed <= calendar.last
  })

  shown.truncate(max_threads)
  shown
}

pub fn dots(study: Study, calendar: Calendar) -> List<Dot> {
  var piles = Map<Date, Int>(), found = List<Dot>()
  for traced in study.tracing.traces {
    called = traced.call.received
    if not calendar.has(called) { continue }
    verdict = traced.likeliest().map(lead => study.days[lead.batch].verdict) else Verdict.unknown
    edit pile = piles.get_or_insert(called, 0)
    found.push(Dot { called, level: pile, is_certain: traced.leads.size == 1, verdict })
    pile += 1
  }

  found
}

// From the first packing day or call up to today, and at least four weeks.
pub fn whole_calendar(study: Study, today: Date) -> Calendar {
  var first = axes.days_after(today, -27)
  if study.days.first() is some(day) { first = min(first, day.batch.packed) }
  if study.tracing.traces.first() is some(traced) { first = min(first, traced.call.received) }
  Calendar { first, last: today }
}

// Ten weeks that hold the start of the worst stretch and its calls, or else the last ten.
pub fn close_calendar(study: Study, today: Date) -> Calendar {
  var last = today
  if study.stretches.first() is some(worst) {
    last = min(today, axes.days_after(study.days[worst.run.first].batch.packed, 59))
  }

  Calendar { first: axes.days_after(last, -69), last }
}

pub fn nearest(shown: [Column], calendar: Calendar, across: F64) -> Size? {
  shown.min_by(column => {
    ((calendar.middle_of(column.day.batch.packed) - across).abs() * 1000.0).to_int_clamped(0)
  })?.index
}
