// The main chart. Packing days are along the top and calls along the bottom, with threads between.
import locale
import time { Date }
import ../charts/axes { Calendar }
import ../charts/timeline { Calendars, Column, Plot }
import ../rules/verdict { Verdict }
import ./lanes { CallLane, CartonLane, RateLane, ThreadLane, VerdictLane }
import ./wording { cartons, complaints, decimal, per_thousand, percent, short_date }

// `plot` is as of `last_day`. The `calendars` are as of today, so that they stay still in a replay.
pub view TimelineChart(plot: Plot, calendars: Calendars, last_day: Date) {
  var is_close_up = false
  var pointed: Size? = none

  live calendar = if @is_close_up { calendars.close } else { calendars.all }
  live columns = plot.columns.filter(column => @calendar.has(column.packed))
  live current = @columns.first_where(column => column.index == @pointed)

  fn point_at(event: PointerEvent) {
    @pointed = timeline.nearest(@columns, @calendar, 100.0 * event.x / event.width)
  }

  // The first press starts from the worst day, or else from the last.
  fn step(by: Int) {
    if @columns.is_empty() { return }
    at = match @columns.find_where(column => column.index == @pointed) {
      some(here) => (here + by).clamp(0, @columns.size - 1)
      none => @columns.find_where(column => column.verdict == :bad) else @columns.size - 1
    }

    @pointed = @columns[at].index
  }

  <section class="panel timeline">
    <header>
      <h3>"From each call back to its packing day"</h3>
      <div class="segmented" role="group" aria-label="Days shown">
        <button class="small" aria-pressed={not @is_close_up} on.click={@is_close_up = false}>
          "All days"
        </button>
        <button class="small" aria-pressed={@is_close_up} on.click={@is_close_up = true}>
          "Ten weeks"
        </button>
      </div>
    </header>
    <div
      class="plot"
      tabindex="0"
      role="group"
      aria-label="Timeline. The left and right arrows read out each packing day."
      on.pointerdown={point_at(event)}
      on.pointermove={point_at(event)}
      on.pointerleave={if not event.touch { @pointed = none }}
      on.keydown.left.prevent={step(-1)}
      on.keydown.right.prevent={step(1)}
    >
      <Backdrop columns={@columns} calendar={@calendar} last_day={last_day}/>
      <CartonLane columns={@columns} calendar={@calendar}/>
      <RateLane columns={@columns} calendar={@calendar}/>
      <VerdictLane columns={@columns} calendar={@calendar}/>
      <ThreadLane plot={plot} calendar={@calendar} pointed={@current?.index}/>
      <CallLane plot={plot} calendar={@calendar}/>
      if @current is some(column) {
        <div class="cursor" style.left="{@calendar.middle_of(column.packed)}%"></div>
      }
    </div>
    <div class="ticks" aria-hidden="true">
      // A label that begins near the right edge would be cut off on a phone.
      for tick in @calendar.ticks() if @calendar.left_of(tick) < 88.0 {
        <span style.left="{@calendar.left_of(tick)}%">{tick_label(tick, @calendar)}</span>
      }
    </div>
    <p class="readout" role="status">
      if @current is some(column) {
        <Readout column={column}/>
      } else {
        "Point at a day to read it."
      }
    </p>
    <Legend days={plot.columns}/>
  </section>
}

fn tick_label(tick: Date, calendar: Calendar) -> Text {
  is_long = time.days_between(calendar.first, calendar.last) > 365
  if is_long { "{locale.date(tick, :short_month)} {tick.year}" } else { short_date(tick) }
}

// Shades the days that are too recent to judge, and in a replay, those that are still to come.
view Backdrop(columns: [Column], calendar: Calendar, last_day: Date) {
  live end = (calendar.left_of(last_day) + calendar.day_width()).clamp(0.0, 100.0)

  if timeline.first_unopened(columns) is some(first) {
    start = calendar.left_of(first)
    <div class="unopened" style.left="{start}%" style.width="{@end - start}%">
      <span>"Too recent to clear"</span>
    </div>
  }
  if last_day < calendar.last { <div class="future" style.left="{@end}%"></div> }
}

view Readout(column: Column) {
  <strong class="verdict-{column.verdict.name}">
    "{locale.date(column.packed, :short_weekday)}, {short_date(column.packed)}: "
    "{column.verdict.label}. "
  </strong>
  "{complaints(column.complaints)} in {cartons(column.cartons)}, or {per_thousand(column.rate)} "
  "per 1,000, with {percent(column.heard)} of its calls in."
  if column.expected is some(expected) { " The usual rates would give {decimal(expected)}." }
}

view Legend(days: [Column]) {
  <ul class="legend">
    for verdict in Verdict.all if days.any(day => day.verdict == verdict) {
      <li><i class="swatch verdict-{verdict.name}"></i>{verdict.label}</li>
    }
    if days.any(day => day.verdict is :bad | :suspect) {
      <li><i class="swatch expected verdict-bad"></i>"Still to come"</li>
    }
    <li><i class="dot"></i>"Call traced to one day"</li>
    <li><i class="dot uncertain"></i>"Any other call"</li>
  </ul>
}
