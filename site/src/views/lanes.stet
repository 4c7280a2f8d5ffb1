// The timeline's lanes, from top to bottom. Each drawing is 100 by 100, and is stretched to fit.
import locale
import ../charts/axes { Calendar }
import ../charts/timeline { Column, Plot, Span, Thread }
import ../rules/millionths { in_wholes }
import ./wording { decimal }

view Lane(children: view(), ...svg) {
  <svg viewBox="0 0 100 100" preserveAspectRatio="none" aria-hidden="true" ...>children()</svg>
}

view Bar(column: Column, calendar: Calendar, height: F64, ...rect) {
  <rect
    x={calendar.left_of(column.packed) + calendar.day_width() * 0.1}
    y={100.0 - height}
    width={calendar.day_width() * 0.8}
    height={height}
    ...
  />
}

pub view CartonLane(columns: [Column], calendar: Calendar) {
  live most = columns.map(column => column.cartons).max() else 0

  <p class="caption">
    "Cartons packed each day"
    if @most > 0 { <span>", up to {locale.number(@most)}"</span> }
  </p>
  <Lane class="cartons">
    for column in columns {
      <Bar column={column} calendar={calendar} height={100.0 * F64(column.cartons) / F64(@most)}/>
    }
  </Lane>
}

// The axis always reaches 25, so that an ordinary scatter doesn't look like a crisis.
fn top_rate(columns: [Column]) -> F64 {
  var top = 25.0
  for column in columns { top = max(top, column.final_rate * 1000.0) }
  axes.round_up(top)
}

pub view RateLane(columns: [Column], calendar: Calendar) {
  live top = top_rate(columns)

  <p class="caption">"Complaints per 1,000 cartons packed"</p>
  <div class="scaled">
    <div class="gridline top"><span>{decimal(@top)}</span></div>
    <div class="gridline half"><span>{decimal(@top / 2.0)}</span></div>
    <Lane class="rates">
      for column in columns {
        <g class="verdict-{column.verdict.name}">
          if column.final_rate > column.rate {
            <Bar
              class="expected"
              column={column}
              calendar={calendar}
              height={column.final_rate * 1e5 / @top}
            />
          }
          <Bar
            class="logged"
            column={column}
            calendar={calendar}
            height={column.rate * 1e5 / @top}
          />
        </g>
      }
    </Lane>
  </div>
}

pub view VerdictLane(columns: [Column], calendar: Calendar) {
  <Lane class="verdicts">
    for column in columns {
      <Bar
        class="verdict-{column.verdict.name}"
        column={column}
        calendar={calendar}
        height={100.0}
      />
    }
  </Lane>
}

// The verdicts in small, for the list of parts. A short stretch is widened so that it still shows.
pub view VerdictStrip(spans: [Span], calendar: Calendar) {
  <Lane class="verdicts">
    for span in spans.sorted_by(span => -Int(span.verdict)) {
      left = calendar.left_of(span.first)
      width = calendar.left_of(span.last) + calendar.day_width() - left
      <rect class="verdict-{span.verdict.name}" x={left} width={max(width, 1.5)} height="100"/>
    }
  </Lane>
}

pub view ThreadLane(plot: Plot, calendar: Calendar, pointed: Size?) {
  live shown = plot.threads_within(calendar)
  live lit = plot.threads.filter(thread => thread.batch == pointed)

  <Lane class="threads">
    <g class.dimmed={pointed is not none}>
      for at, thread in @shown key at {
        <Strand thread={thread} column={plot.columns[thread.batch]} calendar={calendar}/>
      }
    </g>
    <g class="lit">
      for at, thread in @lit key at {
        <Strand thread={thread} column={plot.columns[thread.batch]} calendar={calendar}/>
      }
    </g>
  </Lane>
}

// A thread is as faint as the share of a complaint that it carries.
view Strand(thread: Thread, column: Column, calendar: Calendar) {
  live top = calendar.middle_of(column.packed)
  live bottom = calendar.middle_of(thread.called)

  <path
    class="verdict-{column.verdict.name}"
    d="M{@top} 0 C{@top} 60 {@bottom} 40 {@bottom} 100"
    stroke-opacity={min(0.06 + 0.5 * in_wholes(thread.complaints), 0.9)}
  />
}

pub view CallLane(plot: Plot, calendar: Calendar) {
  live dots = plot.dots.filter(dot => calendar.has(dot.called))
  live levels = max((@dots.map(dot => dot.level).max() else 0) + 1, 6)

  // This drawing isn't stretched, so that the dots stay round.
  <svg class="calls" aria-hidden="true">
    for at, dot in @dots key at {
      <circle
        class="verdict-{dot.verdict.name}"
        class.uncertain={not dot.is_certain}
        cx="{calendar.middle_of(dot.called)}%"
        cy="{100.0 * (F64(dot.level) + 0.5) / F64(@levels)}%"
        r="2.5"
      />
    }
  </svg>
  <p class="caption below">"Calls, on the day that they came"</p>
}
