// The two small charts: the spares to come, and the delay that the forecast rests on.
import locale
import ../charts/weeks { Week }
import ../rules/delay { Curve, Delay, calls_to_learn }
import ../rules/forecast { Forecast, least_days_logged }
import ../rules/overview { PoolFinding }
import ../rules/report { Finding, Report }
import ../rules/verdict
import ./wording { short_date }

pub view Outlook(finding: Finding, report: Report) {
  <div class="outlook">
    <WeeksChart
      all={weeks.around_today(finding.study, finding.delay.usual, report.period)}
      total={finding.spares}
      has_stretch={not finding.study.stretches.is_empty()}
      too_few={
        if forecast.is_possible(finding.study, report.period) { "this product's" } else { none }
      }
    />
    <DelayChart product={finding.subject.product} delay={finding.delay}/>
  </div>
}

pub view PoolOutlook(finding: PoolFinding, report: Report) {
  live is_possible = finding.pool.lines.any(it => forecast.is_possible(it.own.study, report.period))

  <WeeksChart
    all={weeks.around_today_for_pool(finding.pool, report.period)}
    total={finding.spares}
    has_stretch={finding.pool.verdict() is :bad | :suspect}
    too_few={if @is_possible { "these products'" } else { none }}
  />
}

// `too_few` says whose cartons they are, if it's only for want of opened ones that there's no
// total.
view WeeksChart(all: [Week], total: Forecast?, has_stretch: Bool, too_few: Text?) {
  live shown = all.filter(week => not week.is_ahead or total is not none)
  live most = max(@shown.map(rounded_spares).max() else 0, 1)

  <section class="panel weeks">
    <h3>"Pieces requested by the week"</h3>
    <p>
      if total is some(spares) {
        "Cartons that are already packed should bring requests for about "
        <strong>{spares.likely.with_noun("more piece", "more pieces")}</strong>
        if has_stretch {
          ", {locale.number(spares.from_stretches)} of them from the days that stand out"
        }
        "."
      } else if too_few is some(whose) {
        "Too few of {whose} cartons have been opened to forecast from so few calls."
      } else {
        "A forecast needs packing totals, and a log that goes back {days(least_days_logged)}."
      }
    </p>
    <ol class.long={@most >= 100}>
      for week in @shown {
        <li class.ahead={week.is_ahead}>
          <span class="sr-only">
            "Week from {short_date(week.first)}, "
            if week.is_ahead { "pieces expected: " } else { "pieces logged: " }
          </span>
          <span class="count">"{rounded_spares(week)}"</span>
          <i style.height="{min(week.spares / F64(@most), 1.0) * 85.0}%"></i>
        </li>
      }
    </ol>
    <div class="ticks" aria-hidden="true">
      for at in 0..@shown.size by 4 {
        <span style.left="{100 * at / @shown.size}%">{short_date(@shown[at].first)}</span>
      }
    </div>
    <ul class="legend">
      <li><i class="swatch logged"></i>"Logged"</li>
      <li><i class="swatch coming"></i>"Expected"</li>
    </ul>
  </section>
}

fn rounded_spares(week: Week) -> Int { week.spares.round().to_int_clamped(0) }

view DelayChart(product: Str, delay: Delay) {
  live typical = delay.usual.days_until(50)
  live settled = verdict.settling_days(delay)

  // The axis has four equal parts, each of whole weeks. The last is left for a marker's label.
  live span = (@settled + max(@settled.ceil_div(3), 14)).ceil_div(28) * 28

  <section class="panel delay">
    <h3>"How long customers take to call"</h3>
    <p>
      if delay.is_learned() {
        "Half call within " <strong>{days(@typical)}</strong> " of packing. "
      }
      if delay.is_trusted() {
        "No batch is called clean until it's " <strong>{days(@settled)}</strong> " old. "
      }
      <span class="source">{source_of(delay, product)}</span>
    </p>
    <div class="curve">
      <svg viewBox="0 0 100 100" preserveAspectRatio="none" aria-hidden="true">
        <polygon
          points={joined(points(delay.quick, @span) + points(delay.slow, @span).reversed())}
        />
        <polyline points={joined(points(delay.usual, @span))}/>
      </svg>
      if delay.is_learned() {
        <Marker curve={delay.usual} age={@typical} span={@span}/>
      }
      if delay.is_trusted() {
        <Marker curve={delay.usual} age={@settled} span={@span}/>
      }
    </div>
    <div class="ticks" aria-hidden="true">
      for quarter in 0..4 {
        <span style.left="{25 * quarter}%">{days(@span * quarter / 4)}</span>
      }
    </div>
    <ul class="legend">
      <li>
        <i class="swatch logged"></i>
        "Calls in, learned from {locale.number(delay.learned_from)} whole codes"
      </li>
      <li><i class="swatch coming"></i>"Also plausible"</li>
    </ul>
  </section>
}

fn source_of(delay: Delay, product: Str) -> Text {
  calls = "{locale.number(delay.learned_from)} traced calls with a whole code"
  if delay.is_trusted() { return "This delay is {product}'s own, from {calls}." }
  borrowing = if delay.is_learned() {
    "This delay is borrowed from the whole log's {calls}."
  } else {
    "This delay is borrowed from the whole log, and is still mostly a guess. Learning it takes "
      + "{calls_to_learn} traced calls with a whole code, and there are {delay.learned_from}."
  }

  "{borrowing} {product} has {delay.own_waits.size}, and needs {calls_to_learn} for its own."
}

view Marker(curve: Curve, age: Int, span: Int) {
  <div
    class="marker"
    style.left="{100.0 * F64(age) / F64(span)}%"
    style.height="{100.0 * curve.share_by(age)}%"
  >
    <span>"{wording.percent(curve.share_by(age))} by day {age}"</span>
  </div>
}

fn days(count: Int) -> Text { count.with_noun("day", "days") }

fn points(curve: Curve, span: Int) -> List<(F64, F64)> {
  List.filled_by(
    span + 1,
    age => (100.0 * F64(age) / F64(span), 100.0 - 100.0 * curve.share_by(age)),
  )
}

fn joined(corners: [(F64, F64)]) -> Text {
  corners.map(((x, y)) => "{x.to_fixed(2)},{y.to_fixed(2)}").join(" ")
}
