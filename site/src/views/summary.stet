// A finding in words and figures.
import locale
import ../rules/delay { calls_to_learn }
import ../rules/report { Finding, Report }
import ../rules/study { Stretch, Study }
import ../rules/trace { whole }
import ../viewing
import ./wording { cartons, complaints, decimal, per_thousand, run_dates }

pub view Summary(finding: Finding, report: Report) {
  live study = finding.study

  <header class="summary verdict-{@study.verdict().name}">
    <p class="subject">
      "{finding.subject.part} · {finding.subject.product}"
      if viewing.days_back > 0 {
        <span>", as it looked on {locale.date(report.period.last)}. "</span>
        <button class="link" on.click={viewing.look_back(0)}>"Back to today"</button>
      }
    </p>
    <h2>{headline(@study)}</h2>
    if @study.stretches.first() is some(worst) {
      <p class="account">{account_of(worst, @study)}</p>
      for other in @study.stretches[1..] key other.run.first {
        <p class="account">
          <strong>"{title_of(other, @study)}. "</strong>{account_of(other, @study)}
        </p>
      }
    } else {
      <p class="account">{quiet_account(finding)}</p>
    }
  </header>
  <Figures finding={finding}/>
}

fn headline(study: Study) -> Text {
  if study.stretches.first() is some(worst) { return title_of(worst, study) }
  if study.verdict() == :clean { "No bad stretch so far" } else { "Too early to say" }
}

fn title_of(stretch: Stretch, study: Study) -> Text {
  kind = if stretch.is_named { "Likely bad stretch" } else { "Worth a look" }
  "{kind}: {run_dates(study, stretch.run)}"
}

fn account_of(stretch: Stretch, study: Study) -> Text {
  packed = study.days_in(stretch.run).sum(day => day.batch.cartons)
  expected = study.usual.rate() * F64(stretch.tally.opened) / F64(whole)
  var text = "The {cartons(packed)} packed then drew {complaints(stretch.tally.complaints)}, "
  text += "where the usual rate would give {decimal(expected)}."
  if not stretch.is_named { text += " That could still be chance." }
  if study.may_be_going_on(stretch) {
    text += " It may still be going on, so check the line."
  } else if stretch.widest != stretch.run {
    text += " At its widest, it ran from {run_dates(study, stretch.widest)}."
  }

  text
}

fn quiet_account(finding: Finding) -> Text {
  study = finding.study
  if study.days.is_empty() {
    "This product has no packing totals yet, so there are no days to trace its calls to."
  } else if not finding.delay.is_trusted() {
    "No day can be called clean until this product has its own delay. That takes traced calls with "
      + "a whole code, about any part, and {finding.subject.product} has "
      + "{finding.delay.own_waits.size} of {calls_to_learn}."
  } else if study.verdict() == :clean {
    var text = "No run of days has more complaints per carton than chance would explain."
    if study.days.first_where(day => day.verdict == :too_recent) is some(day) {
      text += " Cartons packed since {wording.short_date(day.batch.packed)} are too recent to clear."
    }

    text
  } else {
    "Nothing stands out, but too few packing days have been heard from to call any of them clean."
  }
}

view Figures(finding: Finding) {
  live study = finding.study
  live unsettled = @study.days.filter(day => day.verdict is :too_recent | :unknown)

  <dl class="figures">
    <div class="spares">
      <dt>"Spares still to be requested"</dt>
      if finding.spares is some(spares) {
        <dd>{locale.number(spares.likely)}</dd>
        <dd>
          if finding.delay.is_trusted() { "Probably " } else { "A rough guess: " }
          "{locale.number(spares.low)} to {locale.number(spares.high)}"
        </dd>
        if spares.if_not_stopped is some(figure) and @study.latest_going_on() is some(stretch) {
          began = @study.days[stretch.run.first].batch.packed
          <dd class="warning">
            "{locale.number(figure)} if it hasn't stopped since {wording.short_date(began)}"
          </dd>
        }
      } else {
        <dd>"–"</dd>
      }
    </div>
    <div class="rate">
      <dt>"Complaints per 1,000 opened"</dt>
      if @study.stretches.first() is some(worst) {
        <dd>{per_thousand(worst.tally.rate())}</dd>
        <dd>"Usually {per_thousand(@study.usual.rate())}"</dd>
      } else if @study.usual.opened < 10 * whole {
        <dd>"–"</dd>
        <dd>"Too few have been opened"</dd>
      } else {
        <dd>{per_thousand(@study.usual.rate())}</dd>
        <dd>"Over all packing days"</dd>
      }
    </div>
    <div class="calls">
      <dt>"Calls logged"</dt>
      <dd>{locale.number(@study.tracing.traces.size)}</dd>
      if @study.untraced_count() > 0 {
        <dd class="warning">"{@study.untraced_count()} with no matching day"</dd>
      } else {
        <dd>"{@study.tracing.traces.count(it => it.leads.size > 1)} spread over several days"</dd>
      }
    </div>
    <div class="unsettled">
      <dt>"Cartons not yet judged"</dt>
      <dd>{locale.number(@unsettled.sum(day => day.batch.cartons))}</dd>
      <dd>"From {@unsettled.size.with_noun("packing day", "packing days")}"</dd>
    </div>
  </dl>
}
