// A finding in words and figures.
import locale
import ../rules/delay { calls_to_learn }
import ../rules/forecast { Forecast }
import ../rules/millionths { whole }
import ../rules/report { Finding }
import ../rules/scan { PerCarton, Tally }
import ../rules/stretch { Stretch, latest_going_on }
import ../rules/study { Study }
import ../rules/verdict { Verdict }
import ../viewing
import ./wording { cartons, complaints, decimal, per_thousand, pieces, run_dates }

// A paragraph under the headline.
pub data Account { title: Text? = none, text: Text }

pub view Summary(finding: Finding, children: view()) {
  <Heading
    subject="{finding.subject.part} · {finding.subject.product}"
    verdict={finding.study.verdict()}
    headline={headline(finding.study)}
    accounts={accounts(finding)}
  />
  children()
  <FigureList figures={figures_of(finding)}/>
}

pub view Heading(subject: Str, verdict: Verdict, headline: Str, accounts: [Account]) {
  <header id="finding" tabindex="-1" class="summary verdict-{verdict.name}">
    <p class="subject">
      {subject}
      if viewing.days_back > 0 {
        <span>", as it looked on {locale.date(viewing.shown_day)}. "</span>
        <button class="link" on.click={viewing.look_back(0)}>"Back to today"</button>
      }
    </p>
    <h2>{headline}</h2>
    for at, account in accounts key at {
      <p class="account">
        if account.title is some(title) { <strong>"{title}. "</strong> }
        {account.text}
      </p>
    }
  </header>
}

fn headline(study: Study) -> Text {
  worst = study.stretches.first() else return quiet_headline(study.verdict())
  title_of(worst, run_dates(worst.run, study.days))
}

pub fn quiet_headline(verdict: Verdict) -> Text {
  if verdict == :clean { "No bad stretch so far" } else { "Too early to say" }
}

pub fn title_of<Per>(stretch: Stretch<Per>, dates: Str) -> Text {
  "{if stretch.is_named { "Likely bad stretch" } else { "Worth a look" }}: {dates}"
}

// The worst stretch's title is the headline.
fn accounts(finding: Finding) -> List<Account> {
  study = finding.study
  if study.stretches.is_empty() { return [Account { text: quiet_account(finding) }] }
  var found = study.stretches.map(it => {
    Account { title: title_of(it, run_dates(it.run, study.days)), text: account_of(it, study) }
  })

  found[0].title = none
  found
}

fn account_of(stretch: Stretch<PerCarton>, study: Study) -> Text {
  packed = study.days_in(stretch.run).sum(day => day.batch.cartons)
  expected = study.usual.rate() * F64(stretch.tally.base) / F64(whole)
  "The {cartons(packed)} packed then drew {complaints(stretch.tally.complaints)}, "
    + "where the usual rate would give {decimal(expected)}."
    + doubts_about(stretch, stretch.may_be_going_on, run_dates(stretch.widest, study.days))
}

pub fn doubts_about<Per>(stretch: Stretch<Per>, may_be_going_on: Bool, widest_dates: Str) -> Text {
  var text = ""
  if not stretch.is_named { text += " That could still be chance." }
  if may_be_going_on {
    text += " It may still be going on, so check the line."
  } else if stretch.widest != stretch.run {
    text += " At its widest, it ran from {widest_dates}."
  }

  text
}

fn quiet_account(finding: Finding) -> Text {
  study = finding.study
  if study.days.is_empty() {
    "This product has no packing totals yet, so there are no days to trace its calls to."
  } else if not finding.delay.is_trusted() {
    "No day can be called clean until this product has its own delay. That takes traced calls with "
      + "a whole code, about any part, and {finding.subject.product} has "
      + "{finding.delay.own_waits.size} of {calls_to_learn}."
  } else if study.verdict() == :clean {
    var text = "No run of days has more complaints per carton than chance would explain."
    if study.days.first_where(day => day.verdict == :too_recent) is some(day) {
      text += " Cartons packed since {wording.short_date(day.batch.packed)} are too recent to clear."
    }

    text
  } else {
    "Nothing stands out, but too few packing days have been heard from to call any of them clean."
  }
}

// Complaints per carton opened, in the worst stretch if there is one.
pub type Rate = in_stretch(worst: F64, usual: F64) | overall(F64) | unknown

// `going_on` ends the words "if it hasn't stopped". `average` says what a call asks for, unless
// that's one. `left_out` names any products that `spares` doesn't cover. `unsettled` has the
// cartons of each day that has yet to be judged.
pub data Figures {
  spares: Forecast?,
  is_rough: Bool,
  going_on: Text?,
  average: Text?,
  left_out: Text? = none,
  rate: Rate,
  calls: Int,
  untraced: Int,
  spread: Int,
  unsettled: List<Int>,
}

fn figures_of(finding: Finding) -> Figures {
  study = finding.study
  demand = study.demand()
  began =
    latest_going_on(study.stretches).map(stretch => study.days[stretch.run.first].batch.packed)
  Figures {
    spares: finding.spares,
    is_rough: not finding.delay.is_trusted(),
    going_on: began.map(first => "since {wording.short_date(first)}"),
    average: if demand.is_one_each() {
      none
    } else {
      "{wording.average(demand.average())} pieces a call, on average"
    },
    rate: match study.stretches.first() {
      some(worst) => :in_stretch(worst.tally.rate(), study.usual.rate())
      none => overall_rate(study.usual)
    },
    calls: study.tracing.traces.size,
    untraced: study.untraced_count(),
    spread: study.tracing.traces.count(it => it.leads.size > 1),
    unsettled: study.days
      .filter(day => is_unsettled(day.verdict))
      .map(day => Int(day.batch.cartons)),
  }
}

pub fn overall_rate(tally: Tally<PerCarton>) -> Rate {
  if tally.base < 10 * whole { :unknown } else { :overall(tally.rate()) }
}

pub fn is_unsettled(verdict: Verdict) -> Bool { verdict is :too_recent | :unknown }

pub view FigureList(figures: Figures) {
  <dl class="figures">
    <div class="spares">
      <dt>"Spares still to be requested"</dt>
      if figures.spares is some(spares) {
        <dd>{pieces(spares.likely)}</dd>
        <dd>
          if figures.is_rough { "A rough guess: " } else { "Probably " }
          "{locale.number(spares.low)} to {pieces(spares.high)}"
        </dd>
        if spares.if_not_stopped is some(figure) and figures.going_on is some(going_on) {
          <dd class="warning">"{pieces(figure)} if it hasn't stopped {going_on}"</dd>
        }
      } else {
        <dd>"–"</dd>
      }
      if figures.average is some(average) { <dd>{average}</dd> }
      if figures.left_out is some(names) {
        <dd class="warning">"Leaves out {names}, with no forecast yet"</dd>
      }
    </div>
    <div class="rate">
      <dt>"Complaints per 1,000 opened"</dt>
      match figures.rate {
        :in_stretch(worst, usual) => {
          <dd>{per_thousand(worst)}</dd>
          <dd>"Usually {per_thousand(usual)}"</dd>
        }
        :overall(rate) => {
          <dd>{per_thousand(rate)}</dd>
          <dd>"Over all packing days"</dd>
        }
        :unknown => {
          <dd>"–"</dd>
          <dd>"Too few have been opened"</dd>
        }
      }
    </div>
    <div class="calls">
      <dt>"Calls logged"</dt>
      <dd>{locale.number(figures.calls)}</dd>
      if figures.untraced > 0 {
        <dd class="warning">"{figures.untraced} with no matching day"</dd>
      } else {
        <dd>"{figures.spread} spread over several days"</dd>
      }
    </div>
    <div class="unsettled">
      <dt>"Cartons not yet judged"</dt>
      <dd>{locale.number(figures.unsettled.sum())}</dd>
      <dd>"From {figures.unsettled.size.with_noun("packing day", "packing days")}"</dd>
    </div>
  </dl>
}
