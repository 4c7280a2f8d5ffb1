// The words and the figures that one product's summary and that of "All products" both use.
import locale
import ../rules/forecast { Forecast }
import ../rules/millionths { whole }
import ../rules/packing_day { PackingDay }
import ../rules/scan { PerCarton, Tally }
import ../rules/stretch { Stretch, latest_going_on }
import ../rules/verdict { Verdict }
import ../viewing
import ./wording { cartons, complaints, decimal, per_thousand, pieces, run_dates, short_date }

// A paragraph under the headline.
pub data Account { title: Text? = none, text: Text }

pub view Heading(subject: Str, verdict: Verdict, headline: Str, accounts: [Account]) {
  <header id="finding" tabindex="-1" class="summary verdict-{verdict.name}">
    <p class="subject">
      {subject}
      if viewing.days_back > 0 {
        <span>", as it looked on {locale.date(viewing.shown_day)}. "</span>
        <button class="link" on.click={viewing.look_back(0)}>"Back to today"</button>
      }
    </p>
    <h2>{headline}</h2>
    for at, account in accounts key at {
      <p class="account">
        if account.title is some(title) { <strong>"{title}. "</strong> }
        {account.text}
      </p>
    }
  </header>
}

pub fn quiet_headline(verdict: Verdict) -> Text {
  if verdict == :clean { "No bad stretch so far" } else { "Too early to say" }
}

pub fn title_of<Per>(stretch: Stretch<Per>, days: [any PackingDay]) -> Text {
  kind = if stretch.is_named { "Likely bad stretch" } else { "Worth a look" }
  "{kind}: {run_dates(stretch.run, days)}"
}

// A paragraph for each stretch. The worst has no title, since that's the headline. `expected` gives
// the complaints that the `usual` rate, or rates, would.
pub fn accounts_of<Per>(
  stretches: [Stretch<Per>],
  days: [any PackingDay],
  usual: Str,
  expected: fn(Stretch<Per>) -> F64,
) -> List<Account> {
  var accounts = List<Account>()
  for at, stretch in stretches {
    packed = days[stretch.run.first..stretch.run.last + 1].sum(day => day.cartons())
    text = "The {cartons(packed)} packed then drew {complaints(stretch.tally.complaints)}, "
      + "where {usual} would give {decimal(expected(stretch))}.{doubts_about(stretch, days)}"
    accounts.push(Account { title: if at == 0 { none } else { title_of(stretch, days) }, text })
  }

  accounts
}

fn doubts_about<Per>(stretch: Stretch<Per>, days: [any PackingDay]) -> Text {
  var text = ""
  if not stretch.is_named { text += " That could still be chance." }
  if stretch.may_be_going_on {
    text += " It may still be going on, so check the line."
  } else if stretch.widest != stretch.run {
    text += " At its widest, it ran from {run_dates(stretch.widest, days)}."
  }

  text
}

// A sentence to add to an account, if any day is too recent. Among several products, a slow one's
// days may be followed by clean ones on which only a quick one was packed.
pub fn too_recent_note(days: [any PackingDay]) -> Text {
  first = days.find_where(day => day.verdict() == :too_recent) else return ""
  which = if days[first..].any(day => day.verdict() == :clean) { "Some cartons" } else { "Cartons" }
  " {which} packed since {short_date(days[first].packed())} are too recent to clear."
}

// Complaints per carton opened, in the worst stretch if there is one.
pub type Rate = in_stretch(worst: F64, usual: F64) | overall(F64) | unknown

// `going_on` ends the words "if it hasn't stopped". `average` says what a call asks for, unless
// that's one. `left_out` names any products that `spares` doesn't cover. `unsettled` has the
// cartons of each day that has yet to be judged.
pub data Figures {
  spares: Forecast?,
  is_rough: Bool,
  going_on: Text?,
  average: Text?,
  left_out: Text? = none,
  rate: Rate,
  calls: Int,
  untraced: Int,
  spread: Int,
  unsettled: List<Int>,
}

pub fn going_on_since<Per>(stretches: [Stretch<Per>], days: [any PackingDay]) -> Text? {
  stretch = try latest_going_on(stretches)
  "since {short_date(days[stretch.run.first].packed())}"
}

pub fn overall_rate(tally: Tally<PerCarton>) -> Rate {
  if tally.base < 10 * whole { :unknown } else { :overall(tally.rate()) }
}

pub fn unsettled_cartons(days: [any PackingDay]) -> List<Int> {
  days.filter_map(day => if day.verdict() is :too_recent | :unknown { day.cartons() } else { none })
}

pub view FigureList(figures: Figures) {
  <dl class="figures">
    <div class="spares">
      <dt>"Spares still to be requested"</dt>
      if figures.spares is some(spares) {
        <dd>{pieces(spares.likely)}</dd>
        <dd>
          if figures.is_rough { "A rough guess: " } else { "Probably " }
          "{locale.number(spares.low)} to {pieces(spares.high)}"
        </dd>
        if spares.if_not_stopped is some(figure) and figures.going_on is some(going_on) {
          <dd class="warning">"{pieces(figure)} if it hasn't stopped {going_on}"</dd>
        }
      } else {
        <dd>"–"</dd>
      }
      if figures.average is some(average) { <dd>{average}</dd> }
      if figures.left_out is some(names) {
        <dd class="warning">"Leaves out {names}, with no forecast yet"</dd>
      }
    </div>
    <div class="rate">
      <dt>"Complaints per 1,000 opened"</dt>
      match figures.rate {
        :in_stretch(worst, usual) => {
          <dd>{per_thousand(worst)}</dd>
          <dd>"Usually {per_thousand(usual)}"</dd>
        }
        :overall(rate) => {
          <dd>{per_thousand(rate)}</dd>
          <dd>"Over all packing days"</dd>
        }
        :unknown => {
          <dd>"–"</dd>
          <dd>"Too few have been opened"</dd>
        }
      }
    </div>
    <div class="calls">
      <dt>"Calls logged"</dt>
      <dd>{locale.number(figures.calls)}</dd>
      if figures.untraced > 0 {
        <dd class="warning">"{figures.untraced} with no matching day"</dd>
      } else {
        <dd>"{figures.spread} spread over several days"</dd>
      }
    </div>
    <div class="unsettled">
      <dt>"Cartons not yet judged"</dt>
      <dd>{locale.number(figures.unsettled.sum())}</dd>
      <dd>"From {figures.unsettled.size.with_noun("packing day", "packing days")}"</dd>
    </div>
  </dl>
}
