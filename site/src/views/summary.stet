// One product's finding in words and figures.
import ../rules/delay { calls_to_learn }
import ../rules/millionths { whole }
import ../rules/report { Finding }
import ../rules/study { Study }
import ./summary_parts { Account, FigureList, Figures, Heading }
import ./wording

pub view Summary(finding: Finding, children: view()) {
  <Heading
    subject="{finding.subject.part} · {finding.subject.product}"
    verdict={finding.study.verdict()}
    headline={headline(finding.study)}
    accounts={accounts(finding)}
  />
  children()
  <FigureList figures={figures_of(finding)}/>
}

fn headline(study: Study) -> Text {
  worst = study.stretches.first() else return summary_parts.quiet_headline(study.verdict())
  summary_parts.title_of(worst, study.days)
}

fn accounts(finding: Finding) -> List<Account> {
  study = finding.study
  if study.stretches.is_empty() { return [Account { text: quiet_account(finding) }] }
  summary_parts.accounts_of(study.stretches, study.days, "the usual rate", stretch => {
    study.usual.rate() * F64(stretch.tally.base) / F64(whole)
  })
}

fn quiet_account(finding: Finding) -> Text {
  study = finding.study
  if study.days.is_empty() {
    "This product has no packing totals yet, so there are no days to trace its calls to."
  } else if not finding.delay.is_trusted() {
    "No day can be called clean until this product has its own delay. That takes traced calls with "
      + "a whole code, about any part, and {finding.subject.product} has "
      + "{finding.delay.own_waits.size} of {calls_to_learn}."
  } else if study.verdict() == :clean {
    "No run of days has more complaints per carton than chance would explain."
      + summary_parts.too_recent_note(study.days)
  } else {
    "Nothing stands out, but too few packing days have been heard from to call any of them clean."
  }
}

fn figures_of(finding: Finding) -> Figures {
  study = finding.study
  demand = study.demand()
  Figures {
    spares: finding.spares,
    is_rough: not finding.delay.is_trusted(),
    going_on: summary_parts.going_on_since(study.stretches, study.days),
    average: if demand.is_one_each() {
      none
    } else {
      "{wording.average(demand.average())} pieces a call, on average"
    },
    rate: match study.stretches.first() {
      some(worst) => :in_stretch(worst.tally.rate(), study.usual.rate())
      none => summary_parts.overall_rate(study.usual)
    },
    calls: study.tracing.traces.size,
    untraced: study.untraced_count(),
    spread: study.tracing.spread_count(),
    unsettled: summary_parts.unsettled_cartons(study.days),
  }
}
