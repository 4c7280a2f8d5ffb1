// The first tab: the parts down the side, and the case for the one that's chosen.
import ../charts/timeline
import ../logbook
import ../rules/report { Finding, Report }
import ../viewing
import ./lanes { VerdictLane }
import ./outlook { Outlook }
import ./summary { Summary }
import ./timeline_chart { TimelineChart }

pub view Findings() {
  live report = viewing.shown_report

  <div class="findings">
    <nav aria-label="Parts">
      <h2>"Parts, worst first"</h2>
      <ul>
        for finding in @report.findings key finding.subject {
          <PartButton finding={finding} report={@report}/>
        }
      </ul>
    </nav>
    if viewing.subject is some(subject) and @report.finding_for(subject) is some(finding) {
      <article>
        <Summary finding={finding} report={@report}/>
        <TimelineChart
          key={subject}
          study={finding.study}
          report={@report}
          latest={finding.study}
          today={logbook.today}
        />
        <Outlook finding={finding} report={@report}/>
      </article>
    }
  </div>
}

view PartButton(finding: Finding, report: Report) {
  live calendar = timeline.whole_calendar(finding.study, logbook.today)
  live columns = timeline.columns(finding.study, report.delay.usual, report.period.last, @calendar)
  live verdict = finding.study.verdict()

  <li>
    <button
      class="plain part verdict-{@verdict.name}"
      aria-label="{finding.subject.part}, {finding.subject.product}"
      aria-pressed={viewing.subject == finding.subject}
      on.click={viewing.choose(finding.subject)}
    >
      <strong>{finding.subject.part}</strong>
      <span class="to-come">"{finding.spares.likely} to come"</span>
      <small>{finding.subject.product}</small>
      <small class="standing">
        if @verdict == :clean { "Nothing so far" } else { {@verdict.label} }
      </small>
      <VerdictLane columns={@columns} calendar={@calendar}/>
    </button>
  </li>
}
