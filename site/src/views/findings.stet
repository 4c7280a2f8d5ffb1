// The first tab: the parts down the side, and the case for the one that's chosen.
import ../charts/timeline
import ../logbook
import ../rules/report { Finding, Report, Subject }
import ../viewing
import ./lanes { VerdictLane }
import ./look_back { LookBack }
import ./outlook { Outlook }
import ./summary { Summary }
import ./timeline_chart { TimelineChart }

pub view Findings() {
  live report = viewing.shown_report

  <div class="findings">
    <aside>
      <LookBack/>
      <nav aria-label="Parts">
        <h2>"Parts, worst first"</h2>
        <ul>
          for finding in @report.findings key finding.subject {
            <PartButton finding={finding} report={@report}/>
          }
        </ul>
      </nav>
    </aside>
    if viewing.subject is some(subject) {
      <Case key={subject} subject={subject} report={@report}/>
    }
  </div>
}

view Case(subject: Subject, report: Report) {
  live finding =
    report.finding_for(subject) else Finding.before_any_call(subject, logbook.log, report)
  live latest = logbook.latest_report.finding_for(subject)?.study else @finding.study

  <article>
    <Summary finding={@finding} report={report}/>
    <TimelineChart study={@finding.study} report={report} latest={@latest} today={logbook.today}/>
    <Outlook finding={@finding} report={report}/>
  </article>
}

view PartButton(finding: Finding, report: Report) {
  live calendar = timeline.whole_calendar(finding.study, logbook.today)
  live columns = timeline.columns(finding.study, report.delay.usual, report.period.last, @calendar)
  live verdict = finding.study.verdict()

  <li>
    <button
      class="plain part verdict-{@verdict.name}"
      aria-label="{finding.subject.part}, {finding.subject.product}"
      aria-pressed={viewing.subject == finding.subject}
      on.click={viewing.choose(finding.subject)}
    >
      <strong>{finding.subject.part}</strong>
      <span class="to-come">"{finding.spares.likely} to come"</span>
      <small>{finding.subject.product}</small>
      <small class="standing">
        if @verdict == :clean { "Nothing so far" } else { {@verdict.label} }
      </small>
      <VerdictLane columns={@columns} calendar={@calendar}/>
    </button>
  </li>
}
