// The first tab: the parts down the side, and the case for the one that's chosen.
import ../charts/timeline { Calendars, Plot }
import ../logbook
import ../rules/report { Finding, Report, Subject }
import ../screens
import ../viewing
import ./lanes { VerdictStrip }
import ./log_start { LogStart }
import ./look_back { LookBack }
import ./outlook { Outlook }
import ./summary { Summary }
import ./timeline_chart { TimelineChart }

pub view Findings() {
  <LogStart/>
  if viewing.subject is some(subject) {
    <div class="findings">
      <aside><LookBack/><PartList report={viewing.shown_report}/></aside>
      <Case key={subject} subject={subject} report={viewing.shown_report}/>
    </div>
  } else {
    <Welcome/>
  }
}

view PartList(report: Report) {
  <nav aria-label="Parts">
    <h2>"Parts, worst first"</h2>
    <ul>
      for finding in report.findings key finding.subject {
        <PartButton finding={finding}/>
      }
    </ul>
  </nav>
}

view Welcome() {
  <section class="panel welcome">
    <h2>
      if logbook.log.calls.is_empty() { "No calls yet" } else { "No calls count yet" }
    </h2>
    <p>
      "Enter how many cartons were packed each day, and log each call for a missing part. The page "
      "traces the calls back to their packing days, and tells you when a run of days stands out."
    </p>
    <div class="row">
      <button class="primary" on.click={screens.show(:packing)}>"Add packing totals"</button>
      <button on.click={screens.show(:calls)}>"Log a call"</button>
    </div>
  </section>
}

view Case(subject: Subject, report: Report) {
  live finding = report.case_for(subject)
  live latest = logbook.latest_report.finding_for(subject)?.study else @finding.study

  <article>
    <Summary finding={@finding}/>
    <TimelineChart
      plot={Plot.of(@finding.study, @finding.delay.usual, report.period.last)}
      calendars={Calendars.of(@latest, logbook.today)}
      last_day={report.period.last}
    />
    <Outlook finding={@finding} report={report}/>
  </article>
}

view PartButton(finding: Finding) {
  live calendar = Calendars.of(finding.study, logbook.today).all
  live verdict = finding.study.verdict()

  <li>
    <button
      class="plain part verdict-{@verdict.name}"
      aria-label="{finding.subject.part}, {finding.subject.product}"
      aria-pressed={viewing.subject == finding.subject}
      on.click={viewing.choose(finding.subject)}
    >
      <strong>{finding.subject.part}</strong>
      <span class="to-come">
        if finding.spares is some(spares) { "{spares.likely} to come" }
      </span>
      <small>{finding.subject.product}</small>
      <small class="standing">
        if @verdict == :clean { "Nothing so far" } else { {@verdict.label} }
      </small>
      <VerdictStrip spans={timeline.spans(finding.study)} calendar={@calendar}/>
    </button>
  </li>
}
