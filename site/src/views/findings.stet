// The first tab: the parts down the side, and the case for the one that's chosen.
import ../rules/report { Finding, Report }
import ../viewing
import ./summary { Summary }

pub view Findings() {
  live report = viewing.shown_report

  <div class="findings">
    <nav aria-label="Parts">
      <h2>"Parts, worst first"</h2>
      <ul>
        for finding in @report.findings key finding.subject { <PartButton finding={finding}/> }
      </ul>
    </nav>
    if viewing.subject is some(subject) and @report.finding_for(subject) is some(finding) {
      <article><Summary finding={finding} report={@report}/></article>
    }
  </div>
}

view PartButton(finding: Finding) {
  live verdict = finding.study.verdict()

  <li>
    <button
      class="plain part verdict-{@verdict.name}"
      aria-label="{finding.subject.part}, {finding.subject.product}"
      aria-pressed={viewing.subject == finding.subject}
      on.click={viewing.choose(finding.subject)}
    >
      <strong>{finding.subject.part}</strong>
      <span class="to-come">"{finding.spares.likely} to come"</span>
      <small>{finding.subject.product}</small>
      <small class="standing">
        if @verdict == :clean { "Nothing so far" } else { {@verdict.label} }
      </small>
    </button>
  </li>
}
