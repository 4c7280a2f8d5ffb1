// Which finding is on show.
import ./logbook
import ./rules/report { Subject }

var chosen: Subject? = none

pub live shown_report = logbook.latest_report

// Until a part is chosen, it's the most urgent one.
pub live subject: Subject? = match @chosen {
  some(picked) if logbook.latest_report.finding_for(picked) is not none => picked
  else => logbook.latest_report.findings.first()?.subject
}

pub fn choose(picked: Subject) { @chosen = picked }
