// The case for one part across all its products, which draw on one bin.
import time { Date }
import ./line { Line }
import ./report { Finding }
import ./verdict { Verdict }

// A day on which any of the products was packed. `complaints` is in millionths.
pub data PoolDay { packed: Date, cartons: Int, complaints: Int, verdict: Verdict }

pub type Pool { pub readonly lines: List<Line>, pub readonly days: List<PoolDay> }

// `findings` are the products' own, for one part.
pub fn Pool.new(take findings: List<Finding>) -> Pool {
  dates = packing_days(findings)
  var lines = List<Line>()
  for finding in take findings { lines.push(Line(finding, dates)) }

  Pool { days: added_up(lines, dates), lines }
}

fn packing_days(findings: [Finding]) -> List<Date> {
  var seen = Set<Date>(), dates = List<Date>()
  for finding in findings {
    for day in finding.study.days {
      if seen.add(day.batch.packed) { dates.push(day.batch.packed) }
    }
  }

  dates.sorted()
}

// Each day's figures, and what its products' own findings say of it.
fn added_up(lines: [Line], dates: [Date]) -> List<PoolDay> {
  var days = dates.map(packed => PoolDay { packed, cartons: 0, complaints: 0, verdict: :clean })
  for line in lines {
    for at, own in line.own.study.days {
      edit day = days[line.places[at]]
      day.cartons += own.batch.cartons
      day.complaints += line.tallies[at].complaints
      day.verdict = together(day.verdict, own.verdict)
    }
  }

  days
}

// One product's fault may be its own line's, so it doesn't make the day likely bad for them all.
table together(one: Verdict, other: Verdict) -> Verdict {
  :bad or :suspect | _                => :suspect
  _                | :bad or :suspect => :suspect
  :unknown         | _                => :unknown
  _                | :unknown         => :unknown
  :too_recent      | _                => :too_recent
  _                | :too_recent      => :too_recent
  :clean           | :clean           => :clean
}

// The worst that's said of any day, or else the best that can be said.
pub fn Pool.verdict(self) -> Verdict {
  Verdict.all.first_where(it => @days.any(day => day.verdict == it)) else :unknown
}

pub fn Pool.call_count(self) -> Int { @lines.sum(line => line.tracing.traces.size) }

pub fn Pool.untraced_count(self) -> Int { @lines.sum(line => line.own.study.untraced_count()) }
