// Which packing days can be in a stretch.
//
// If nearly all of a day's calls would have come before the log began, those that it has are
// stragglers, and no curve can say how many of them to expect. Such a day's calls are still traced
// and counted, but it's out of the search's scope.
import time { days_between }
import ./delay { Curve, Period }
import ./log { Batch }
import ./scan { Run, Tally }

const most_missed = 0.95

// The packing days from this position on.
pub data Scope { first: Size }

pub fn Scope.of(batches: [Batch], curve: Curve, period: Period) -> Scope {
  claim every at, batch in batches {
    if curve.share_by(days_between(batch.packed, period.first) - 1) > 0.95 { at < result.first }
  }

  last_out = batches.find_last_where(batch => {
    curve.share_by(days_between(batch.packed, period.first) - 1) > most_missed
  })

  Scope { first: last_out.map(at => at + 1) else 0 }
}

// Those of a run's days that are in scope.
pub fn Scope.part_of(self, run: Run) -> Run? {
  first = max(run.first, @first)
  if first <= run.last { Run { first, last: run.last } } else { none }
}

// These are the searches in scan.stet, kept to the days in scope. They take all of the days, and
// give positions among all of them.
pub fn Scope.find_runs<Per>(self, days: [Tally<Per>], trusts_quiet_days: Bool = true) -> List<Run> {
  claim scan.are_apart(result) and result.all(run => run.first >= @first)

  @among_all_days(scan.find_runs(days[@first..], trusts_quiet_days))
}

pub fn Scope.best_runs<Per>(self, days: [Tally<Per>], usual: F64) -> List<Run> {
  claim scan.are_apart(result) and result.all(run => run.first >= @first)

  @among_all_days(scan.best_runs(days[@first..], usual))
}

pub fn Scope.widest<Per>(self, days: [Tally<Per>], run: Run, runs: [Run], usual: F64) -> Run {
  claim min(@first, run.first) <= result.first <= run.first and run.last <= result.last < days.size

  wide = scan.widest(days, run, runs, usual)
  Run { ..wide, first: max(wide.first, min(@first, run.first)) }
}

fn Scope.among_all_days(self, runs: [Run]) -> List<Run> {
  runs.map(run => Run { first: run.first + @first, last: run.last + @first })
}
