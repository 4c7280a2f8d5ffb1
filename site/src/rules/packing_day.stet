// What can be asked of a finding's days, whether they're one product's or those of "All products".
import time { Date }
import ./scan { Run }
import ./verdict { Verdict }

pub trait PackingDay {
  packed(self) -> Date uses nothing
  cartons(self) -> Int uses nothing
  verdict(self) -> Verdict uses nothing
}

pub fn dates_of(run: Run, days: [any PackingDay]) -> (Date, Date) {
  (days[run.first].packed(), days[run.last].packed())
}

// The worst that's said of any day, or else the best that can be said.
pub fn overall_verdict(days: [any PackingDay]) -> Verdict {
  Verdict.all.first_where(it => days.any(day => day.verdict() == it)) else :unknown
}
