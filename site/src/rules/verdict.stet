// What the page is willing to say about one packing day.
import ./delay { Delay, days_until_called }

// However quick the customers seem, no carton is taken to have been opened sooner than this.
pub const least_settling_days = 14

pub const settled_percent = 90

// "No worse than usual" means nothing until there are this many days to say what's usual.
pub const least_days_to_compare = 10

// The log has to have been open for this share of a day's calls.
pub const least_heard = 0.5

pub table Verdict | label: Str {
  bad             | "Likely bad"
  suspect         | "Worth a look"
  clean           | "Clean"
  too_recent      | "Too recent to tell"
  unknown         | "Too little to go on"
}

// How old a batch has to be before silence about it means anything. This goes by the slowest curve
// that's plausible, so it's longer while the delay is uncertain. A curve may be far too quick if
// the calls come in two waves, so the product's own calls have to agree.
pub fn settling_days(delay: Delay) -> Int {
  // No batch is kept waiting without one of these reasons.
  claim every age in 0..result {
    age < 14
      or delay.slow.share_by(age) * 100.0 < 90.0
      or delay.own_waits.count(wait => wait.days() <= age) * 10 < delay.own_waits.size * 9
  }

  by_curve = max(delay.slow.days_until(settled_percent), least_settling_days)
  max(by_curve, days_until_called(delay.own_waits, settled_percent))
}

// What the search made of a day.
pub type Alarm = named | suspected | quiet

// `heard` is the share of the day's calls that the log could have had by now.
pub data Facts { alarm: Alarm, age: Int, heard: F64 }

// What holds for all the days that are compared. `settling_days` is none until the product has its
// own delay.
pub data Standard { settling_days: Int?, days_compared: Int }

pub fn judge(day: Facts, standard: Standard) -> Verdict {
  claim (result == :bad) == (day.alarm == :named)
  claim (result == :clean)
    == (day.alarm == :quiet
      and standard.settling_days is some(days)
      and day.age >= days
      and day.heard >= least_heard
      and standard.days_compared >= least_days_to_compare)

  if day.alarm == :named { return :bad }
  if day.alarm == :suspected { return :suspect }
  settles_at = standard.settling_days else return :unknown
  if day.age < settles_at { return :too_recent }
  has_enough = day.heard >= least_heard and standard.days_compared >= least_days_to_compare
  if has_enough { :clean } else { :unknown }
}
