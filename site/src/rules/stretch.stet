// A run of packing days that stands out, whether in one product's finding or in "All products".
import ./scan { Run, Tally }
import ./verdict { Alarm }

// Its true ends may be anywhere out to `widest`. It's named only if the evidence is strong, and is
// otherwise just suspected. The calls can't show that it has stopped if it could reach the last
// packing day, and then it `may_be_going_on`.
pub data Stretch<Per> {
  run: Run,
  widest: Run,
  tally: Tally<Per>,
  is_named: Bool,
  may_be_going_on: Bool,
}

// `evidence` is the log-likelihood that the run gains over the usual rate.
pub fn Stretch.of(run: Run, widest: Run, days: [Tally<Per>], evidence: F64) -> Stretch<Per> {
  Stretch {
    run,
    widest,
    tally: scan.inside(days, run),
    is_named: evidence >= scan.bar_to_name(days.size),
    may_be_going_on: widest.last == days.size - 1,
  }
}

// Named stretches come first, and among those the latest, since an old one has been dealt with.
pub fn worst_first<Per>(take stretches: List<Stretch<Per>>) -> List<Stretch<Per>> {
  stretches.sort_by(stretch => (not stretch.is_named, -stretch.run.first))
  stretches
}

pub fn latest_going_on<Per>(stretches: [Stretch<Per>]) -> Stretch<Per>? {
  claim (result is none) == not stretches.any(stretch => stretch.may_be_going_on)
  claim if result is some(latest) {
    latest.may_be_going_on and every other in stretches {
      if other.may_be_going_on { other.run.first <= latest.run.first }
    }
  }

  stretches.filter(stretch => stretch.may_be_going_on).max_by(stretch => stretch.run.first)
}

pub fn alarm_on<Per>(day: Int, stretches: [Stretch<Per>]) -> Alarm {
  claim (result == :named)
    == stretches.any(it => it.is_named and it.run.first <= day <= it.run.last)
  claim if result != :named {
    (result == :suspected) == stretches.any(it => it.widest.first <= day <= it.widest.last)
  }

  if stretches.any(stretch => stretch.is_named and stretch.run.has(day)) { return :named }
  if stretches.any(stretch => stretch.widest.has(day)) { :suspected } else { :quiet }
}
