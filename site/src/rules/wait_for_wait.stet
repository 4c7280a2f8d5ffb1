// The check wait for wait, which confirms runs without resting on the learned delay.
//
// No curve fits exactly, and on a busy line its error can make the days that have been heard from
// look far worse than those that haven't. So here the calls that came after each wait are compared
// only among the days that could have had a call after just that wait.
import time { days_between }
import ./delay { Period }
import ./millionths { Millionths }
import ./scan { PerExpected, Run, Tally }
import ./trace { Tracing }

// Each wait has as many days to compare as the log is old, and this many are enough.
const days_to_compare = 28

// One product's calls. `places` says where each of its days is among those that the runs are in.
pub data Side { tracing: read Tracing, places: [Size] }

// Among some packing days, the complaints that came after just one wait, and the cartons that
// reached that age while the log was kept.
data AtWait { complaints: Millionths = 0, cartons: Int = 0 }

fn AtWait.add(edit self, other: AtWait) {
  @complaints += other.complaints
  @cartons += other.cartons
}

// Those of some runs among `days` that still stand out, wait for wait and product by product.
pub fn confirmed<Per>(runs: [Run], days: [Tally<Per>], sides: [Side], period: Period) -> List<Run> {
  claim result.all(run => runs.has(run))
  claim if scan.are_apart(runs) { scan.are_apart(result) }

  if runs.is_empty() or sides.any(side => has_too_few_days(side.tracing, period)) { return runs }
  var mildest_first: List<Run> = runs, dropped = List<Run>()
  mildest_first.sort_with((a, b) => scan.inside(days, b).is_worse_than(scan.inside(days, a)))
  var groups = List.filled(runs.size + 1, List<AtWait>())
  for side in sides {
    for at, waits in by_wait(mildest_first, side, period) { groups[at] += waits }
  }

  var ordinary = groups.remove(runs.size)

  // A dropped run's days are ordinary, and may be all that a worse run can be compared with.
  for at, run in mildest_first {
    if evidence(groups[at], ordinary) >= scan.bar_to_confirm(days.size) { continue }
    dropped.push(run)
    for wait, edit sum in ordinary { sum.add(groups[at][wait]) }
  }

  runs.filter(run => not dropped.has(run))
}

// A log that began long after the packing did has, at first, only a few days to compare at each
// wait, and one fault could cover them all. So the check waits, and the curve has to do. It began
// that late if most calls came sooner than it could have heard of the first day.
fn has_too_few_days(tracing: Tracing, period: Period) -> Bool {
  if days_between(period.first, period.last) >= days_to_compare { return false }
  first_day = tracing.batches.first()?.packed else return false
  waits = tracing.traces.filter_map(traced => {
    days_between(tracing.batches[(try traced.likeliest()).batch].packed, traced.call.received)
  })

  waits.count(wait => wait < days_between(first_day, period.first)) * 2 > waits.size
}

// If nothing is wrong, each wait's complaints fall in a run and outside it as its cartons do.
fn evidence(in_run: [AtWait], ordinary: [AtWait]) -> F64 {
  var inside = scan.total<PerExpected>([]), outside = scan.total<PerExpected>([])
  for wait, own in in_run {
    other = ordinary[wait]
    complaints = own.complaints + other.complaints
    if complaints == 0 or own.cartons == 0 or other.cartons == 0 { continue }
    share = F64(own.cartons) / F64(own.cartons + other.cartons)
    expected = (share * F64(complaints)).round().to_int_clamped(0, complaints)
    inside.add(Tally { complaints: own.complaints, base: expected })
    outside.add(Tally { complaints: other.complaints, base: complaints - expected })
  }

  inside.evidence_against(outside)
}

// For each run, and then for the days in none, the counts at each wait.
fn by_wait(runs: [Run], side: Side, period: Period) -> List<List<AtWait>> {
  tracing = side.tracing
  ages = tracing.batches.map(batch => days_between(batch.packed, period.last))
  group_of = side.places.map(place => runs.find_where(run => run.has(place)) else runs.size)
  var groups = List.filled(runs.size + 1, List.filled((ages.max() else 0) + 2, AtWait {}))
  for traced in tracing.traces {
    days_ago = days_between(traced.call.received, period.last)
    for at, lead in traced.leads {
      groups[group_of[lead.batch]][ages[lead.batch] - days_ago].complaints += traced.shares[at]
    }
  }

  // A day's cartons are added at its first wait and taken off after its last, and then summed up.
  for day, batch in tracing.batches {
    edit waits = groups[group_of[day]]
    waits[max(days_between(batch.packed, period.first), 0)].cartons += batch.cartons
    waits[ages[day] + 1].cartons -= batch.cartons
  }

  for edit waits in groups {
    for wait in 1..waits.size { waits[wait].cartons += waits[wait - 1].cartons }
  }

  groups
}
