// The case for one part across all its products, which draw on one bin.
import time { Date }
import ./line { Line, pooled_days }
import ./report { Finding }
import ./scan { Contrast, Run, Tally }
import ./study { Stretch, alarm_on }
import ./verdict { Verdict }

// A day on which any of the products was packed. `complaints` is in millionths.
pub data PoolDay { packed: Date, cartons: Int, complaints: Int, verdict: Verdict }

// The stretches are in the same order as a Study's. Their tallies are from `pooled_days`, so a rate
// is a multiple of what's usual.
pub type Pool {
  pub readonly lines: List<Line>,
  pub readonly days: List<PoolDay>,
  pub readonly stretches: List<Stretch>,
}

// `findings` are the products' own, for one part.
pub fn Pool.new(take findings: List<Finding>, today: Date) -> Pool {
  dates = packing_days(findings)
  var lines = List<Line>()
  for finding in take findings { lines.push(Line(finding, dates, today)) }

  found = search(edit lines, dates.size)
  runs = still_standing(edit lines, found, dates.size)
  pooled = pooled_days(lines, dates.size)
  var stretches = runs.map(run => weigh(run, runs, lines, pooled))
  stretches.sort_by(stretch => (not stretch.is_named, -stretch.run.first))

  var days = added_up(lines, dates)
  for at, edit day in days {
    match alarm_on(at, stretches) {
      :named => day.verdict = :bad
      :suspected => day.verdict = :suspect
      :quiet => {}
    }
  }

  Pool { lines, days, stretches }
}

// Each run that's found lowers the usual rates and draws the smudged codes, which may move its ends
// or reveal another.
fn search(edit lines: List<Line>, day_count: Size) -> List<Run> {
  // `find_runs` makes the better start, since it can see through a fault that takes up most of the
  // record. But it sets the usual rate afresh from all the other days, and so trusts the quiet
  // ones.
  trusts_quiet_days = lines.all(it => it.own.delay.is_trusted() or it.tracing.traced_count() == 0)
  var runs = List<Run>()
  for round in 0..5 {
    pooled = pooled_days(lines, day_count)
    starts_wide = round == 0 and trusts_quiet_days
    proposed = if starts_wide { scan.find_runs(pooled) } else { scan.best_runs(pooled, 1.0) }
    if proposed == runs { break }
    runs = proposed
    for edit line in lines { line.set_apart(runs) }
    for _ in 0..2 {
      latest = pooled_days(lines, day_count)
      for edit line in lines { line.lean(runs, latest) }
    }
  }

  runs
}

// Dropping a run makes its days usual, so the rest have to be looked at again.
fn still_standing(edit lines: List<Line>, runs: [Run], day_count: Size) -> List<Run> {
  var kept: List<Run> = runs
  while not kept.is_empty() {
    pooled = pooled_days(lines, day_count)
    standing = kept.filter(run => stands_out(run, lines, pooled))
    if standing.size == kept.size { break }
    kept = standing
    for edit line in lines { line.set_apart(kept) }
  }

  kept
}

// The search takes the usual rates as known. This allows for how few calls they may rest on.
fn stands_out(run: Run, lines: [Line], pooled: [Tally]) -> Bool {
  contrasts = lines.map(line => Contrast { inside: line.inside(run), usual: line.usual })
  tally = scan.inside(pooled, run)
  tally.complaints > tally.opened
    and contrasts.any(it => it.inside.is_worse_than(it.usual))
    and scan.shared_evidence(contrasts) >= scan.bar_to_suspect(pooled.size)
}

fn weigh(run: Run, runs: [Run], lines: [Line], pooled: [Tally]) -> Stretch {
  evidence = scan.shared_evidence(lines.map(line => line.impartial_contrast(run, runs, pooled)))
  Stretch {
    run,
    widest: scan.widest(pooled, run, runs, 1.0),
    tally: scan.inside(pooled, run),
    is_named: evidence >= scan.bar_to_name(pooled.size),
  }
}

fn packing_days(findings: [Finding]) -> List<Date> {
  var seen = Set<Date>(), dates = List<Date>()
  for finding in findings {
    for day in finding.study.days {
      if seen.add(day.batch.packed) { dates.push(day.batch.packed) }
    }
  }

  dates.sorted()
}

// Each day's figures, and what its products' own findings say of it.
fn added_up(lines: [Line], dates: [Date]) -> List<PoolDay> {
  var days = dates.map(packed => PoolDay { packed, cartons: 0, complaints: 0, verdict: :clean })
  for line in lines {
    for at, own in line.own.study.days {
      edit day = days[line.places[at]]
      day.cartons += own.batch.cartons
      day.complaints += line.tallies[at].complaints
      day.verdict = together(day.verdict, own.verdict)
    }
  }

  days
}

// One product's fault may be its own line's, so it doesn't make the day likely bad for them all.
table together(one: Verdict, other: Verdict) -> Verdict {
  :bad or :suspect | _                => :suspect
  _                | :bad or :suspect => :suspect
  :unknown         | _                => :unknown
  _                | :unknown         => :unknown
  :too_recent      | _                => :too_recent
  _                | :too_recent      => :too_recent
  :clean           | :clean           => :clean
}

// The worst that's said of any day, or else the best that can be said.
pub fn Pool.verdict(self) -> Verdict {
  Verdict.all.first_where(it => @days.any(day => day.verdict == it)) else :unknown
}

pub fn Pool.runs(self) -> List<Run> { @stretches.map(stretch => stretch.run) }

pub fn Pool.dates_of(self, run: Run) -> (Date, Date) {
  (@days[run.first].packed, @days[run.last].packed)
}

// The calls can't show that a stretch has stopped if it could reach the last packing day.
pub fn Pool.may_be_going_on(self, stretch: Stretch) -> Bool {
  stretch.widest.last == @days.size - 1
}

pub fn Pool.latest_going_on(self) -> Stretch? {
  claim (result is none) == not @stretches.any(stretch => @may_be_going_on(stretch))

  @stretches.filter(stretch => @may_be_going_on(stretch)).max_by(stretch => stretch.run.first)
}

pub fn Pool.borrows_a_delay(self) -> Bool { @lines.any(line => not line.own.delay.is_trusted()) }

pub fn Pool.call_count(self) -> Int { @lines.sum(line => line.tracing.traces.size) }

pub fn Pool.untraced_count(self) -> Int { @lines.sum(line => line.own.study.untraced_count()) }
