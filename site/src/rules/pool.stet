// The case for one part across all its products, which draw on one bin.
import time { Date }
import ./delay { Period }
import ./line { Line, steady_line_is_never_worse }
import ./millionths { Millionths }
import ./packing_day { PackingDay }
import ./pool_search
import ./report { Finding }
import ./scan { PerCarton, PerExpected, Run, Tally }
import ./stretch { Stretch, alarm_on }
import ./study { Day }
import ./verdict { Verdict }

// A day on which any of the products was packed.
pub data PoolDay { packed: Date, cartons: Int, complaints: Millionths, verdict: Verdict }

pub PoolDay is PackingDay {
  fn packed(self) -> Date { @packed }
  fn cartons(self) -> Int { @cartons }
  fn verdict(self) -> Verdict { @verdict }
}

// The stretches are those that the products share, and the worst comes first.
pub type Pool {
  pub readonly lines: List<Line>,
  pub readonly days: List<PoolDay>,
  pub readonly stretches: List<Stretch<PerExpected>>,
}
  // Its days are those on which any of the products was packed, each once and in order.
  claim are_in_order(@days.map(day => day.packed))
  claim every line in @lines { line.is_placed_among(@days.map(day => day.packed)) }
  claim every day in @days { @lines.any(line => was_packed(line.own, day.packed)) }

  // Each traced call is exactly one complaint, and a day has just its products' shares for it.
  claim @days.sum(day => day.complaints)
    == 1_000_000 * @lines.sum(line => line.tracing.traced_count())
  claim every at, day in @days {
    day.complaints == @lines.sum(line => line.complaints_at(at, line.places.size))
  }

  claim every at, day in @days {
    if @stretches.any(it => it.is_named and it.run.first <= at <= it.run.last) {
      day.verdict == :bad
    } else if @stretches.any(it => it.widest.first <= at <= it.widest.last) {
      day.verdict == :suspect
    } else {
      day.verdict == by_own_findings(@lines, day.packed)
    }
  }

  // In every stretch, some product has more complaints per carton than on its own usual days.
  claim every stretch in @stretches { @lines.any(line => line.is_worse_in(stretch.run)) }
  claim every stretch in @stretches {
    stretch.may_be_going_on == (stretch.widest.last == @days.size - 1)
  }

spec fn are_in_order(dates: [Date]) -> Bool {
  every later in 0..dates.size {
    every earlier in 0..later { dates[earlier] < dates[later] }
  }
}

spec fn was_packed(finding: Finding, packed: Date) -> Bool {
  finding.study.days.any(day => day.batch.packed == packed)
}

spec fn by_own_findings(lines: [Line], packed: Date) -> Verdict {
  first_that_applies(
    any_says(lines, packed, :bad) or any_says(lines, packed, :suspect),
    any_says(lines, packed, :unknown),
    any_says(lines, packed, :too_recent),
  )
}

spec fn first_that_applies(is_suspect: Bool, is_unknown: Bool, is_too_recent: Bool) -> Verdict {
  if is_suspect { return :suspect }
  if is_unknown { return :unknown }
  if is_too_recent { :too_recent } else { :clean }
}

spec fn any_says(lines: [Line], packed: Date, verdict: Verdict) -> Bool {
  lines.any(line => says(line.own.study.days, packed, verdict))
}

spec fn says(days: [Day], packed: Date, verdict: Verdict) -> Bool {
  days.any(day => day.batch.packed == packed and day.verdict == verdict)
}

// A day is clean for all products only if it's clean for every one that was packed that day.
pub proof fn clean_days_are_clean_for_each(pool: Pool) {
  claim every day in pool.days {
    every line in pool.lines {
      every own in line.own.study.days {
        if day.verdict == :clean and own.batch.packed == day.packed { own.verdict == :clean }
      }
    }
  }
}

// No day is blamed for its mix. If each product keeps a steady rate of its own, however the rates
// differ and whenever each is packed, there's no shared stretch.
pub proof fn a_mix_is_not_blamed(pool: Pool, rates: [Tally<PerCarton>]) {
  require rates.size == pool.lines.size
  require every at, line in pool.lines {
    rates[at].base > 0 and line.tallies.all(day => scan.has_rate(day, rates[at]))
  }

  claim pool.stretches.is_empty()

  if pool.stretches.first() is some(stretch) {
    prove every at, line in pool.lines { not line.is_worse_in(stretch.run) } by {
      steady_line_is_never_worse(line, rates[at], stretch.run)
    }
  }
}

// `findings` are the products' own, for one part.
pub fn Pool.new(take findings: List<Finding>, period: Period) -> Pool {
  claim identical(result.lines.map(line => line.own), old findings)

  dates = packing_days(findings)
  var lines = List<Line>()
  for finding in take findings { lines.push(Line(finding, dates, period)) }

  stretches = pool_search.stretches(edit lines, dates.size, period)
  var days = added_up(lines, dates)
  for at, edit day in days {
    match alarm_on(at, stretches) {
      :named => day.verdict = :bad
      :suspected => day.verdict = :suspect
      :quiet => {}
    }
  }

  Pool { lines, days, stretches }
}

fn packing_days(findings: [Finding]) -> List<Date> {
  claim are_in_order(result)
  claim every packed in result { findings.any(finding => was_packed(finding, packed)) }

  var dates = List<Date>()
  for finding in findings {
    for day in finding.study.days {
      at = dates.partition_point(date => date < day.batch.packed)
      if dates.get(at) != day.batch.packed { dates.insert(at, day.batch.packed) }
    }
  }

  dates
}

// Each day's figures, and what its products' own findings say of it.
fn added_up(lines: [Line], dates: [Date]) -> List<PoolDay> {
  proved require are_in_order(dates) and lines.all(line => line.is_placed_among(dates))
  claim result.map(day => day.packed) == dates
  claim result.sum(day => day.complaints)
    == 1_000_000 * lines.sum(line => line.tracing.traced_count())
  claim every at, day in result {
    day.complaints == lines.sum(line => line.complaints_at(at, line.places.size))
      and day.verdict == by_own_findings(lines, day.packed)
  }

  var days = dates.map(packed => PoolDay { packed, cartons: 0, complaints: 0, verdict: :clean })
  for done, line in lines {
    invariant days.map(day => day.packed) == dates
    invariant days.sum(day => day.complaints)
      == 1_000_000 * lines[..done].sum(it => it.tracing.traced_count())
    invariant every at, day in days {
      day.complaints == lines[..done].sum(it => it.complaints_at(at, it.places.size))
        and day.verdict == by_own_findings(lines[..done], day.packed)
    }

    add(edit days, line)
  }

  days
}

fn add(edit days: List<PoolDay>, line: Line) {
  proved require are_in_order(days.map(day => day.packed))
  proved require days.all(day => day.verdict != :bad)
  proved require line.is_placed_among(days.map(day => day.packed))
  claim days.map(day => day.packed) == (old days).map(day => day.packed)
  claim days.sum(day => day.complaints)
    == (old days).sum(day => day.complaints) + 1_000_000 * line.tracing.traced_count()
  claim every place, day in days {
    is_added(day, (old days)[place], place, line, line.places.size)
  }

  for at, own in line.own.study.days {
    invariant every place, day in days { is_added(day, (old days)[place], place, line, at) }
    invariant days.sum(day => day.complaints)
      == (old days).sum(day => day.complaints) + line.tallies[..at].sum(day => day.complaints)

    edit day = days[line.places[at]]
    day.cartons += own.batch.cartons
    day.complaints += line.tallies[at].complaints
    day.verdict = together(day.verdict, own.verdict)
  }
}

// Whether a day has had the first `count` of a product's days added to it.
spec fn is_added(day: PoolDay, before: PoolDay, place: Int, line: Line, count: Int) -> Bool {
  own = line.own.study.days[..count]
  day.packed == before.packed
    and day.complaints == before.complaints + line.complaints_at(place, count)
    and day.verdict == first_that_applies(
      before.verdict == :suspect or says(own, day.packed, :bad) or says(own, day.packed, :suspect),
      before.verdict == :unknown or says(own, day.packed, :unknown),
      before.verdict == :too_recent or says(own, day.packed, :too_recent),
    )
}

// One product's fault may be its own line's, so it doesn't make the day likely bad for them all.
table together(one: Verdict, other: Verdict) -> Verdict {
  :bad or :suspect | _                => :suspect
  _                | :bad or :suspect => :suspect
  :unknown         | _                => :unknown
  _                | :unknown         => :unknown
  :too_recent      | _                => :too_recent
  _                | :too_recent      => :too_recent
  :clean           | :clean           => :clean
}

pub fn Pool.verdict(self) -> Verdict {
  // However many days are clean, they never hide a product's stretch.
  claim if @lines.any(line => not line.own.study.stretches.is_empty()) { result is :bad | :suspect }

  prove every line in @lines {
    if line.own.study.stretches.first() is some(stretch) {
      own = line.own.study.days[stretch.run.first]
      own.verdict is :bad | :suspect
        and @days[line.places[stretch.run.first]].verdict is :bad | :suspect
    }
  }

  packing_day.overall_verdict(@days)
}

pub fn Pool.runs(self) -> List<Run> { @stretches.map(stretch => stretch.run) }

pub fn Pool.borrows_a_delay(self) -> Bool { @lines.any(line => not line.own.delay.is_trusted()) }

pub fn Pool.call_count(self) -> Int { @lines.sum(line => line.tracing.traces.size) }

pub fn Pool.untraced_count(self) -> Int { @lines.sum(line => line.own.study.untraced_count()) }
