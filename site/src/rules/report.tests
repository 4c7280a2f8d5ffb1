import ./finding_helpers { bad_days, hinges_of }
import ./helpers {
  batch, call, calls_about, code, date, dates, day, days_after, ordinary_calls, steady_batches,
}
import ./study { Day }
import ./whereabouts { Place }
import ./verdict { Verdict }
import ./worked_logs {
  all_days, april_15_to_21, beds, beds_and_desks, beds_and_quick_sofas, beds_and_sofas,
  blank_call_on, calls_after, daily, days_ending, even_line, fault, joined, july_24, long_packed,
  may_2, mild_fault, shelf_waits, shelves_bad_in_april, shelves_bad_on, shelves_logged_late,
  shelves_still_bad, shipped_waits, since, sound_line, still_to_come, worsening_shelves,
}

fn busy_log() -> Log {
  dowels = calls_about(40, 25, part: "Dowel")
  beds = [call(30, "260101", product: "Bed"), call(31, "260102", product: "Bed")]
  Log(ordinary_calls() + dowels + beds, steady_batches() + [batch(0, 50, product: "Bed")])
}

fn Report.untraced_count(self) -> Int { @findings.sum(finding => finding.study.untraced_count()) }

test "each part of each product is judged by itself, and the worst comes first" {
  report = Report(busy_log(), day(99))
  summaries = report.findings.map(it => {
    "{it.subject.product} {it.subject.part} {it.study.tracing.traces.size} {it.study.verdict().name}"
  })

  expect summaries == ["Desk Dowel 25 bad", "Desk Hinge 16 clean", "Bed Hinge 2 unknown"]
  expect report.untraced_count() == 1
}

test "a report on an earlier day knows nothing of what came later" {
  report = Report(busy_log(), day(59))
  expect report.finding_for(Subject { product: "Desk", part: "Dowel" }) is none
  expect report.findings.all(it => it.study.days.all(judged => judged.batch.packed <= day(59)))
}

test "a part that has no calls yet is judged on its product's days, as they stood then" {
  report = Report(busy_log(), day(80))
  knobs = report.case_for(Subject { product: "Desk", part: "Knob" })
  expect knobs.study.days.map(it => it.batch) == steady_batches()[..=80]
  expect knobs.study.days.all(it => it.complaints == 0) and knobs.spares is not none
  expect report.case_for(Subject { product: "Sofa", part: "Knob" }).spares is none
  expect report.case_for(Subject { product: "Desk", part: "Dowel" }).study.verdict() == :bad
}

test "an empty log has no findings" { expect Report(Log([], []), day(0)).findings.is_empty() }

type Small = Int where 0 <= it <= 40

test "any log gives a report in which each call counts once" (
  packing: List<(Small, log.Cartons)>,
  heard: List<(Small, Small, Bool)>,
  today: u16,
) {
  calls = heard.map(((packed, wait, is_smudged)) => {
    if is_smudged { call(packed + wait, "2601??") } else { calls_about(packed, 1, wait: wait)[0] }
  })

  report =
    Report(Log(calls, packing.map(((packed, cartons)) => batch(packed, cartons))), day(today))
  complaints = report.findings.sum(it => it.study.days.sum(judged => judged.complaints))
  expect complaints + report.untraced_count() * 1_000_000
    == calls.count(it => it.received <= day(today)) * 1_000_000
}

fn verdict_on(packed: Str, finding: Finding) -> Verdict? {
  finding.study.days.first_where(it => it.batch.packed == date(packed))?.verdict
}

fn last_clean_day(finding: Finding) -> Date {
  finding.study.days.last_where(it => it.verdict == :clean)?.batch.packed else panic("none is")
}

test "a slow seller isn't cleared, or given too few spares, because beds sell quickly" {
  desks = hinges_of("Desk", beds_and_desks())
  expect desks.delay.source == :own and desks.delay.learned_from == 28
  expect 80 <= desks.delay.usual.days_until(50) <= 100
  expect last_clean_day(desks) <= date("2026-04-10")
  expect verdict_on("2026-02-02", desks) == :clean

  expect beds_and_desks().calls.count(it => it.product == "Desk" and it.received > july_24) == 23
  spares = desks.spares else panic("the log is months old")
  expect 17 <= spares.likely <= 30 and spares.low <= 23 <= spares.high
}

test "a slow seller with only 12 calls borrows the delay, and has no clean day" {
  desks = hinges_of("Desk", beds_and_desks(days_apart: 10))
  expect desks.study.tracing.traces.size == 12
  expect desks.delay.source == :borrowed and desks.delay.learned_from == 1887 + 12
  expect desks.study.days.all(it => it.verdict == :unknown)
}

test "a product's days are first cleared by its 20th whole code" {
  expect hinges_of("Sofa", beds_and_quick_sofas(19)).study.days.all(it => it.verdict == :unknown)
  sofas = hinges_of("Sofa", beds_and_quick_sofas(20))
  expect last_clean_day(sofas) == date("2026-06-15")
  expect verdict_on("2026-06-16", sofas) == :too_recent
}

test "a slow product isn't cleared on the strength of its few quick calls" {
  sofas = hinges_of("Sofa", beds_and_sofas())
  expect sofas.study.days.size == 100 and sofas.delay.own_waits.size == 7
  expect sofas.study.days.count(it => it.verdict == :unknown) == 100
  expect sofas.spares.map(it => (it.likely, it.low, it.high)) == (1, 0, 3)

  quick = hinges_of("Bed", beds_and_sofas())
  expect last_clean_day(quick) == date("2026-07-07")
  expect verdict_on("2026-07-08", quick) == :too_recent
  expect quick.spares.map(it => (it.likely, it.low, it.high)) == (133, 118, 149)
}

test "a quick seller is judged as if the slow one weren't in the log" {
  (beside_desks, alone) = (hinges_of("Bed", beds_and_desks()), hinges_of("Bed", beds()))
  expect beside_desks.delay.source == :own and beside_desks.delay.learned_from == 1887
  expect verdict_on("2026-07-01", beside_desks) == :clean
  expect verdict_on("2026-07-11", beside_desks) == :too_recent
  expect beside_desks.spares == alone.spares
  expect beside_desks.study.days.map(it => it.verdict) == alone.study.days.map(it => it.verdict)
}

test "looking back, a product borrows the delay until the day of its 20th whole code" {
  log = beds_and_desks()
  twentieth = log.calls.filter(it => it.product == "Desk")[19].received
  expect hinges_of("Desk", log, today: twentieth).delay.source == :own
  eve = twentieth.plus_days(-1) else panic("that's a date")
  expect hinges_of("Desk", log, today: eve).delay.source == :borrowed

  // By February no desk has been called about, so there's nothing to say that they're slow.
  in_february = Report(log, date("2026-02-28")).delay_for("Desk")
  expect in_february.source == :borrowed and in_february.own_waits.is_empty()
}

// Shelves take 26 days, and draw one call for 200 cartons. At that rate, lamps will need 8 spares.
test "a new product's first call isn't taken for hundreds of spares" {
  lamps = Log(calls_after([6], date("2026-07-17"), "Lamp"), daily("Lamp", 200, since("2026-07-17")))
  spares = hinges_of("Lamp", joined([sound_line("Shelf"), lamps])).spares
  expect (spares?.likely else 0) <= 30
}

test "the range holds the spares that a fault which hasn't stopped will need" {
  log = shelves_still_bad()
  expect log.as_of(july_24).calls.size == 205 and log.calls.size == 205 + 230

  spares = hinges_of("Shelf", log).spares else panic("the log is months old")
  expect spares.likely == 133 and spares.low == 60
  expect spares.high >= 230
  expect spares.if_not_stopped is some(figure) and 200 <= figure <= 300 and figure <= spares.high
}

test "a fault that's long over leaves the range alone" {
  finding = hinges_of("Shelf", shelves_bad_in_april())
  expect bad_days(finding) == april_15_to_21

  spares = finding.spares else panic("the log is months old")
  expect (spares.likely, spares.low, spares.high) == (30, 23, 38) and spares.if_not_stopped is none
}

test "a fault that gets worse is forecast by how bad it got" {
  log = worsening_shelves()
  expect log.as_of(july_24).calls.size == 343 and still_to_come(log) == 178

  finding = hinges_of("Shelf", log)
  spares = finding.spares else panic("the log is months old")
  expect 150 <= spares.likely <= 205 and spares.low <= 178 <= spares.high
  expect dates("2026-05-01", "2026-07-08").all(it => bad_days(finding).has(it))
}

test "a fault that eases is forecast by how mild it got" {
  severe = fault("Shelf", dates("2026-04-30", "2026-05-09"), shelf_waits, 2)
  log = joined([
    sound_line("Shelf"),
    severe,
    mild_fault("Shelf", dates("2026-05-10", "2026-07-08"), 2),
  ])
  expect log.as_of(july_24).calls.size == 463 and still_to_come(log) == 58

  spares = hinges_of("Shelf", log).spares else panic("the log is months old")
  expect spares.low <= 58 <= spares.high
}

// For some tens of days, each draws so many more calls after each of the usual waits.
data Phase { tens_of_days: Tens, times: Times }
type Tens = Int where 1 <= it <= 3
type Times = Int where 1 <= it <= 8
type Phases = List<Phase> where 2 <= it.size <= 3

// An ordinary day draws a call after each wait. The phases are given latest first, from July 8.
test "however a fault worsens or eases, the forecast and its weeks are near what will come" (
  phases: Phases,
) {
  var logs: List<Log> = [shelves_bad_on(all_days)], last = date("2026-07-08")
  for phase in phases {
    days = days_ending(last, 10 * phase.tens_of_days)
    logs.push(fault("Shelf", days, shelf_waits, phase.times))
    last = days_after(last, -days.size)
  }

  log = joined(logs)
  (finding, period) = (hinges_of("Shelf", log), log.period(july_24))
  (study, to_come) = (finding.study, still_to_come(log))
  spares = finding.spares else panic("the log is months old")

  // Even with each phase found to the day, the curve's tail isn't quite that of these ten waits.
  expect (spares.likely - to_come).abs() * 100 <= 20 * to_come

  weeks =
    forecast.by_week(forecast.groups_of(study), study.demand(), finding.delay.usual, period, 2)
  fortnight = F64(log.calls.count(it => 0 < days_between(july_24, it.received) <= 14))
  expect (weeks[0] + weeks[1]).is_near(fortnight, 0.15 * fortnight)

  // A fault that goes on can't need fewer spares than one that has stopped.
  expect (spares.if_not_stopped else spares.likely) >= spares.likely
}

test "a sound line isn't blamed because its cartons spend weeks in transit" {
  log = even_line("Bed", shipped_waits)
  expect log.as_of(july_24).calls.size == 1467 and still_to_come(log) == 543

  finding = hinges_of("Bed", log)
  expect finding.study.stretches.is_empty() and last_clean_day(finding) <= date("2026-05-27")
  expect 460 <= (finding.spares?.likely else 0) <= 625
}

test "nor is one whose calls begin after six weeks, and trail off" {
  log = even_line("Bed", [42, 43, 45, 47, 50, 54, 59, 66, 77, 100])
  finding = hinges_of("Bed", log)
  expect still_to_come(log) == 583 and finding.study.stretches.is_empty()
  expect 495 <= (finding.spares?.likely else 0) <= 670
}

test "a bad week on a line with a long transit is named by itself" {
  log = joined([even_line("Bed", shipped_waits), fault("Bed", april_15_to_21, shipped_waits, 4)])
  finding = hinges_of("Bed", log)
  expect finding.study.stretches.size == 1
  expect bad_days(finding) == april_15_to_21
  expect 460 <= (finding.spares?.likely else 0) <= 625
}

type Transit = Int where 20 <= it <= 130

test "whatever the transit, a bad week is named by itself, and the forecast is near what will come" (
  transit: Transit,
  trails_off: Bool,
  times: Times,
  weeks_before: Few,
) {
  wave = if trails_off {
    [0, 1, 3, 5, 8, 12, 17, 24, 35, 58]
  } else {
    [0, 1, 2, 3, 4, 4, 5, 6, 8, 10]
  }

  (waits, first) = (wave.map(wait => transit + wait), 180 - transit - 7 * weeks_before)
  log = joined([even_line("Bed", waits), fault("Bed", all_days[first..first + 7], waits, times)])
  finding = hinges_of("Bed", log)
  expect finding.study.stretches.map(it => (it.run.first, it.run.last, it.is_named))
    == [(first, first + 6, true)]

  to_come = still_to_come(log)
  expect ((finding.spares?.likely else 0) - to_come).abs() * 100 <= 20 * to_come
}

fn kept_since(since: Date, log: Log) -> Log { Log(log.calls, log.batches, kept_since: since) }

test "once the log's start is given, a misdated call might as well have been deleted" {
  misdated = shelves_logged_late([blank_call_on(date("2025-07-20"))])
  finding = hinges_of("Shelf", kept_since(may_2, misdated))
  clean = finding.study.days.filter(it => it.verdict == :clean).map(it => it.batch.packed)
  expect finding.study.stretches.is_empty() and finding.study.tracing.traces.size == 83
  expect clean == dates("2026-04-06", "2026-05-26")
  expect finding.spares.map(it => (it.likely, it.low, it.high)) == (29, 21, 38)
  expect finding == hinges_of("Shelf", shelves_logged_late([]))
}

test "two cartons that are opened years later don't condemn the months between them" {
  stragglers = [("2026-02-24", "241201"), ("2026-05-05", "240515")].map(((received, stamp)) => {
    Call { ..blank_call_on(date(received)), code: code(stamp) }
  })

  finding = hinges_of("Shelf", long_packed("Shelf", stragglers))
  expect finding.study.stretches.is_empty()

  in_2024 = finding.study.days.filter(it => it.batch.packed.year == 2024)
  expect in_2024.all(it => it.verdict == :unknown)
  expect in_2024.filter(it => it.complaints > 0).map(it => (it.batch.packed, it.complaints))
    == [(date("2024-05-15"), 1_000_000), (date("2024-12-01"), 1_000_000)]
  expect 28 <= (finding.spares?.likely else 0) <= 32
}

test "a fault shortly before the log began is found" {
  log = long_packed(
    "Shelf",
    fault("Shelf", dates("2025-12-11", "2025-12-20"), shelf_waits, 2).calls,
  )
  expect bad_days(hinges_of("Shelf", log)) == dates("2025-12-11", "2025-12-20")
}

test "the week before a forecast is counted from the log's start, and not from its first call" {
  log = Log([call(29, "260101")], [batch(0, 100)])
  expect hinges_of("Desk", kept_since(day(23), log), today: day(30)).spares is not none
  expect hinges_of("Desk", kept_since(day(24), log), today: day(30)).spares is none
}

// The computer's clock may have been put back since the date was set.
test "a log that's kept since a day that hasn't come has no findings" {
  expect Report(kept_since(day(100), busy_log()), day(99)).findings.is_empty()
}

// 100 cartons a day, and a call about every third day, after each of the waits in turn. Every fifth
// call is about a dowel, and one more call has a smudged code.
fn seller(product: Str, count: Int, waits: [Int]) -> Log {
  var calls = List.filled_by(count, turn => {
    part = if turn % 5 == 0 { "Dowel" } else { "Hinge" }
    Call { ..calls_about(3 * turn, 1, wait: waits[turn % waits.size], part: part)[0], product }
  })

  calls.push(call(70, "260???", product: product))
  Log(calls, List.filled_by(200, packed => batch(packed, 100, product: product)))
}

// All that's said of desks: of parts that have calls, of one that has none, and of a call that's
// being typed. A call on the first day makes every log begin together.
fn said_of_desks(sellers: [Log]) -> (List<(List<Day>, Forecast?)>, List<Place>) {
  calls = [call(0, "", product: "Stool")] + sellers.flat_map(it => it.calls)
  log = Log(calls, sellers.flat_map(it => it.batches))
  report = Report(log, day(199))
  var findings = report.findings.filter(it => it.subject.product == "Desk")
  findings.push(report.case_for(Subject { product: "Desk", part: "Knob" }))
  typed = call(199, "260??1")
  (findings.map(it => (it.study.days, it.spares)), whereabouts.preview(typed, report))
}

// A curve with one hump can't fit these calls, and takes the slow ones for strays.
test "a product that's sold both online and in shops waits for the shops' customers" {
  whole_codes = each(19, 20, 30)
  desks = seller("Desk", whole_codes, [9, 10, 11, 9, 10, 90])
  log = Log(desks.calls + beds().calls, desks.batches + beds().batches)
  cleared =
    hinges_of("Desk", log, today: day(199)).study.days.last_where(it => it.verdict == :clean)
  expect cleared?.batch.packed == if whole_codes < 20 { none } else { some(day(199 - 90)) }
}

type Waits = List<Days> where 1 <= it.size <= 5
type Days = Int where 0 <= it <= 120
type Few = Int where 0 <= it <= 5

test "once a product has 20 whole codes, no other product's calls change what's said of it" (
  more_than_20: Few,
  for_desks: Waits,
  for_beds: Waits,
) {
  desks = seller("Desk", 20 + more_than_20, for_desks)
  expect said_of_desks([desks, seller("Bed", 60, for_beds)]) == said_of_desks([desks])
}
