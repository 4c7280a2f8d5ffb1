// These tests run many made-up factories, and count how often the page is right about them.
import ./forecast { Forecast }
import ./finding_helpers { hinge_pool }
import ./helpers { day, days_after }
import ./packing_day { dates_of }
import ./pool_forecast
import ./report { Report, Subject }
import ./verdict { Verdict }
import ./worked_logs { january_5, july_24, six_products }

const today = day(160)
const trials = 100

fn desks(spells: [Spell], busy: [Spell], seed: Int) -> Log {
  parts: List<Part> = [Part { name: "Hinge", missing_per_thousand: 3.0, spells }]
  run([Product { name: "Desk", cartons_a_day: 200, parts, spells: busy }], day(0), today, seed)
}

test "a sound factory is seldom accused, even when it has a rush" {
  rush = Spell { first: day(60), last: day(74), times: 5.0 }
  verdicts = List.filled_by(trials, seed => {
    Report(desks([], [rush], seed), today).findings[0].study.verdict()
  })

  expect verdicts.count(it => it == :bad) <= 1
  expect verdicts.count(it => it == :suspect) <= 5
}

test "a bad week is found to within three days, whether it's old or recent" {
  began = each(67, 130)
  fault = Spell { first: day(began), last: day(began + 4), times: 15.0 }
  var found = 0
  for seed in 0..trials {
    study = Report(desks([fault], [], seed), today).findings[0].study
    bad = study.days.filter(it => it.verdict == :bad).map(it => it.batch.packed)
    first = bad.first() else continue
    last = bad.last() else continue
    early = time.days_between(first, fault.first)
    late = time.days_between(fault.last, last)
    if early.abs() <= 3 and late.abs() <= 3 { found += 1 }
  }

  expect found >= 85
}

test "a fault that took up most of the record is found, wherever it lies" {
  (began, ended) = each((0, 110), (25, 160), (14, 120))
  fault = Spell { first: day(began), last: day(ended), times: 10.0 }
  parts: List<Part> = [Part { name: "Hinge", missing_per_thousand: 1.0, spells: [fault] }]
  verdicts = List.filled_by(trials, seed => {
    whole_log = run([Product { name: "Desk", cartons_a_day: 200, parts }], day(0), today, seed)
    Report(whole_log, today).findings[0].study.verdict()
  })

  expect verdicts.count(it => it == :bad) >= 80
}

test "the range for spares holds the true number about eight times in ten" {
  began = each(67, 130, 144)
  fault = Spell { first: day(began), last: day(began + 4), times: 20.0 }
  var held = 0, forecast_total = 0, true_total = 0
  for seed in 0..trials {
    whole_log = desks([fault], [], seed)
    still_to_come = whole_log.calls.count(call => call.received > today)
    spares = Report(whole_log, today).findings[0].spares else panic("the log is months old")
    if spares.low <= still_to_come <= spares.high { held += 1 }
    forecast_total += spares.likely
    true_total += still_to_come
  }

  expect 70 <= held <= 92
  expect (forecast_total - true_total).abs() * 5 <= true_total
}

test "if a fault hasn't stopped, the figure for that is about right" {
  fault = Spell { first: day(135), last: today, times: 10.0 }
  var shown = 0, reached = 0, figure_total = 0, true_total = 0
  for seed in 0..trials {
    whole_log = desks([fault], [], seed)
    still_to_come = whole_log.calls.count(call => call.received > today)
    spares = Report(whole_log, today).findings[0].spares else panic("the log is months old")
    figure = spares.if_not_stopped else continue
    shown += 1
    if still_to_come <= spares.high { reached += 1 }
    figure_total += figure
    true_total += still_to_come
  }

  expect shown >= 75 and reached >= 45
  expect (figure_total - true_total).abs() * 4 <= true_total
}

const online = Route { transit_days: 2.0, stops: 2, days_a_stop: 4.0 }
const through_shops = Route { transit_days: 30.0, stops: 6, days_a_stop: 10.0 }
const with_a_long_tail = Route { transit_days: 3.0, stops: 1, days_a_stop: 25.0 }

const ten_months_on = day(300)
const bad_week = Spell { first: day(207), last: day(211), times: 15.0 }

// Desks have one bad week for hinges, and none for dowels. Beds are sound, and sell online.
fn desks_beside_beds(routes: [Route], seed: Int) -> Log {
  hinge = Part { name: "Hinge", missing_per_thousand: 3.0 }
  parts: List<Part> = [Part { ..hinge, spells: [bad_week] }, Part { ..hinge, name: "Dowel" }]
  desk = Product { name: "Desk", cartons_a_day: 200, parts, routes }
  bed = Product { name: "Bed", cartons_a_day: 400, parts: [hinge], routes: [online] }
  run([desk, bed], day(0), ten_months_on, seed)
}

// `percent_in` is the true share of its calls that the youngest clean day of desks has had.
data Outcome { is_found: Bool, is_in_range: Bool, sound_parts: List<Verdict>, percent_in: Int }

fn outcomes(routes: [Route]) -> List<Outcome> {
  var rng = random.new(1)
  true_waits = List.filled_by(10_000, _ => wait_on(edit rng, routes))
  List.filled_by(trials, seed => {
    whole_log = desks_beside_beds(routes, seed)
    report = Report(whole_log, ten_months_on)
    hinges = report.case_for(Subject { product: "Desk", part: "Hinge" })
    dowels = report.case_for(Subject { product: "Desk", part: "Dowel" }).study
    beds = report.case_for(Subject { product: "Bed", part: "Hinge" }).study

    bad = hinges.study.days.filter(it => it.verdict == :bad).map(it => it.batch.packed)
    spares = hinges.spares else panic("the log is months old")
    still_to_come = whole_log.calls.count(call => {
      call.product == "Desk" and call.part == "Hinge" and call.received > ten_months_on
    })

    cleared = dowels.days.last_where(it => it.verdict == :clean) else panic("no day is clean")
    age = time.days_between(cleared.batch.packed, ten_months_on)
    Outcome {
      is_found: is_near(bad.first(), bad_week.first) and is_near(bad.last(), bad_week.last),
      is_in_range: spares.low <= still_to_come <= spares.high,
      sound_parts: [dowels.verdict(), beds.verdict()],
      percent_in: true_waits.count(wait => wait <= age) / 100,
    }
  })
}

fn is_near(found: Date?, truth: Date) -> Bool {
  found is some(date) and time.days_between(date, truth).abs() <= 3
}

test "beside a quick seller, a product is judged well however long its customers take" {
  set_time_limit(180s)
  results = outcomes([each(online, Route {}, with_a_long_tail, through_shops)])
  expect results.count(it => it.is_found) >= 90
  expect results.flat_map(it => it.sound_parts).count(it => it == :bad) <= 2
  expect 70 <= results.count(it => it.is_in_range) <= 92
  expect results.all(it => it.percent_in >= 85)
}

// The page's curve has one hump, so these figures are worse. README.md gives them as a limit.
test "if calls come in two waves, a fault is still found, and most days wait for the second" {
  set_time_limit(120s)
  results = outcomes([online, online, online, through_shops])
  expect results.count(it => it.is_found) >= 90
  expect results.flat_map(it => it.sound_parts).count(it => it == :bad) <= 3
  expect results.count(it => it.is_in_range) >= 50
  expect results.count(it => it.percent_in >= 80) >= 90
}

// By the beds' delay, the desks' recent days have been heard from, and look far better than the
// old.
test "a slow product that borrows a quick delay isn't often accused of its older days" {
  set_time_limit(120s)
  parts: List<Part> = [Part { name: "Hinge", missing_per_thousand: 3.0 }]
  desk = Product { name: "Desk", cartons_a_day: 200, parts, routes: [through_shops] }
  bed = Product { ..desk, name: "Bed", routes: [online] }
  verdicts = List.filled_by(trials, seed => {
    report = Report(run([desk, bed], day(0), day(130), seed), day(130))
    report.case_for(Subject { product: "Desk", part: "Hinge" }).study.verdict()
  })

  expect verdicts.count(it => it == :bad) <= 12
}

test "however new a slow product is, a day is seldom cleared before half its calls have come" {
  set_time_limit(180s)
  age = each(40, 70, 100)
  parts: List<Part> = [Part { name: "Hinge", missing_per_thousand: 3.0 }]
  desk = Product { name: "Desk", cartons_a_day: 200, parts, routes: [through_shops] }
  bed = Product { ..desk, name: "Bed", routes: [online] }
  var rng = random.new(1), cleared_too_soon = 0
  median_wait = List.filled_by(1001, _ => wait_on(edit rng, desk.routes)).sorted()[500]
  for seed in 0..trials {
    beds = run([bed], day(0), today, trials + seed)
    desks = run([desk], day(160 - age), today, seed)
    report = Report(Log(beds.calls + desks.calls, beds.batches + desks.batches), today)
    days = report.case_for(Subject { product: "Desk", part: "Hinge" }).study.days
    cleared = days.last_where(it => it.verdict == :clean) else continue
    if time.days_between(cleared.batch.packed, today) < median_wait { cleared_too_soon += 1 }
  }

  expect cleared_too_soon <= 1
}

// What's said of a sound product at this age, in a log that's months older, and what will come.
fn new_product_spares(age: Int, missing_per_thousand: F64, seed: Int) -> (Forecast?, Int) {
  hinge = Part { name: "Hinge", missing_per_thousand: 3.0 }
  bed = Product { name: "Bed", cartons_a_day: 200, parts: [hinge] }
  desk = Product { ..bed, name: "Desk", parts: [Part { ..hinge, missing_per_thousand }] }
  beds = run([bed], day(0), today, trials + seed)
  desks = run([desk], day(160 - age), today, seed)
  report = Report(Log(beds.calls + desks.calls, beds.batches + desks.batches), today)
  spares = report.case_for(Subject { product: "Desk", part: "Hinge" }).spares
  (spares, desks.calls.count(call => call.received > today))
}

test "however new a product is, its forecast is seldom far more than will be requested" {
  set_time_limit(120s)
  (age, rate) = (each(3, 7, 14, 30), each(1.0, 10.0))
  results = List.filled_by(trials, seed => new_product_spares(age, rate, seed))
  expect results.count(((spares, to_come)) => (spares?.likely else 0) > 3 * to_come + 30) <= 5

  // Withholding every forecast won't do.
  if age == 30 {
    expect results.count(((spares, _)) => spares is not none) >= 95
  }
}

fn spell(first: Int, last: Int, times: F64) -> Spell {
  Spell { first: day(first), last: day(last), times }
}

fn hinged(name: Str, cartons_a_day: Int, missing_per_thousand: F64, faults: [Spell]) -> Product {
  hinge = Part { name: "Hinge", missing_per_thousand, spells: faults }
  Product { name, cartons_a_day, parts: [hinge] }
}

test "the range for spares holds when a fault worsens or eases" {
  set_time_limit(120s)
  phases: List<Spell> = each(
    [spell(119, 178, 3.0), spell(179, 188, 21.0)],
    [spell(119, 128, 21.0), spell(129, 188, 3.0)],
    [spell(129, 143, 3.0), spell(144, 158, 5.0), spell(159, 173, 8.0), spell(174, 188, 13.0)],
  )

  var held = 0, forecast_total = 0, true_total = 0
  for seed in 0..trials {
    whole_log = run([hinged("Desk", 200, 5.0, phases)], january_5, july_24, seed)
    to_come = worked_logs.still_to_come(whole_log)
    spares = Report(whole_log, july_24).findings[0].spares else panic("the log is months old")
    if spares.low <= to_come <= spares.high { held += 1 }
    forecast_total += spares.likely
    true_total += to_come
  }

  expect (forecast_total - true_total).abs() * 10 <= true_total
  expect 70 <= held <= 92
}

test "a sound factory is seldom accused of the years before its log, though some calls are very late" {
  set_time_limit(120s)
  in_a_loft = Route { transit_days: 180.0, stops: 2, days_a_stop: 90.0 }
  desk = Product { ..hinged("Desk", 200, 5.0, []), routes: List.filled(49, Route {}) + [in_a_loft] }
  verdicts = List.filled_by(trials, seed => {
    whole_log = run([desk], days_after(january_5, -700), july_24, seed)
    log = Log(whole_log.calls, whole_log.batches, kept_since: january_5)
    Report(log, july_24).findings[0].study.verdict()
  })

  expect verdicts.count(it => it == :bad) <= 1
  expect verdicts.count(it => it == :suspect) <= 5
}

test "a fault shortly before the log began is found, even in the log's second week" {
  set_time_limit(120s)
  (began, second_week) = (days_after(january_5, -each(12, 25, 40)), days_after(january_5, 7))
  fault = Spell { first: began, last: days_after(began, 9), times: 21.0 }
  var found = 0
  for seed in 0..trials {
    whole_log =
      run([hinged("Desk", 200, 5.0, [fault])], days_after(january_5, -150), second_week, seed)
    log = Log(whole_log.calls, whole_log.batches, kept_since: january_5)
    days = Report(log, second_week).case_for(Subject { product: "Desk", part: "Hinge" }).study.days
    if days.any(it => it.verdict == :bad and fault.first <= it.batch.packed <= fault.last) {
      found += 1
    }
  }

  expect found >= 80
}

fn shipped_beds(transit_days: F64, faults: [Spell], seed: Int) -> Log {
  route = Route { transit_days, stops: 3, days_a_stop: 2.0 }
  run([Product { ..hinged("Bed", 1000, 10.0, faults), routes: [route] }], january_5, july_24, seed)
}

// About 4 in 100 busy lines are worth a look by chance, with or without a transit. So it takes more
// factories than usual to show that it's no more than 5.
test "a busy line with a long transit is seldom accused" {
  set_time_limit(180s)
  transit_days = each(50.0, 120.0)
  verdicts = List.filled_by(3 * trials, seed => {
    Report(shipped_beds(transit_days, [], seed), july_24).findings[0].study.verdict()
  })

  expect verdicts.count(it => it == :bad) <= 3 * 1
  expect verdicts.count(it => it == :suspect) <= 3 * 5
}

test "after a long transit, a bad week is found, and the range for spares holds" {
  set_time_limit(120s)
  (transit_days, fault) = (each(50.0, 120.0), spell(46, 50, 6.0))
  var found = 0, held = 0
  for seed in 0..trials {
    whole_log = shipped_beds(transit_days, [fault], seed)
    finding = Report(whole_log, july_24).findings[0]
    bad = finding.study.days.filter(it => it.verdict == :bad).map(it => it.batch.packed)
    spares = finding.spares else panic("the log is months old")
    if is_near(bad.first(), fault.first) and is_near(bad.last(), fault.last) { found += 1 }
    if spares.low <= worked_logs.still_to_come(whole_log) <= spares.high { held += 1 }
  }

  expect found >= 85 and 70 <= held <= 92
}

// These are about one part across all its products.
fn six_small(faults: [Spell]) -> List<Product> {
  six_products.map(it => hinged(it, 60, 3.0, faults))
}

// `named` has the dates of each likely bad shared stretch, and `suspected` counts the others.
data PoolOutcome { named: List<(Date, Date)>, suspected: Int, is_in_range: Bool }

fn pool_outcomes(products: [Product], last: Date = july_24) -> List<PoolOutcome> {
  List.filled_by(trials, seed => {
    whole_log = run(products, january_5, last, seed)
    pool = hinge_pool(whole_log, today: last)
    spares = pool_forecast.spares(pool, whole_log.period(last)) else panic("the log is months old")
    to_come = whole_log.calls.count(call => call.part == "Hinge" and call.received > last)
    PoolOutcome {
      named: pool.stretches.filter(it => it.is_named).map(it => dates_of(it.run, pool.days)),
      suspected: pool.stretches.count(it => not it.is_named),
      is_in_range: spares.low <= to_come <= spares.high,
    }
  })
}

fn PoolOutcome.has_found(self, fault: Spell) -> Bool {
  @named.any(((first, last)) => first <= fault.last and fault.first <= last)
}

test "a short bin is found among six small products, and the range for its spares holds" {
  set_time_limit(120s)
  fault = each(spell(102, 106, 6.0), spell(179, 183, 10.0), spell(4, 8, 10.0), spell(34, 174, 4.0))
  results = pool_outcomes(six_small([fault]))
  expect results.count(it => it.has_found(fault)) >= 85
  expect 65 <= results.count(it => it.is_in_range) <= 92
}

test "six sound products are seldom accused together" {
  set_time_limit(120s)
  results = pool_outcomes(six_small([]))
  expect results.count(it => not it.named.is_empty()) <= 1
  expect results.count(it => it.suspected > 0) <= 5
  expect 65 <= results.count(it => it.is_in_range) <= 92
}

test "a rush of a product that always draws more calls is seldom called likely bad" {
  set_time_limit(120s)
  desk = Product { ..hinged("Desk", 30, 20.0, []), spells: [spell(102, 120, 400.0 / 30.0)] }
  results = pool_outcomes([hinged("Bed", 400, 2.0, []), desk])
  expect results.count(it => not it.named.is_empty()) <= 2
}

test "six slow products that borrow a quick delay are seldom accused of their older days" {
  set_time_limit(120s)
  dowel = Part { name: "Dowel", missing_per_thousand: 5.0 }
  quick = Product { name: "Stool", cartons_a_day: 400, parts: [dowel], routes: [online] }
  slow = six_small([]).map(it => Product { ..it, routes: [through_shops] })
  results = pool_outcomes(slow + [quick], last: each(day(130), july_24))
  expect results.count(it => not it.named.is_empty()) <= 3
}

// Each call asks for one of these, by chance.
fn asking_at_random(quantities: [log.Quantity], plain: Log, seed: Int) -> Log {
  var rng = random.new(trials + seed)
  calls = plain.calls.map(it => Call { ..it, quantity: quantities[rng.below(quantities.size)] })
  Log(calls, plain.batches)
}

// For a lone product's hinges, or else for all the products'.
fn range_holds(whole_log: Log) -> Bool {
  pool = hinge_pool(whole_log)
  found = if pool.lines is [only] {
    only.own.spares
  } else {
    pool_forecast.spares(pool, whole_log.period(july_24))
  }

  spares = found else return false
  to_come = whole_log.calls.filter(it => it.received > july_24).sum(it => Int(it.quantity))
  spares.low <= to_come <= spares.high
}

const mixes: List<List<log.Quantity>> = [
  [4],
  [1, 4],
  [1, 2, 3, 4, 5, 6, 7, 8],
  [1, 1, 1, 1, 1, 1, 1, 1, 1, 12],
]

test "the range holds the spares about as often as it holds the calls, whatever they ask for" {
  set_time_limit(180s)
  products: List<Product> = each(
    [hinged("Desk", 20, 3.0, [])],
    [hinged("Desk", 200, 3.0, [])],
    [hinged("Desk", 200, 3.0, [spell(179, 183, 20.0)])],
    six_small([spell(179, 183, 10.0)]),
  )

  logs = List.filled_by(trials, seed => run(products, january_5, july_24, seed))
  held_for_calls = logs.count(range_holds)
  for quantities in mixes {
    held = List
      .filled_by(trials, seed => asking_at_random(quantities, logs[seed], seed))
      .count(range_holds)
    expect (held - held_for_calls).abs() <= 10
  }
}

// The forecasts are counted, and each of their figures is added up. A change to the search or the
// forecast may move these totals a little, but one to how pieces are counted must not.
test "where every call asks for one, the figures are those of the calls alone" {
  set_time_limit(120s)
  var totals = [0; 6]
  for seed in 0..40 {
    today_is = day([20, 60, 160, 204][seed % 4])
    fault = spell(seed * 5 + 4, seed * 5 + 16, 8.0)
    whole_log =
      run(six_small([fault]) + [hinged("Wardrobe", 300, 3.0, [fault])], january_5, today_is, seed)
    pool = hinge_pool(whole_log, today: today_is)
    forecasts = pool.lines.map(line => line.own.spares)
      + [pool_forecast.spares(pool, whole_log.period(today_is))]
    for found in forecasts {
      it = found else continue
      figures = [1, it.likely, it.low, it.high, it.from_stretches, it.if_not_stopped else 0]
      for at, figure in figures { totals[at] += figure }
    }
  }

  expect totals == [248, 3614, 1860, 6134, 920, 1942]
}
