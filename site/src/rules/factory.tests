// These tests run many made-up factories, and count how often the page is right about them.
import ./finding_helpers { bad_days, hinge, hinge_pool }
import ./forecast { Forecast }
import ./helpers { day, days_after }
import ./packing_day { dates_of }
import ./pool_forecast
import ./report { Finding, Report, Subject }
import ./verdict { Verdict }
import ./worked_logs { january_5, july_24, six_products }

const trials = 100

const online = Route { transit_days: 2.0, stops: 2, days_a_stop: 4.0 }
const through_shops = Route { transit_days: 30.0, stops: 6, days_a_stop: 10.0 }
const with_a_long_tail = Route { transit_days: 3.0, stops: 1, days_a_stop: 25.0 }

fn spell(first: Int, last: Int, times: F64) -> Spell {
  Spell { first: day(first), last: day(last), times }
}

fn hinged(name: Str, cartons_a_day: Int, missing_per_thousand: F64, faults: [Spell]) -> Product {
  part = Part { name: "Hinge", missing_per_thousand, spells: faults }
  Product { name, cartons_a_day, parts: [part] }
}

// What the page says of the spares, beside the number that will really be asked for.
data Spares { forecast: Forecast?, to_come: Int }

fn Spares.of(forecast: Forecast?, calls: [Call], today: Date) -> Spares {
  Spares { forecast, to_come: calls.filter(it => it.received > today).sum(it => Int(it.quantity)) }
}

fn Spares.shown(self) -> Forecast { @forecast else panic("the log is months old") }

fn Spares.is_held(self) -> Bool { @shown().low <= @to_come <= @shown().high }

// Whether one of the forecasts' figures adds up to within so many percent of what will come.
fn adds_up(all: [Spares], percent: Int, figure: fn(Forecast) -> Int) -> Bool {
  to_come = all.sum(it => it.to_come)
  (all.sum(it => figure(it.shown())) - to_come).abs() * 100 <= percent * to_come
}

// What the page says of one part of one product, in one factory.
data Trial { verdict: Verdict, bad_days: List<Date>, last_clean_day: Date?, spares: Spares }

fn Trial.of(finding: Finding, whole_log: Log, today: Date) -> Trial {
  subject = finding.subject
  calls = whole_log.calls.filter(it => it.product == subject.product and it.part == subject.part)
  Trial {
    verdict: finding.study.verdict(),
    bad_days: bad_days(finding),
    last_clean_day: finding.study.days.last_where(it => it.verdict == :clean)?.batch.packed,
    spares: Spares.of(finding.spares, calls, today),
  }
}

// Runs a factory for each seed, and looks at one product's hinges.
fn trials_of(
  product: Str,
  today: Date,
  log_for: fn(Int) -> Log,
  count: Size = trials,
) -> List<Trial> {
  List.filled_by(count, seed => {
    whole_log = log_for(seed)
    Trial.of(Report(whole_log, today).case_for(hinge(product)), whole_log, today)
  })
}

// A factory that has only this product, and logs its calls from the first.
fn trials_alone(product: Product, first: Date, today: Date, count: Size = trials) -> List<Trial> {
  trials_of(product.name, today, seed => run([product], first, today, seed), count)
}

fn judged(verdict: Verdict, results: [Trial]) -> Int { results.count(it => it.verdict == verdict) }

// How many have both ends of the fault to within three days.
fn found(fault: Spell, results: [Trial]) -> Int {
  results.count(
    it => is_near(it.bad_days.first(), fault.first) and is_near(it.bad_days.last(), fault.last)
  )
}

fn is_near(end: Date?, truth: Date) -> Bool {
  end is some(date) and time.days_between(date, truth).abs() <= 3
}

// How many have the true number of spares in their range.
fn held(results: [Trial]) -> Int { results.count(it => it.spares.is_held()) }

const june_10 = day(160)

test "a sound factory is seldom accused, even when it has a rush" {
  desk = Product { ..hinged("Desk", 200, 3.0, []), spells: [spell(60, 74, 5.0)] }
  results = trials_alone(desk, day(0), june_10)
  expect judged(:bad, results) <= 1
  expect judged(:suspect, results) <= 5
}

test "a bad week is found to within three days, whether it's old or recent" {
  began = each(67, 130)
  fault = spell(began, began + 4, 15.0)
  expect found(fault, trials_alone(hinged("Desk", 200, 3.0, [fault]), day(0), june_10)) >= 85
}

test "a fault that took up most of the record is found, wherever it lies" {
  (began, ended) = each((0, 110), (25, 160), (14, 120))
  desk = hinged("Desk", 200, 1.0, [spell(began, ended, 10.0)])
  expect judged(:bad, trials_alone(desk, day(0), june_10)) >= 80
}

test "the range for spares holds the true number about eight times in ten" {
  began = each(67, 130, 144)
  results = trials_alone(hinged("Desk", 200, 3.0, [spell(began, began + 4, 20.0)]), day(0), june_10)
  expect 70 <= held(results) <= 92
  expect adds_up(results.map(it => it.spares), 20, it => it.likely)
}

test "if a fault hasn't stopped, the figure for that is about right" {
  results = trials_alone(hinged("Desk", 200, 3.0, [spell(135, 160, 10.0)]), day(0), june_10)
  going_on = results.map(it => it.spares).filter(it => it.shown().if_not_stopped is not none)
  expect going_on.size >= 75 and going_on.count(it => it.to_come <= it.shown().high) >= 45
  expect adds_up(going_on, 25, it => it.if_not_stopped else panic("these have one"))
}

const ten_months_on = day(300)
const bad_week = spell(207, 211, 15.0)

// Desks have one bad week for hinges, and none for dowels. Beds are sound, and sell online.
fn desks_beside_beds(routes: [Route], seed: Int) -> Log {
  var desk = Product { ..hinged("Desk", 200, 3.0, [bad_week]), routes }
  desk.parts.push(Part { name: "Dowel", missing_per_thousand: 3.0 })
  bed = Product { ..hinged("Bed", 400, 3.0, []), routes: [online] }
  run([desk, bed], day(0), ten_months_on, seed)
}

// `percents_in` has the true share of its calls that each factory's youngest clean day of desks has
// had.
data BesideBeds {
  hinges: List<Trial> = [],
  sound_parts: List<Trial> = [],
  percents_in: List<Int> = [],
}

fn trials_beside_beds(routes: [Route]) -> BesideBeds {
  var rng = random.new(1), results = BesideBeds {}
  true_waits = List.filled_by(10_000, _ => wait_on(edit rng, routes))
  subjects = [hinge("Desk"), Subject { product: "Desk", part: "Dowel" }, hinge("Bed")]
  for seed in 0..trials {
    whole_log = desks_beside_beds(routes, seed)
    report = Report(whole_log, ten_months_on)
    [hinges, dowels, beds] = subjects.map(
      it => Trial.of(report.case_for(it), whole_log, ten_months_on)
    ) else panic("there are three")
    age = time.days_between(dowels.last_clean_day else panic("no day is clean"), ten_months_on)
    results.hinges.push(hinges)
    results.sound_parts += [dowels, beds]
    results.percents_in.push(true_waits.count(wait => wait <= age) / 100)
  }

  results
}

test "beside a quick seller, a product is judged well however long its customers take" {
  set_time_limit(180s)
  results = trials_beside_beds([each(online, Route {}, with_a_long_tail, through_shops)])
  expect found(bad_week, results.hinges) >= 90
  expect judged(:bad, results.sound_parts) <= 2
  expect 70 <= held(results.hinges) <= 92
  expect results.percents_in.all(percent => percent >= 85)
}

// The page's curve has one hump, so these figures are worse. README.md gives them as a limit.
test "if calls come in two waves, a fault is still found, and most days wait for the second" {
  set_time_limit(120s)
  results = trials_beside_beds([online, online, online, through_shops])
  expect found(bad_week, results.hinges) >= 90
  expect judged(:bad, results.sound_parts) <= 3
  expect held(results.hinges) >= 50
  expect results.percents_in.count(percent => percent >= 80) >= 90
}

const slow_desk = Product { ..hinged("Desk", 200, 3.0, []), routes: [through_shops] }
const quick_bed = Product { ..hinged("Bed", 200, 3.0, []), routes: [online] }

// By the beds' delay, the desks' recent days have been heard from, and look far better than the
// old.
test "a slow product that borrows a quick delay isn't often accused of its older days" {
  set_time_limit(120s)
  results = trials_of("Desk", day(130), seed => run([slow_desk, quick_bed], day(0), day(130), seed))
  expect judged(:bad, results) <= 12
}

// A product that's so many days old, beside one whose log is months older.
fn trials_when_new(product: Product, age: Int, older: Product) -> List<Trial> {
  trials_of(product.name, june_10, seed => {
    worked_logs.joined([
      run([older], day(0), june_10, trials + seed),
      run([product], days_after(june_10, -age), june_10, seed),
    ])
  })
}

test "however new a slow product is, a day is seldom cleared before half its calls have come" {
  set_time_limit(180s)
  var rng = random.new(1)
  median_wait = List.filled_by(1001, _ => wait_on(edit rng, slow_desk.routes)).sorted()[500]
  cleared =
    trials_when_new(slow_desk, each(40, 70, 100), quick_bed).filter_map(it => it.last_clean_day)
  expect cleared.count(packed => time.days_between(packed, june_10) < median_wait) <= 1
}

test "however new a product is, its forecast is seldom far more than will be requested" {
  set_time_limit(120s)
  (age, rate) = (each(3, 7, 14, 30), each(1.0, 10.0))
  results = trials_when_new(hinged("Desk", 200, rate, []), age, hinged("Bed", 200, 3.0, []))
  expect results.count(it => (it.spares.forecast?.likely else 0) > 3 * it.spares.to_come + 30) <= 5

  // Withholding every forecast won't do.
  if age == 30 {
    expect results.count(it => it.spares.forecast is not none) >= 95
  }
}

test "the range for spares holds when a fault worsens or eases" {
  set_time_limit(120s)
  phases: List<Spell> = each(
    [spell(119, 178, 3.0), spell(179, 188, 21.0)],
    [spell(119, 128, 21.0), spell(129, 188, 3.0)],
    [spell(129, 143, 3.0), spell(144, 158, 5.0), spell(159, 173, 8.0), spell(174, 188, 13.0)],
  )

  results = trials_alone(hinged("Desk", 200, 5.0, phases), january_5, july_24)
  expect adds_up(results.map(it => it.spares), 10, it => it.likely)
  expect 70 <= held(results) <= 92
}

// The log is kept since January 5, and the product was packed for so many days before that.
fn trials_logged_late(product: Product, days_before: Int, today: Date) -> List<Trial> {
  trials_of(product.name, today, seed => {
    whole_log = run([product], days_after(january_5, -days_before), today, seed)
    Log(whole_log.calls, whole_log.batches, kept_since: january_5)
  })
}

test "a sound factory is seldom accused of the years before its log, though some calls are very late" {
  set_time_limit(120s)
  in_a_loft = Route { transit_days: 180.0, stops: 2, days_a_stop: 90.0 }
  desk = Product { ..hinged("Desk", 200, 5.0, []), routes: List.filled(49, Route {}) + [in_a_loft] }
  results = trials_logged_late(desk, 700, july_24)
  expect judged(:bad, results) <= 1
  expect judged(:suspect, results) <= 5
}

test "a fault shortly before the log began is found, even in the log's second week" {
  set_time_limit(120s)
  began = days_after(january_5, -each(12, 25, 40))
  fault = Spell { first: began, last: days_after(began, 9), times: 21.0 }
  results = trials_logged_late(hinged("Desk", 200, 5.0, [fault]), 150, days_after(january_5, 7))
  expect results.count(it => it.bad_days.any(bad => fault.first <= bad <= fault.last)) >= 80
}

fn shipped_bed(transit_days: F64, faults: [Spell]) -> Product {
  route = Route { transit_days, stops: 3, days_a_stop: 2.0 }
  Product { ..hinged("Bed", 1000, 10.0, faults), routes: [route] }
}

// About 4 in 100 busy lines are worth a look by chance, with or without a transit. So it takes more
// factories than usual to show that it's no more than 5.
test "a busy line with a long transit is seldom accused" {
  set_time_limit(180s)
  results = trials_alone(shipped_bed(each(50.0, 120.0), []), january_5, july_24, count: 3 * trials)
  expect judged(:bad, results) <= 3 * 1
  expect judged(:suspect, results) <= 3 * 5
}

test "after a long transit, a bad week is found, and the range for spares holds" {
  set_time_limit(120s)
  fault = spell(46, 50, 6.0)
  results = trials_alone(shipped_bed(each(50.0, 120.0), [fault]), january_5, july_24)
  expect found(fault, results) >= 85 and 70 <= held(results) <= 92
}

// The rest are about one part across all its products.
fn six_small(faults: [Spell]) -> List<Product> {
  six_products.map(it => hinged(it, 60, 3.0, faults))
}

// `named` has the dates of each likely bad shared stretch, and `suspected` counts the others.
data PoolTrial { named: List<(Date, Date)>, suspected: Int, is_held: Bool }

fn pool_trials(products: [Product], today: Date = july_24) -> List<PoolTrial> {
  List.filled_by(trials, seed => {
    whole_log = run(products, january_5, today, seed)
    pool = hinge_pool(whole_log, today: today)
    forecast = pool_forecast.spares(pool, whole_log.period(today))
    PoolTrial {
      named: pool.stretches.filter(it => it.is_named).map(it => dates_of(it.run, pool.days)),
      suspected: pool.stretches.count(it => not it.is_named),
      is_held: Spares.of(forecast, whole_log.calls.filter(it => it.part == "Hinge"), today)
        .is_held(),
    }
  })
}

fn PoolTrial.overlaps(self, fault: Spell) -> Bool {
  @named.any(((first, last)) => first <= fault.last and fault.first <= last)
}

fn accused(results: [PoolTrial]) -> Int { results.count(it => not it.named.is_empty()) }

test "a short bin is found among six small products, and the range for its spares holds" {
  set_time_limit(120s)
  fault = each(spell(102, 106, 6.0), spell(179, 183, 10.0), spell(4, 8, 10.0), spell(34, 174, 4.0))
  results = pool_trials(six_small([fault]))
  expect results.count(it => it.overlaps(fault)) >= 85
  expect 65 <= results.count(it => it.is_held) <= 92
}

test "six sound products are seldom accused together" {
  set_time_limit(120s)
  results = pool_trials(six_small([]))
  expect accused(results) <= 1
  expect results.count(it => it.suspected > 0) <= 5
  expect 65 <= results.count(it => it.is_held) <= 92
}

test "a rush of a product that always draws more calls is seldom called likely bad" {
  set_time_limit(120s)
  desk = Product { ..hinged("Desk", 30, 20.0, []), spells: [spell(102, 120, 400.0 / 30.0)] }
  expect accused(pool_trials([hinged("Bed", 400, 2.0, []), desk])) <= 2
}

test "six slow products that borrow a quick delay are seldom accused of their older days" {
  set_time_limit(120s)
  dowel = Part { name: "Dowel", missing_per_thousand: 5.0 }
  quick = Product { name: "Stool", cartons_a_day: 400, parts: [dowel], routes: [online] }
  slow = six_small([]).map(it => Product { ..it, routes: [through_shops] })
  expect accused(pool_trials(slow + [quick], today: each(day(130), july_24))) <= 3
}

// Each call asks for one of these, by chance.
fn asking_at_random(quantities: [log.Quantity], plain: Log, seed: Int) -> Log {
  var rng = random.new(trials + seed)
  calls = plain.calls.map(it => Call { ..it, quantity: quantities[rng.below(quantities.size)] })
  Log(calls, plain.batches)
}

// For a lone product's hinges, or else for all the products'.
fn range_holds(whole_log: Log) -> Bool {
  pool = hinge_pool(whole_log)
  forecast = if pool.lines is [only] {
    only.own.spares
  } else {
    pool_forecast.spares(pool, whole_log.period(july_24))
  }

  forecast is not none and Spares.of(forecast, whole_log.calls, july_24).is_held()
}

const mixes: List<List<log.Quantity>> = [
  [4],
  [1, 4],
  [1, 2, 3, 4, 5, 6, 7, 8],
  [1, 1, 1, 1, 1, 1, 1, 1, 1, 12],
]

test "the range holds the spares about as often as it holds the calls, whatever they ask for" {
  set_time_limit(180s)
  products: List<Product> = each(
    [hinged("Desk", 20, 3.0, [])],
    [hinged("Desk", 200, 3.0, [])],
    [hinged("Desk", 200, 3.0, [spell(179, 183, 20.0)])],
    six_small([spell(179, 183, 10.0)]),
  )

  logs = List.filled_by(trials, seed => run(products, january_5, july_24, seed))
  held_for_calls = logs.count(range_holds)
  for quantities in mixes {
    held_for_spares = List
      .filled_by(trials, seed => asking_at_random(quantities, logs[seed], seed))
      .count(range_holds)
    expect (held_for_spares - held_for_calls).abs() <= 10
  }
}

// The forecasts are counted, and each of their figures is added up. A change to the search or the
// forecast may move these totals a little, but one to how pieces are counted must not.
test "where every call asks for one, the figures are those of the calls alone" {
  set_time_limit(120s)
  var totals = [0; 6]
  for seed in 0..40 {
    today = day([20, 60, 160, 204][seed % 4])
    fault = spell(seed * 5 + 4, seed * 5 + 16, 8.0)
    whole_log =
      run(six_small([fault]) + [hinged("Wardrobe", 300, 3.0, [fault])], january_5, today, seed)
    pool = hinge_pool(whole_log, today: today)
    forecasts = pool.lines.map(line => line.own.spares)
      + [pool_forecast.spares(pool, whole_log.period(today))]
    for forecast in forecasts {
      it = forecast else continue
      figures = [1, it.likely, it.low, it.high, it.from_stretches, it.if_not_stopped else 0]
      for at, figure in figures { totals[at] += figure }
    }
  }

  expect totals == [248, 3614, 1860, 6134, 920, 1942]
}
