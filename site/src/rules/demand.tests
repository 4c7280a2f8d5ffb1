import ./finding_helpers { hinges_of }
import ./helpers { batch, call, calls_about, date, dates, day, days_after }
import ./log { Call, Log }
import ./forecast { Forecast }
import ./worked_logs {
  asking_for, beds, beds_by_one_and_four, calls_after, daily, days_ending, joined, july_24,
  shelves_bad_on, sound_line,
}

fn spares_of(product: Str, log: Log) -> Forecast {
  hinges_of(product, log).spares else panic("the log is months old")
}

test "the average is of all the quantities, and is 1 if there are none" {
  expect Demand.of([]).average() == 1.0 and Demand.of([]).is_one_each()
  expect Demand.of([1, 1, 7]) == Demand { calls: 3, spares: 9, variance: 12.0 }
  expect Demand.of([99]) == Demand { calls: 1, spares: 99, variance: 0.0 }
}

// With one spare to a call, the beds' forecast is 133, from 118 to 149.
test "if every call asks for four, so will those to come" {
  spares = spares_of("Bed", asking_for([4], "Bed", beds()))
  expect (spares.likely, spares.low, spares.high) == (533, 471, 596)
}

test "calls for one and for four make an average of 2.5, and a wider range" {
  doubled = beds_by_one_and_four()
  expect hinges_of("Bed", doubled).study.demand().average() == 2.5

  // The 266 calls have a variance of about 290, which is 1,800 in spares. Their quantities add
  // 2.25 × (266 + 266² / 3,774) = 640, and 1.28 deviations are then 63.
  spares = spares_of("Bed", doubled)
  expect (spares.likely, spares.low, spares.high) == (666, 603, 730)
}

test "a call with no matching day is in the average, but not one that's early, later or another's" {
  asking = [
    (call(5, "260101"), 99), (call(20, "260101"), 2), (call(21, "250101"), 5),
    (call(22, "260101", part: "Knob"), 99), (call(23, "260101", product: "Bed"), 99),
    (call(41, "260101"), 99),
  ]
  calls = asking.map(((it, quantity)) => Call { ..it, quantity })
  log = Log(calls, [batch(0, 100)], kept_since: day(10))
  expect hinges_of("Desk", log, today: day(40)).study.demand().average() == 3.5
}

test "the cap is the cartons times the average" {
  calls = [call(0, "260101"), call(9, "260110")] + calls_about(9, 4, wait: 0)
  log = asking_for([2, 3], "Desk", Log(calls, [batch(9, 31)]))
  expect hinges_of("Desk", log, today: day(9)).spares?.high == 77
}

test "where nothing is left to come, the range is nothing too" {
  log = asking_for([99], "Desk", Log(calls_about(0, 30), [batch(0, 1000)]))
  expect hinges_of("Desk", log, today: day(1000)).spares?.high == 0
}

// As it ages, a new product with one call goes from having no forecast to having one.
test "whether there's a forecast goes by the calls, and not by what they ask for" {
  quantity: Quantity = each(1, 99)
  first = Call { ..calls_after([6], date("2026-07-04"), "Lamp")[0], quantity }
  log = joined([
    sound_line("Shelf"),
    Log([first], daily("Lamp", 200, dates("2026-07-04", "2026-07-08"))),
  ])
  days = ["2026-07-10", "2026-07-24"].map(date)
  expect days.map(today => hinges_of("Lamp", log, today: today).spares is not none) == [false, true]
}

type Quantities = List<Quantity> where 1 <= it.size <= 6
type Age = Int where 0 <= it <= 60

test "quantities change no verdict, and multiply each figure by their average" (
  quantities: Quantities,
  fault_age: Age,
) {
  plain = shelves_bad_on(days_ending(days_after(july_24, -fault_age), 11))
  log = asking_for(quantities, "Shelf", plain)
  (before, after) = (hinges_of("Shelf", plain), hinges_of("Shelf", log))
  expect after.study.days == before.study.days and after.study.stretches == before.study.stretches
  expect after.delay == before.delay

  counted = log.calls.filter(it => it.received <= july_24)
  average = F64(counted.sum(it => Int(it.quantity))) / F64(counted.size)
  (some(calls), some(spares)) = (before.spares, after.spares) else panic("the log is months old")
  expect spares.calls == calls.likely
  pairs = [
    (calls.likely, spares.likely),
    (calls.from_stretches, spares.from_stretches),
    (calls.if_not_stopped else 0, spares.if_not_stopped else 0),
  ]
  for (in_calls, figure) in pairs {
    expect F64(figure).is_near(F64(in_calls) * average, (average + 1.0) / 2.0)
  }
}

test "if every call asks for the same, the range holds just the same numbers of calls" (
  quantity: Quantity,
  fault_age: Age,
) {
  plain = shelves_bad_on(days_ending(days_after(july_24, -5 - fault_age), 6))
  calls = spares_of("Shelf", plain)
  spares = spares_of("Shelf", asking_for([quantity], "Shelf", plain))
  expect Int(spares.low).ceil_div(quantity) == calls.low

  // The figure for "if it hasn't stopped" is a middle estimate, and isn't reached past.
  if calls.if_not_stopped != calls.high { expect spares.high / quantity == calls.high }
}
