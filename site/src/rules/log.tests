import ./helpers { batch, call, day }

test "entries are put in order of date" {
  log = Log([call(9, ""), call(4, "")], [batch(3, 10), batch(1, 20)])
  expect log.calls.map(it => it.received) == [day(4), day(9)]
  expect log.batches.map(it => it.cartons) == [20, 10]
  expect log.period(day(30)) == Period { first: day(4), last: day(30) }
}

test "names that differ only in case are one name" {
  calls = [call(5, "", product: "DESK", part: "Écrou"), call(6, "", product: "Bed", part: "écrou")]
  log = Log(calls, [batch(1, 20)])
  expect log.products() == ["Bed", "Desk"]
  expect log.parts() == ["Écrou"]
  expect batch(1, 5, product: "desk").id() == batch(1, 20).id()
}

test "looking back leaves out what came later" {
  log = Log([call(4, ""), call(5, "")], [batch(4, 10), batch(5, 20)]).as_of(day(4))
  expect log.calls == [call(4, "")] and log.batches == [batch(4, 10)]
}

test "a wait is known only from a whole code that names an earlier batch" {
  calls = [
    call(20, "260103"),
    call(21, "26010?"),
    call(22, "260104"),
    call(23, "260103", product: "Bed"),
    call(1, "260103"),
  ]
  expect Log(calls, [batch(2, 10)]).known_waits() == [Wait { packed: day(2), called: day(20) }]
}

test "a product's waits come from all of its parts, and from no other product" {
  calls = [
    call(20, "260103"),
    call(21, "260103", part: "Dowel"),
    call(22, "260103", product: "Bed"),
    call(23, "26010?"),
    call(24, "260104"),
  ]
  log = Log(calls, [batch(2, 10), batch(2, 10, product: "Bed"), batch(3, 10, product: "Bed")])
  expect log.known_waits_of("Desk").map(wait => wait.days()) == [18, 19]
  expect log.known_waits_of("Bed").map(wait => wait.days()) == [20]
}

test "a log that's kept since a day begins then, and holds earlier calls without counting them" {
  calls = [call(4, "", part: "hinge"), call(6, ""), call(9, "")]
  log = Log(calls, [batch(1, 10)], kept_since: day(6))
  expect log.calls == [call(4, ""), call(6, ""), call(9, "")]
  expect log.as_of(day(30)).calls == [call(6, ""), call(9, "")]
    and log.as_of(day(30)).batches.size == 1
  expect Log(calls, [], kept_since: day(2)).period(day(30)).first == day(2)
}

test "the start is in doubt if the earliest call is over 30 days before the next" {
  expect Log([call(40, ""), call(9, "")], []).doubtful_start() == (day(9), day(40))
  expect Log([call(40, ""), call(10, "")], []).doubtful_start() is none
  expect Log([call(40, ""), call(9, ""), call(9, "")], []).doubtful_start() is none
  expect Log([call(9, "")], []).doubtful_start() is none
  expect Log([call(40, ""), call(9, "")], [], kept_since: day(9)).doubtful_start() is none
}
