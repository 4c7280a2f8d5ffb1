import ./helpers { batch, call, day }

// Lamps have totals but no calls, and cots have a call only about a dowel.
fn example(kept_since: Int = 0) -> Log {
  calls = [
    call(10, "", product: "Desk"),
    call(20, "", product: "Bed"),
    call(21, "", product: "bed", part: "hinge"),
    call(22, "", product: "Cot", part: "Dowel"),
  ]
  Log(calls, [batch(15, 100, product: "Lamp")], kept_since: day(kept_since))
}

fn hinge_products(log: Log, today: Int, choices: [Choice] = []) -> List<Text> {
  products_of("Hinge", log.as_of(day(today)), choices)
}

test "a part's products are those with a counted call for it by the day shown" {
  expect hinge_products(example(), 30) == ["Bed", "Desk"]
  expect hinge_products(example(), 19) == ["Desk"]
  expect hinge_products(example(), 9).is_empty()
  expect hinge_products(example(kept_since: 11), 30) == ["Bed"]
}

test "a choice holds on any day, in any spelling, and only for its own part" {
  choices = [
    Choice { part: "HINGE", product: "lamp", is_added: true },
    Choice { part: "hinge", product: "DESK", is_added: false },
    Choice { part: "Dowel", product: "Bed", is_added: false },
  ]
  expect hinge_products(example(), 30, choices: choices) == ["Bed", "Lamp"]
  expect hinge_products(example(), 19, choices: choices) == ["Lamp"]
}

test "a product that was added, and has since had a call, is there once" {
  added = Choice { part: "Hinge", product: "BED", is_added: true }
  expect hinge_products(example(), 30, choices: [added]) == ["Bed", "Desk"]
}

test "a space can't make two choices one" {
  one = Choice { part: "Cam lock", product: "desk", is_added: true }
  expect one.id() != Choice { ..one, part: "Cam", product: "lock desk" }.id()
  expect one.id() == Choice { part: "CAM LOCK", product: "Desk", is_added: false }.id()
}

test "a product that's left out can still be brought back, and only one with totals can be added" {
  left_out = Choice { part: "Hinge", product: "DESK", is_added: false }
  found = candidates("Hinge", example(), [left_out])
  expect found.map(it => (it.product, it.has_call, it.choice))
    == [("Bed", true, none), ("Desk", true, left_out)]
  expect addable(found, example()) == ["Lamp"]

  added = Choice { part: "Hinge", product: "lamp", is_added: true }
  expect addable(candidates("Hinge", example(), [added]), example()).is_empty()
}
