import ./helpers { batch, call, day }

const today = day(30)

fn call_draft() -> CallDraft { CallDraft.of(call(20, "26010?")) }

test "a draft of an entry gives the entry back" {
  expect call_draft().to_call("20 26010?", today) == call(20, "26010?")
  expect BatchDraft.of(batch(30, 250)).to_batch(today) == batch(30, 250)
}

test "stray spaces are dropped from names" {
  draft = CallDraft { ..call_draft(), part: " Cam   lock\u{a0}" }
  expect draft.to_call("", today).part == "Cam lock"
}

// Every character that Unicode calls white space.
const spaces =
  "\t\n\u{b}\u{c}\r \u{85}\u{a0}\u{1680}\u{2000}\u{2001}\u{2002}\u{2003}\u{2004}\u{2005}"
    + "\u{2006}\u{2007}\u{2008}\u{2009}\u{200a}\u{2028}\u{2029}\u{202f}\u{205f}\u{3000}"

test "in any name, any run of white space becomes one plain space" {
  for space in spaces.chars {
    for gap in ["{space}", "{space}{space}", " {space}", spaces] {
      typed = "{gap}Big{gap}oak{gap}desk{gap}"
      logged = CallDraft { ..call_draft(), product: typed, part: typed }.to_call("", today)
      total = BatchDraft { ..BatchDraft.of(batch(3, 1)), product: typed }.to_batch(today)
      for name in [logged.product, logged.part, total.product] { expect name == "Big oak desk" }
    }
  }
}

test "a call needs a product, a part and a code that can be placed" {
  expect CallDraft { ..call_draft(), product: " " }.to_call("", today) fails Problem {
    field: :product,
    ..,
  }

  expect CallDraft { ..call_draft(), part: "" }.to_call("", today) fails Problem {
    field: :part,
    ..,
  }

  expect CallDraft { ..call_draft(), code: "2601" }.to_call("", today) fails Problem {
    field: :code,
    ..,
  }
}

test "a date has to be real, recent enough, and not in the future" {
  received = each("", "2026-02-30", "0026-01-05", "2026-02-01")
  expect CallDraft { ..call_draft(), received }.to_call("", today) fails Problem {
    field: :date,
    ..,
  }
}

test "cartons are a whole number from one to a million" {
  cartons = each("", "0", "-5", "1.5", "1,200", "1000001", "99999999999999999999")
  draft = BatchDraft { ..BatchDraft.of(batch(3, 1)), cartons }
  expect draft.to_batch(today) fails Problem { field: :cartons, .. }
}

test "how many is a whole number from 1 to 99, and blank means 1" {
  (quantity, wanted) = each(("1", 1), ("99", 99), (" 4 ", 4), ("", 1), (" ", 1))
  expect CallDraft { ..call_draft(), quantity }.to_call("", today).quantity == wanted
}

test "any other number of pieces is refused" {
  quantity = each("0", "100", "-1", "2.5", "two", "1 2", "1e1", "99999999999999999999")
  expect CallDraft { ..call_draft(), quantity }.problem(today)?.field == :quantity
}

test "a code that can't be read is refused, with the reason" {
  (code, mistake) = each(
    ("2601023", date_code.Mistake.too_long),
    ("26010o", :stray_character),
    ("26010[3", :bad_choice),
    ("26010[?3]", :bad_choice),
    ("26010[3?]", :bad_choice),
  )

  expect CallDraft { ..call_draft(), code }.problem(today)
    == Problem { field: :code, message: mistake.message }
}

test "a code is tidied as it's typed, so it's the same when the call is edited" {
  typed = CallDraft { ..call_draft(), code: "26-01 [00][38]" }.to_call("", today)
  expect CallDraft.of(typed).code == "26010[38]"
}

test "a total needs a product, and a date that's real, recent enough, and not in the future" {
  draft = BatchDraft.of(batch(3, 1))
  expect BatchDraft { ..draft, product: "\u{a0}" }.problem(today)?.field == :product
  packed = each("", "2026-02-30", "0026-01-05", "2026-02-01")
  expect BatchDraft { ..draft, packed }.problem(today)?.field == :date
}
