import ./helpers { batch, call, day }

fn store(entries: [Entry]) -> Map<Text, Entry> { Map.of(entries, entry => (entry.id(), entry)) }

test "a second total for a day replaces the first" {
  var stored = store([:batch(batch(1, 10)), :batch(batch(1, 30, product: "Bed"))])
  apply(edit stored, changes(stored, [], [:batch(batch(1, 20))]))
  expect log_of(stored).batches == [batch(1, 30, product: "Bed"), batch(1, 20)]
}

test "a log that's stored comes back whole" {
  whole = Log(
    [Call { ..call(5, "26?1[38]2"), note: "Order 7" }, call(4, "")],
    [batch(1, 10)],
    kept_since: each(none, some(day(5))),
  )
  expect log_of(store(entries_of(whole))) == whole
}

test "a saved name with a no-break space stays as it is, beside the plain one" {
  totals_saved = [batch(1, 20, product: "Oak\u{a0}desk"), batch(1, 30, product: "Oak desk")]
  stored = store(totals_saved.map(it => Entry.batch(it)))
  expect log_of(stored).products() == ["Oak desk", "Oak\u{a0}desk"]
}

test "undoing leaves alone what has been changed since" {
  var stored = store([])
  first = changes(stored, [], [:batch(batch(1, 10)), :call(call(5, ""))])
  apply(edit stored, first)
  apply(edit stored, changes(stored, [], [:batch(batch(1, 20))]))
  apply(edit stored, undoing(first, stored))
  expect stored == store([:batch(batch(1, 20))])
}

type Few = Int where 1 <= it <= 3

fn totals(pairs: [(Few, Few)]) -> List<Entry> {
  pairs.map(((packed, cartons)) => Entry.batch(batch(packed, cartons)))
}

test "any change can be undone" (
  had: List<(Few, Few)>,
  removed: List<(Few, Few)>,
  added: List<(Few, Few)>,
) {
  var stored = store(totals(had))
  made = changes(stored, totals(removed), totals(added))
  apply(edit stored, made)
  apply(edit stored, undoing(made, stored))
  expect stored == store(totals(had))
}

test "an entry is read back as it was saved" {
  entry = Entry.call(call(5, "26?1[38]2"))
  expect json.decode<Entry>(json.encode(entry)) == entry
  expect json.encode(entry).contains(`"code":"26?1[38]2"`)
}

test "a call is saved with its quantity, and one that was saved with none asks for 1" (
  quantity: log.Quantity,
) {
  entry = Entry.call(Call { ..call(5, "260102"), quantity })
  saved = json.encode(entry)
  expect json.decode<Entry>(saved) == entry

  older = saved.replace(",\"quantity\":{quantity}", "")
  expect not older.contains("quantity") and json.decode<Entry>(older) == :call(call(5, "260102"))
}

test "a second choice about a product replaces the first, and neither changes the log" {
  added = Choice { part: "Hinge", product: "Desk", is_added: true }
  left_out = Choice { ..added, product: "desk", is_added: false }
  var stored = store([:call(call(5, "")), :choice(added)])
  apply(edit stored, changes(stored, [], [:choice(left_out)]))
  expect choices_of(stored) == [left_out] and log_of(stored) == Log([call(5, "")], [])
  expect json.decode<Entry>(json.encode(Entry.choice(left_out))) == :choice(left_out)
}
