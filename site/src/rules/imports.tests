import ./helpers { batch, call }

test "a call that an earlier file added is skipped, and one with no id is given one" {
  (named, unnamed) = (call(9, "260102"), Call { ..call(9, "260103"), id: "" })
  log = Log([], [])
  var files = Import()
  expect files.add(:calls([named]), log) == :calls(added: 1, skipped: 0)
  expect files.add(:calls([named, unnamed]), log) == :calls(added: 1, skipped: 1)
  expect files.added("new") == [Entry.call(named), :call(Call { ..unnamed, id: "new-000001" })]
}

test "a 0 deletes the log's total or an earlier file's, and a later total then replaces nothing" {
  log = Log([], [batch(1, 10), batch(2, 10)])
  var files = Import()
  expect files.add(:batches([batch(2, 20), batch(3, 20)], Set()), log)
    == :batches(stored: 2, replaced: 1, deleted: 0)

  idle_days = Set.of([1, 3, 4].map(packed => batch(packed, 1).id()))
  expect files.add(:batches([], idle_days), log) == :batches(stored: 0, replaced: 0, deleted: 2)
  expect files.add(:batches([batch(1, 30)], Set()), log)
    == :batches(stored: 1, replaced: 0, deleted: 0)

  expect files.removed(log) == [Entry.batch(batch(1, 10))]
  expect files.added("new") == [Entry.batch(batch(2, 20)), :batch(batch(1, 30))]
}
