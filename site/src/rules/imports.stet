// What importing some files does to the log. They make one change, but each is judged as if those
// before it had been imported already.
import ./entries { Entry }
import ./log { Batch, Call, Log }
import ./sheets { Sheet }

// A call's id may still be blank. The log's totals for `idle_days` are deleted, and then `batches`
// are stored.
pub type Import { calls: List<Call>, batches: List<Batch>, idle_days: Set<Text> }

pub fn Import.new() -> Import { Import { calls: [], batches: [], idle_days: Set() } }

// What one file did. The totals that were `stored` include those that `replaced` another.
pub type Outcome =
  | calls(added: Int, skipped: Int)
  | batches(stored: Int, replaced: Int, deleted: Int)

pub fn Import.add(edit self, sheet: Sheet, log: Log) -> Outcome {
  match sheet {
    :calls(calls) => @add_calls(calls, log)
    :batches(batches, idle_days) => @add_batches(batches, idle_days, log)
  }
}

fn Import.add_calls(edit self, calls: [Call], log: Log) -> Outcome {
  fresh = sheets.unlogged(calls, log.calls + @calls)
  @calls += fresh
  :calls(added: fresh.size, skipped: calls.size - fresh.size)
}

fn Import.add_batches(edit self, batches: [Batch], idle_days: Set<Text>, log: Log) -> Outcome {
  standing = log.batches.filter(batch => not @idle_days.has(batch.id())) + @batches
  known = Set.of(standing.map(batch => batch.id()))
  @batches = @batches.filter(batch => not idle_days.has(batch.id())) + batches
  for id in idle_days { _ = @idle_days.add(id) }
  :batches(
    stored: batches.size,
    replaced: batches.count(batch => known.has(batch.id())),
    deleted: known.count(id => idle_days.has(id)),
  )
}

pub fn Import.removed(self, log: Log) -> List<Entry> {
  log.batches.filter(batch => @idle_days.has(batch.id())).map(batch => Entry.batch(batch))
}

// The calls that came with no id are numbered from `new_id`, in the order that they came.
pub fn Import.added(self, new_id: Str) -> List<Entry> {
  var calls = @calls
  for at, edit call in calls {
    if call.id.is_empty() { call.id = "{new_id}-{at.zero_pad(6)}" }
  }

  calls.map(call => Entry.call(call)) + @batches.map(batch => Entry.batch(batch))
}
