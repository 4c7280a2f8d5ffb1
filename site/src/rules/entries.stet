// The log as it's stored, with each entry under an id, and changes to it that can be undone.
import json { Json }
import ./log { Batch, Call, Log }

pub type Entry = call(Call) | batch(Batch)

pub Entry is Json

pub fn Entry.id(self) -> Text {
  match self {
    :call(call) => "call {call.id}"
    :batch(batch) => "batch {batch.id()}"
  }
}

pub fn entries_of(log: Log) -> List<Entry> {
  log.batches.map(batch => Entry.batch(batch)) + log.calls.map(call => Entry.call(call))
}

pub fn log_of(stored: Map<Text, Entry>) -> Log {
  var calls = List<Call>(), batches = List<Batch>()
  for _, entry in stored {
    match entry {
      :call(call) => calls.push(call)
      :batch(batch) => batches.push(batch)
    }
  }

  Log(calls, batches)
}

// What's under one id before and after. None means that nothing is.
pub data Change { id: Text, before: Entry?, after: Entry? }

// There's one change for each id. An entry that's added takes the place of any that has its id.
pub fn changes(stored: Map<Text, Entry>, removed: [Entry], added: [Entry]) -> List<Change> {
  var wanted = Map<Text, Entry?>()
  for entry in removed { wanted[entry.id()] = none }
  for entry in added { wanted[entry.id()] = entry }
  wanted.map((id, after) => Change { id, before: stored.get(id), after })
}

// An entry that has been changed again since, here or in another tab, is left alone.
pub fn undoing(made: [Change], stored: Map<Text, Entry>) -> List<Change> {
  made
    .filter(change => stored.get(change.id) == change.after)
    .map(change => Change { id: change.id, before: change.after, after: change.before })
}

pub fn apply(edit stored: Map<Text, Entry>, made: [Change]) {
  for change in made {
    match change.after {
      some(entry) => stored[change.id] = entry
      none => _ = stored.swap_remove(change.id)
    }
  }
}
