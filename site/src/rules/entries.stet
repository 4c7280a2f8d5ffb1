// The log as it's stored, with each entry under an id, and changes to it that can be undone.
import json { Json }
import time { Date }
import unicode
import ./choices { Choice }
import ./log { Batch, Call, Log, batch_by_keys, call_by_keys }

pub type Entry = call(Call) | batch(Batch) | kept_since(Date) | choice(Choice)

pub Entry is Json

pub fn Entry.id(self) -> Text {
  match self {
    :call(call) => "call {call.id}"
    :batch(batch) => "batch {batch.id()}"
    :kept_since(_) => "kept since"
    :choice(choice) => "choice {choice.id()}"
  }
}

// An entry can only take the place of the same call, of the same product's total for that day, of
// the log's start, or of the choice about the same part and product.
pub proof fn ids_tell_entries_apart(one: Entry, other: Entry) {
  claim (one.id() == other.id()) == match (one, other) {
    (:call(first), :call(second)) => first.id == second.id
    (:batch(first), :batch(second)) => first.packed == second.packed
      and unicode.name_key(first.product) == unicode.name_key(second.product)
    (:kept_since(_), :kept_since(_)) => true
    (:choice(first), :choice(second)) =>
      log.are_one_name(first.part, second.part) and log.are_one_name(first.product, second.product)
    else => false
  }
}

pub fn entries_of(log: Log) -> List<Entry> {
  var all = log.batches.map(batch => Entry.batch(batch)) + log.calls.map(call => Entry.call(call))
  if log.kept_since is some(since) { all.push(:kept_since(since)) }
  all
}

pub fn log_of(stored: Map<Text, Entry>) -> Log {
  claim result.calls.size == stored.values().count(entry => entry is :call(_))
  claim result.batches.size == stored.values().count(entry => entry is :batch(_))
  claim is_permutation(
    result.calls.map(call_by_keys),
    stored.values().filter_map(call_in).map(call_by_keys),
  )
  claim is_permutation(
    result.batches.map(batch_by_keys),
    stored.values().filter_map(batch_in).map(batch_by_keys),
  )
  claim result.kept_since == stored.values().filter_map(start_in).last()

  var calls = List<Call>(), batches = List<Batch>(), starts = List<Date>()
  for _, entry in stored {
    match entry {
      :call(call) => calls.push(call)
      :batch(batch) => batches.push(batch)
      :kept_since(since) => starts.push(since)
      :choice(_) => {}
    }
  }

  prove calls == stored.values().filter_map(call_in)
    and batches == stored.values().filter_map(batch_in)
    and starts == stored.values().filter_map(start_in)
  Log(calls, batches, kept_since: starts.last())
}

// The choices are kept out of the Log, so that they can't change a product's own finding.
pub fn choices_of(stored: Map<Text, Entry>) -> List<Choice> {
  claim every choice: Choice { result.has(choice) == stored.values().has(:choice(choice)) }

  var found = List<Choice>()
  for _, entry in stored {
    if entry is :choice(choice) { found.push(choice) }
  }

  found
}

spec fn call_in(entry: Entry) -> Call? {
  if entry is :call(call) { call } else { none }
}

spec fn batch_in(entry: Entry) -> Batch? {
  if entry is :batch(batch) { batch } else { none }
}

spec fn start_in(entry: Entry) -> Date? {
  if entry is :kept_since(since) { since } else { none }
}

// What's under one id before and after. None means that nothing is.
pub data Change { id: Text, before: Entry?, after: Entry? }

// There's one change for each id. An entry that's added takes the place of any that has its id.
pub fn changes(stored: Map<Text, Entry>, removed: [Entry], added: [Entry]) -> List<Change> {
  claim every change in result { change.before == stored.get(change.id) }
  claim every one in result {
    every other in result { one.id != other.id or one == other }
  }

  // Nothing is touched but what's named.
  claim every id: Text {
    entry_after(stored, result, id) == match added.last_where(entry => entry.id() == id) {
      some(entry) => some(entry)
      none => if removed.any(entry => entry.id() == id) { none } else { stored.get(id) }
    }
  }

  var wanted = Map<Text, Entry?>()
  for at, entry in removed {
    invariant every id: Text { wanted.has(id) == removed[..at].any(it => it.id() == id) }
    invariant every _, after in wanted { after is none }

    wanted[entry.id()] = none
  }

  for at, entry in added {
    invariant every id: Text {
      wanted.has(id) == (removed.any(it => it.id() == id) or added[..at].any(it => it.id() == id))
    }

    invariant every id, after in wanted { after == added[..at].last_where(it => it.id() == id) }

    wanted[entry.id()] = entry
  }

  wanted.map((id, after) => Change { id, before: stored.get(id), after })
}

// An entry that has been changed again since, here or in another tab, is left alone.
pub fn undoing(made: [Change], stored: Map<Text, Entry>) -> List<Change> {
  made
    .filter(change => stored.get(change.id) == change.after)
    .map(change => Change { id: change.id, before: change.after, after: change.before })
}

// Whatever has happened since a change, undoing it puts back each entry that's still as the change
// left it, and touches no other. So if nothing has happened, the log is just as it was.
pub proof fn undoing_restores(
  before: Map<Text, Entry>,
  removed: [Entry],
  added: [Entry],
  now: Map<Text, Entry>,
  id: Text,
) {
  made = changes(before, removed, added)
  is_as_left = now.get(id) == entry_after(before, made, id)
  claim entry_after(now, undoing(made, now), id)
    == if is_as_left { before.get(id) } else { now.get(id) }
}

// What's under an id once some changes have been made.
spec fn entry_after(stored: Map<Text, Entry>, made: [Change], id: Text) -> Entry? {
  match made.last_where(change => change.id == id) {
    some(change) => change.after
    none => stored.get(id)
  }
}

pub fn apply(edit stored: Map<Text, Entry>, made: [Change]) {
  claim every id: Text { stored.get(id) == entry_after(old stored, made, id) }

  for change in made {
    match change.after {
      some(entry) => stored[change.id] = entry
      none => _ = stored.swap_remove(change.id)
    }
  }
}
