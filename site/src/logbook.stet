// The log that's open, and what the page makes of it today. The clerk's own log is saved in the
// browser. The sample can be changed too, but only until the page is reloaded.
import locale
import storage
import time { Date }
import widgets/toasts
import ./rules/entries { Change, Entry }
import ./rules/overview { Overview }
import ./rules/report { Report }
import ./rules/sample

pub type Source = sample | own

live saved = storage.records<Entry>("log")
var sample_entries = Map.of(entries.entries_of(sample.sample_log()), entry => (entry.id(), entry))
var chosen_source: Source? = none
pub var local_today = local_date()

pub live is_loading = @saved.is_loading
pub live is_storage_unavailable = @saved.is_unavailable
pub live unreadable_count = @saved.unreadable.size

// The sample is only for someone who hasn't begun a log.
pub live source: Source = @chosen_source else (if @saved.all.is_empty() { :sample } else { :own })
pub live today = if @source == :sample { sample.today } else { @local_today }
pub live log = entries.log_of(stored_in(@source))
pub live choices = entries.choices_of(stored_in(@source))
pub live latest_report = Report(@log, @today)
pub live latest_overview = Overview(@latest_report, @choices)

fn local_date() -> Date { locale.local_date(Clock.now()) else time.date(Clock.now()) }

// A call desk leaves its page open overnight.
task follow_the_date {
  loop {
    await sleep(30s)
    @local_today = local_date()
  }
}

// Another tab's first entry mustn't swap the log under someone who's typing.
task settle_source {
  run while not @is_loading

  @chosen_source = @source
}

pub fn open(wanted: Source) { @chosen_source = wanted }

// Ids begin with the time, so that a day's calls sort in the order that they were logged.
pub fn new_call_id() -> Text { "{Clock.now().ms()}-{Random.below(1 << 48).hex(12)}" }

fn stored_in(place: Source) -> Map<Text, Entry> {
  if place == :sample { @sample_entries } else { @saved.all }
}

// Makes a change at once, and offers for a while to undo it.
pub action change(removed: List<Entry>, added: List<Entry>, notice: Text) {
  restart if running

  place = @source
  made = entries.changes(stored_in(place), removed, added)
  write(place, made)
  if await toasts.show_with_button(notice, "Undo") {
    write(place, entries.undoing(made, stored_in(place)))
  }
}

fn write(place: Source, made: [Change]) {
  if place == :sample {
    entries.apply(edit @sample_entries, made)
    return
  }

  for made_change in made {
    match made_change.after {
      some(entry) => @saved.set(made_change.id, entry)
      none => @saved.remove(made_change.id)
    }
  }
}
