// Importing and exporting CSV files.
import icons { Icon }
import locale
import uploads
import widgets/toasts
import ../logbook
import ../rules/entries { Entry }
import ../rules/log { Batch, Call, Log }
import ../rules/sheets

// A panel that takes a dropped file, with buttons to choose one and to export its table.
pub view TablePanel(title: Str, columns: Str, on.export, children: view()) {
  <uploads.DropZone class="panel" on.files={import_files(value)}>
    <header>
      <h2>{title}</h2>
      <uploads.FileButton class="small" accept=".csv,.tsv,.txt" on.files={import_files(value)}>
        <Icon name={icons.upload}/>"Import"
      </uploads.FileButton>
      <button class="small" on.click={on.export()}><Icon name={icons.download}/>"Export"</button>
    </header>
    children()
    <p class="hint">
      "Import takes a CSV file headed "
      <code>{columns}</code>
      ", with dates such as {logbook.today}."
    </p>
  </uploads.DropZone>
}

pub fn export_calls() { download(sheets.write_calls(logbook.log.calls), "calls") }

pub fn export_batches() {
  download(sheets.write_batches(logbook.log.batches), "packing")
}

fn download(text: Text, name: Str) {
  Files.download(Files.from_bytes("{name}-{logbook.today}.csv", "text/csv", text))
}

// Files that are chosen together make one change, since only the latest is shown and can be undone.
action import_files(files: List<File>) {
  queue if running

  source = logbook.source
  var texts = List<Text?>()
  for file in files { texts.push(await Files.read_text(file)) }

  var found = Import {}
  for at, file in files {
    if logbook.source != source {
      refuse(file, "The log was switched while it was being read.")
      continue
    }

    text = texts[at] else {
      refuse(file, "Save it as CSV in UTF-8.")
      continue
    }

    reading = sheets.read(text, logbook.today) catch bad {
      refuse(file, "Line {bad.line}: {bad.message}")
      continue
    }

    match reading.sheet {
      :calls(calls) => found.add_calls(calls, logbook.log)
      :batches(batches, idle_days) => found.add_batches(batches, idle_days, logbook.log)
    }

    found.tell_of(reading.unread)
  }

  if not found.notices.is_empty() {
    logbook.change(found.removed(logbook.log), found.added(), found.notices.join(" "))
  }
}

fn refuse(file: File, reason: Str) {
  toasts.show("Nothing was imported from {Files.name(file)}. {reason}", kind: :error, duration: 0s)
}

// What some files do to the log, with a sentence or two about each. A call's id may still be blank.
// The log's totals for `idle_days` are deleted, and then `batches` are stored.
data Import {
  calls: List<Call> = [],
  batches: List<Batch> = [],
  idle_days: Set<Text> = Set(),
  notices: List<Text> = [],
}

fn Import.add_calls(edit self, calls: [Call], log: Log) {
  fresh = sheets.unlogged(calls, log.calls + @calls)
  var notice = "Imported {fresh.size.with_noun("call", "calls")}"
  if fresh.size < calls.size {
    notice += ", and skipped {calls.size - fresh.size} already in the log"
  }

  @calls += fresh
  @notices.push("{notice}.")
}

fn Import.add_batches(edit self, batches: [Batch], idle_days: Set<Text>, log: Log) {
  standing = log.batches.filter(batch => not @idle_days.has(batch.id())) + @batches
  known = Set.of(standing.map(batch => batch.id()))
  replaced = batches.count(batch => known.has(batch.id()))
  deleted = known.count(id => idle_days.has(id))
  var notice = "Imported {batches.size.with_noun("total", "totals")}"
  if replaced > 0 { notice += ", replacing {replaced} already in the log" }
  if deleted > 0 { notice += ", and deleted {deleted} that the file gives as 0" }
  @batches = @batches.filter(batch => not idle_days.has(batch.id())) + batches
  for id in idle_days { _ = @idle_days.add(id) }
  @notices.push("{notice}.")
}

fn Import.tell_of(edit self, unread: [Text]) {
  match unread {
    [] => {}
    [only] => @notices.push("The column {only} wasn't read.")
    else => @notices.push("The columns {locale.list(unread)} weren't read.")
  }
}

fn Import.removed(self, log: Log) -> List<Entry> {
  log.batches.filter(batch => @idle_days.has(batch.id())).map(batch => Entry.batch(batch))
}

fn Import.added(self) -> List<Entry> {
  first_id = logbook.new_call_id()
  var calls = @calls
  for at, edit call in calls {
    if call.id.is_empty() { call.id = "{first_id}-{at.zero_pad(6)}" }
  }

  calls.map(call => Entry.call(call)) + @batches.map(batch => Entry.batch(batch))
}
