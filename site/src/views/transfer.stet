// Importing and exporting CSV files.
import icons { Icon }
import uploads
import widgets/toasts
import ../logbook
import ../rules/entries { Entry }
import ../rules/log { Batch, Call }
import ../rules/sheets

// A panel that takes a dropped file, with buttons to choose one and to export its table.
pub view TablePanel(title: Str, columns: Str, on.export, children: view()) {
  <uploads.DropZone class="panel" on.files={for file in value { import_file(file) }}>
    <header>
      <h2>{title}</h2>
      <uploads.FileButton
        class="small"
        accept=".csv,.tsv,.txt"
        on.files={for file in value { import_file(file) }}
      >
        <Icon name={icons.upload}/>"Import"
      </uploads.FileButton>
      <button class="small" on.click={on.export()}><Icon name={icons.download}/>"Export"</button>
    </header>
    children()
    <p class="hint">
      "Import takes a CSV file headed "
      <code>{columns}</code>
      ", with dates such as {logbook.today}."
    </p>
  </uploads.DropZone>
}

pub fn export_calls() { download(sheets.write_calls(logbook.log.calls), "calls") }

pub fn export_batches() {
  download(sheets.write_batches(logbook.log.batches), "packing")
}

fn download(text: Text, name: Str) {
  Files.download(Files.from_bytes("{name}-{logbook.today}.csv", "text/csv", text))
}

action import_file(file: File) {
  queue if running

  source = logbook.source
  text = await Files.read_text(file) else {
    refuse(file, "Save it as CSV in UTF-8.")
    return
  }

  if logbook.source != source {
    refuse(file, "The log was switched while it was being read.")
    return
  }

  sheet = sheets.read(text, logbook.today) catch bad {
    refuse(file, "Line {bad.line}: {bad.message}")
    return
  }

  match sheet {
    :calls(calls) => import_calls(calls)
    :batches(batches) => import_batches(batches)
  }
}

fn refuse(file: File, reason: Str) {
  toasts.show("Nothing was imported from {Files.name(file)}. {reason}", kind: :error, duration: 0s)
}

fn import_calls(calls: [Call]) {
  fresh = sheets.unlogged(calls, logbook.log.calls)
  first_id = logbook.new_call_id()
  added = List.filled_by(fresh.size, at => Entry.call(Call {
    ..fresh[at],
    id: "{first_id}-{at.zero_pad(6)}",
  }))

  var notice = "Imported {fresh.size.with_noun("call", "calls")}"
  if fresh.size < calls.size {
    notice += ", and skipped {calls.size - fresh.size} already in the log"
  }

  logbook.change([], added, "{notice}.")
}

fn import_batches(batches: [Batch]) {
  known = Set.of(logbook.log.batches.map(batch => batch.id()))
  replaced = batches.count(batch => known.has(batch.id()))
  var notice = "Imported {batches.size.with_noun("total", "totals")}"
  if replaced > 0 { notice += ", replacing {replaced} already in the log" }
  logbook.change([], batches.map(batch => Entry.batch(batch)), "{notice}.")
}
