// Importing and exporting CSV files.
import icons { Icon }
import locale
import uploads
import widgets/toasts
import ../logbook
import ../rules/imports { Import, Outcome }
import ../rules/sheets

// A panel that takes a dropped file, with buttons to choose one and to export its table.
pub view TablePanel(title: Str, columns: Str, on.export, children: view()) {
  <uploads.DropZone class="panel" on.files={import_files(value)}>
    <header>
      <h2>{title}</h2>
      <uploads.FileButton class="small" accept=".csv,.tsv,.txt" on.files={import_files(value)}>
        <Icon name={icons.upload}/>"Import"
      </uploads.FileButton>
      <button class="small" on.click={on.export()}><Icon name={icons.download}/>"Export"</button>
    </header>
    children()
    <p class="hint">
      "Import takes a CSV file headed "
      <code>{columns}</code>
      ", with dates such as {logbook.today}."
    </p>
  </uploads.DropZone>
}

pub fn export_calls() { download(sheets.write_calls(logbook.log.calls), "calls") }

pub fn export_batches() {
  download(sheets.write_batches(logbook.log.batches), "packing")
}

fn download(text: Text, name: Str) {
  Files.download(Files.from_bytes("{name}-{logbook.today}.csv", "text/csv", text))
}

// Files that are chosen together make one change, since only the latest is shown and can be undone.
action import_files(files: List<File>) {
  queue if running

  source = logbook.source
  var texts = List<Text?>()
  for file in files { texts.push(await Files.read_text(file)) }

  var found = Import(), notices = List<Text>()
  for at, file in files {
    if logbook.source != source {
      refuse(file, "The log was switched while it was being read.")
      continue
    }

    text = texts[at] else {
      refuse(file, "Save it as CSV in UTF-8.")
      continue
    }

    reading = sheets.read(text, logbook.today) catch bad {
      refuse(file, "Line {bad.line}: {bad.message}")
      continue
    }

    notices.push(notice_of(found.add(reading.sheet, logbook.log)))
    if unread_notice(reading.unread) is some(notice) { notices.push(notice) }
  }

  if not notices.is_empty() {
    logbook.change(
      found.removed(logbook.log),
      found.added(logbook.new_call_id()),
      notices.join(" "),
    )
  }
}

fn refuse(file: File, reason: Str) {
  toasts.show("Nothing was imported from {Files.name(file)}. {reason}", kind: :error, duration: 0s)
}

fn notice_of(outcome: Outcome) -> Text {
  var notice = "Imported "
  match outcome {
    :calls(added, skipped) => {
      notice += added.with_noun("call", "calls")
      if skipped > 0 { notice += ", and skipped {skipped} already in the log" }
    }
    :batches(stored, replaced, deleted) => {
      notice += stored.with_noun("total", "totals")
      if replaced > 0 { notice += ", replacing {replaced} already in the log" }
      if deleted > 0 { notice += ", and deleted {deleted} that the file gives as 0" }
    }
  }

  "{notice}."
}

fn unread_notice(unread: [Text]) -> Text? {
  match unread {
    [] => none
    [only] => "The column {only} wasn't read."
    else => "The columns {locale.list(unread)} weren't read."
  }
}
