// The log as CSV files, for a backup or for figures that come from a spreadsheet.
import csv
import time { Date }
import unicode
import ./drafts { BatchDraft, CallDraft, Problem }
import ./log { Batch, Call }

const call_columns: List<Text> = ["date", "product", "part", "code", "note"]
const batch_columns: List<Text> = ["date", "product", "cartons"]

// Excel needs this to read letters outside ASCII.
const byte_order_mark = "\u{feff}"

// The calls have no ids yet.
pub type Sheet = calls(List<Call>) | batches(List<Batch>)

pub data BadSheet { line: Int, message: Text }

pub fn write_calls(calls: [Call]) -> Text {
  var out = csv.Writer.for_people(',', [:general, :words, :words, :codes, :words])
  out.write_row(call_columns)
  for call in calls {
    out.write_row(["{call.received}", call.product, call.part, "{call.code}", call.note])
  }

  "{byte_order_mark}{out.take_text()}"
}

pub fn write_batches(batches: [Batch]) -> Text {
  var out = csv.Writer.for_people(',', [:general, :words, :general])
  out.write_row(batch_columns)
  for batch in batches {
    out.write_row(["{batch.packed}", batch.product, "{batch.cartons}"])
  }

  "{byte_order_mark}{out.take_text()}"
}

// The headings say which kind of file it is. One bad row refuses it all, since a log that silently
// lacked some rows would give wrong rates.
pub fn read(text: Str, today: Date) -> Sheet fails BadSheet {
  (headings, rows) = rows_of(text) catch error {
    fail BadSheet { line: error.line, message: "It isn't valid CSV: {error.kind.message()}." }
  }

  if call_columns[..4].all(name => headings.has(name)) { return :calls(read_calls(rows, today)) }
  if batch_columns.all(name => headings.has(name)) { return :batches(read_batches(rows, today)) }
  message = "The headings should be date, product, part and code, or date, product and cartons."
  fail BadSheet { line: 1, message }
}

data Row { line: Int, cells: Map<Text, Text> }

fn Row.cell(self, heading: Str) -> Text { @cells.get(heading) else "" }

fn Row.refusal(self, problem: Problem) -> BadSheet {
  BadSheet { line: @line, message: problem.message }
}

fn rows_of(text: Str) -> (List<Text>, List<Row>) fails csv.ParseError {
  // Only the headings decide, since a note may be full of another separator.
  separator = csv.guess_separator(text.trim().cut('\n').0)
  repaired = csv.repair(text, separator)
  var reader = csv.named_reader(repaired, separator), rows = List<Row>()
  reader.rename_columns(name => name.trim().lower_ascii())
  while reader.next() {
    if reader.row.all(cell => cell.is_blank()) { continue }
    var cells = Map<Text, Text>()
    for at, name in reader.names { cells[name] = csv.unescape_formula(reader.row[at]) }
    rows.push(Row { line: reader.line, cells })
  }

  (reader.names, rows)
}

fn read_calls(rows: [Row], today: Date) -> List<Call> fails BadSheet {
  rows.map(row => {
    draft = CallDraft {
      received: row.cell("date"),
      product: row.cell("product"),
      part: row.cell("part"),
      code: row.cell("code"),
      note: row.cell("note"),
    }

    draft.to_call("", today) catch problem { fail row.refusal(problem) }
  })
}

// A day with no cartons isn't a packing day, so its row is passed over.
fn read_batches(rows: [Row], today: Date) -> List<Batch> fails BadSheet {
  var batches = List<Batch>(), ids = Set<Text>()
  for row in rows {
    draft = BatchDraft {
      packed: row.cell("date"),
      product: row.cell("product"),
      cartons: row.cell("cartons"),
    }

    if draft.cartons.trim() == "0" { continue }
    batch = draft.to_batch(today) catch problem { fail row.refusal(problem) }
    if not ids.add(batch.id()) {
      fail BadSheet { line: row.line, message: "This product already has a row for this day." }
    }

    batches.push(batch)
  }

  batches
}

// The calls in a file that the log doesn't have yet. Two customers can make the same complaint on
// one day, so each logged call accounts for just one row.
pub fn unlogged(incoming: [Call], logged: [Call]) -> List<Call> {
  var unmatched = Map<List<Text>, Int>(), fresh = List<Call>()
  for call in logged { unmatched.get_or_insert(likeness(call), 0) += 1 }
  for call in incoming {
    edit count = unmatched.get_or_insert(likeness(call), 0)
    if count > 0 { count -= 1 } else { fresh.push(call) }
  }

  fresh
}

fn likeness(call: Call) -> List<Text> {
  [
    "{call.received} {call.code}",
    unicode.name_key(call.product),
    unicode.name_key(call.part),
    call.note,
  ]
}
