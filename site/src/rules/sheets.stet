// The log as CSV files, for a backup or for figures that come from a spreadsheet.
import csv
import time { Date }
import unicode
import ./date_code { DateCode }
import ./drafts { BatchDraft, CallDraft, Problem, tidied }
import ./log { Batch, Call, are_one_name }

// A file of calls may leave out the last three of its columns, and a file of totals needs all.
const needed_call_columns: List<Text> = ["date", "product", "part", "code"]
const call_columns: List<Text> = needed_call_columns + ["note", "id", "quantity"]
const batch_columns: List<Text> = ["date", "product", "cartons"]

// The table and the form have their own words for a call's quantity.
const quantity_headings: List<Text> = ["quantity", "qty", "how many"]

// Excel needs this to read letters outside ASCII.
const byte_order_mark = "\u{feff}"

// A call's id is blank if its row has none. `idle_days` has the ids of the totals that are given
// as 0.
pub type Sheet = calls(List<Call>) | batches(List<Batch>, idle_days: Set<Text>)

// `unread` names the columns that were passed over, as the file has them.
pub data Reading { sheet: Sheet, unread: List<Text> }

pub data BadSheet { line: Int, message: Text }

pub fn write_calls(calls: [Call]) -> Text {
  var out = csv.Writer.for_people(',', [:general, :words, :words, :codes, :words, :codes, :general])
  out.write_row(call_columns)
  for call in calls { out.write_row(call_cells(call)) }
  "{byte_order_mark}{out.take_text()}"
}

pub fn write_batches(batches: [Batch]) -> Text {
  var out = csv.Writer.for_people(',', [:general, :words, :general])
  out.write_row(batch_columns)
  for batch in batches { out.write_row(batch_cells(batch)) }
  "{byte_order_mark}{out.take_text()}"
}

fn call_cells(call: Call) -> List<Text> {
  ["{call.received}", call.product, call.part, "{call.code}", call.note, call.id, "{call.quantity}"]
}

fn batch_cells(batch: Batch) -> List<Text> { ["{batch.packed}", batch.product, "{batch.cartons}"] }

// The cells that are exported for an entry are imported as that entry. Their trip through the csv
// library's writer and reader is only tested.
pub proof fn a_calls_row_reads_back(call: Call, line: Int, today: Date) {
  require drafts.is_tidy_call(call, today)

  row = Row.of(line, call_columns, call_cells(call))
  claim row.call_draft().to_call(call.id, today) == call and row.id() == unicode.trim(call.id)

  prove row.call_draft() == CallDraft.of(call)
  drafts.a_calls_draft_reads_back(call, today)
}

pub proof fn a_totals_row_reads_back(batch: Batch, line: Int, today: Date) {
  require drafts.is_tidy_batch(batch, today)

  row = Row.of(line, batch_columns, batch_cells(batch))
  claim not row.is_idle_day() and row.batch_draft().to_batch(today) == batch

  prove row.batch_draft() == BatchDraft.of(batch)
  drafts.a_totals_draft_reads_back(batch, today)
}

// The headings say which kind of file it is. One bad row refuses it all, since a log that silently
// lacked some rows would give wrong rates.
pub fn read(text: Str, today: Date) -> Reading fails BadSheet {
  file = typed_file_in(text) catch csv.ParseError(error) {
    fail BadSheet { line: error.line, message: "It isn't valid CSV: {error.kind.message()}." }
  }

  headings = file.headings()
  if headings.has("part") {
    missing = needed_call_columns.filter(name => not headings.has(name))
    if missing.is_empty() {
      sheet = Sheet.calls(read_calls(file.rows(), today))
      return Reading { sheet, unread: file.unread(call_columns) }
    }

    message = "It has a part heading, so it's a file of calls, but it has no heading for "
    fail BadSheet { line: 1, message: "{message}{missing.join(" or ")}." }
  }

  if batch_columns.all(name => headings.has(name)) {
    rows = file.rows()
    idle_days = read_idle_days(rows, today)
    sheet = Sheet.batches(read_batches(rows, idle_days, today), idle_days)
    return Reading { sheet, unread: file.unread(batch_columns) }
  }

  message = "The headings should be date, product, part and code, or date, product and cartons."
  fail BadSheet { line: 1, message }
}

// A file's headings and its rows that aren't blank, as they were typed.
data TypedFile { typed_headings: List<Text>, typed_rows: List<TypedRow> }

data TypedRow { line: Int, cells: List<Text> }

fn typed_file_in(text: Str) -> TypedFile fails csv.ParseError | BadSheet {
  // Only the headings decide, since a note may be full of another separator.
  separator = csv.guess_separator(text.trim().cut('\n').0)
  repaired = csv.repair(text, separator)
  var reader = csv.named_reader(repaired, separator)
  var file = TypedFile { typed_headings: reader.names, typed_rows: [] }
  refuse_repeated_headings(edit reader)
  while reader.next() {
    if reader.row.all(cell => cell.is_blank()) { continue }
    file.typed_rows.push(TypedRow { line: reader.line, cells: reader.row })
  }

  file
}

// Renaming fails if two columns are taken for one heading. The quantity's have a message of their
// own, since they may not look alike.
fn refuse_repeated_headings(edit reader: csv.Reader) fails csv.ParseError | BadSheet {
  if reader.names.count(name => heading_for(name) == "quantity") > 1 {
    fail BadSheet { line: 1, message: "Only one column can be headed quantity, Qty or How many." }
  }

  reader.rename_columns(heading_for)
}

// What a heading is taken for.
fn heading_for(typed: Str) -> Text {
  heading = typed.trim().lower_ascii()
  if quantity_headings.has(heading) { "quantity" } else { heading }
}

fn TypedFile.headings(self) -> List<Text> { @typed_headings.map(typed => heading_for(typed)) }

fn TypedFile.rows(self) -> List<Row> {
  headings = @headings()
  @typed_rows.map(row => {
    Row.of(row.line, headings, row.cells.map(cell => csv.unescape_formula(cell)))
  })
}

// A separator at the end of each line makes a column with no heading and no text, which isn't
// named.
fn TypedFile.unread(self, known: [Text]) -> List<Text> {
  var names = List<Text>()
  for at, typed in @typed_headings {
    if known.has(heading_for(typed)) { continue }
    name = unicode.trim(typed)
    if not name.is_empty() {
      names.push(name)
    } else if @typed_rows.any(row => not row.cells[at].is_blank()) {
      names.push("{at + 1} (with no heading)")
    }
  }

  names
}

data Row { line: Int, cells: Map<Text, Text> }

fn Row.of(line: Int, headings: [Text], cells: [Text]) -> Row {
  require cells.size == headings.size
  claim every at, heading in headings {
    if not headings[at + 1..].has(heading) { result.cells.get(heading) == cells[at] }
  }

  var row = Row { line, cells: Map() }
  for at, heading in headings { row.cells[heading] = cells[at] }
  row
}

fn Row.call_draft(self) -> CallDraft {
  CallDraft {
    received: @cell("date"),
    product: @cell("product"),
    part: @cell("part"),
    code: @cell("code"),
    note: @cell("note"),
    quantity: @cell("quantity"),
  }
}

fn Row.id(self) -> Text { unicode.trim(@cell("id")) }

fn Row.batch_draft(self) -> BatchDraft {
  BatchDraft { packed: @cell("date"), product: @cell("product"), cartons: @cell("cartons") }
}

// A day with no cartons isn't a packing day, so it has no total.
fn Row.is_idle_day(self) -> Bool { @cell("cartons").trim() == "0" }

fn Row.cell(self, heading: Str) -> Text { @cells.get(heading) else "" }

fn Row.refusal(self, problem: Problem) -> BadSheet {
  BadSheet { line: @line, message: problem.message }
}

fn read_calls(rows: [Row], today: Date) -> List<Call> fails BadSheet {
  claim succeeds
    == (have_own_ids(rows)
      and every row in rows { row.call_draft().to_call(row.id(), today) succeeds })
  claim if succeeds {
    result.size == rows.size
      and every at, row in rows { result[at] == row.call_draft().to_call(row.id(), today) }
  }

  var calls = List<Call>(), ids = Set<Text>()
  for at, row in rows {
    invariant every id: Text {
      ids.has(id) == (not id.is_empty() and rows[..at].any(it => it.id() == id))
    }

    call = row.call_draft().to_call(row.id(), today) catch problem { fail row.refusal(problem) }
    if not call.id.is_empty() and not ids.add(call.id) {
      fail BadSheet { line: row.line, message: "An earlier row has the same id." }
    }

    calls.push(call)
  }

  calls
}

spec fn have_own_ids(rows: [Row]) -> Bool {
  every later in 0..rows.size {
    every earlier in 0..later {
      rows[later].id().is_empty() or rows[earlier].id() != rows[later].id()
    }
  }
}

// A 0 with no product, or for a day that hasn't come, names no total, and is passed over.
fn read_idle_days(rows: [Row], today: Date) -> Set<Text> {
  Set.of(
    rows.filter(row => row.is_idle_day()).filter_map(row => row.batch_draft().target_id(today))
  )
}

fn read_batches(rows: [Row], idle_days: Set<Text>, today: Date) -> List<Batch> fails BadSheet {
  claim if succeeds {
    result.size == rows.count(row => not row.is_idle_day()) and every row in rows {
      row.is_idle_day() or result.has(row.batch_draft().to_batch(today))
    }
  }

  // No total takes the place of another from the same file, or of a 0.
  claim if succeeds { result.all(batch => not idle_days.has(batch.id())) }
  claim if succeeds {
    every later in 0..result.size {
      every earlier in 0..later { result[earlier].id() != result[later].id() }
    }
  }

  var batches = List<Batch>(), ids = Set<Text>()
  for row in rows {
    invariant every batch in batches { ids.has(batch.id()) }

    if row.is_idle_day() { continue }
    batch = row.batch_draft().to_batch(today) catch problem { fail row.refusal(problem) }
    if idle_days.has(batch.id()) {
      fail BadSheet { line: row.line, message: "Another row gives 0 for this product and day." }
    }

    if not ids.add(batch.id()) {
      fail BadSheet { line: row.line, message: "This product already has a row for this day." }
    }

    batches.push(batch)
  }

  batches
}

// The calls in a file that the log doesn't have yet. A row and a logged call that share an id are
// one call, however it's been corrected. The rest can only be matched by what they say.
pub fn unlogged(incoming: [Call], logged: [Call]) -> List<Call> {
  // A call that's in the log is never added again, or overwritten.
  claim every call in result { incoming.has(call) and not has_id_among(call, logged) }

  spec rows = incoming.filter(call => not has_id_among(call, logged))
  spec remaining = logged.filter(call => not has_id_among(call, incoming))
  claim every kind: Likeness {
    count_like(result, kind) == max(count_like(rows, kind) - count_like(remaining, kind), 0)
  }

  unlike(without_ids_of(incoming, logged), without_ids_of(logged, incoming))
}

spec fn has_id_among(call: Call, others: [Call]) -> Bool {
  not call.id.is_empty() and others.any(other => other.id == call.id)
}

fn without_ids_of(calls: [Call], others: [Call]) -> List<Call> {
  claim result == calls.filter(call => not has_id_among(call, others))

  ids = Set.of(others.map(other => other.id))
  calls.filter(call => call.id.is_empty() or not ids.has(call.id))
}

// Two customers can make the same complaint on one day, so each logged call accounts for one row.
fn unlike(incoming: [Call], logged: [Call]) -> List<Call> {
  claim result.all(call => incoming.has(call))
  claim every kind: Likeness {
    count_like(result, kind) == max(count_like(incoming, kind) - count_like(logged, kind), 0)
  }

  var unmatched = Map<Likeness, Int>(), fresh = List<Call>()
  for at, call in logged {
    invariant every kind: Likeness {
      (unmatched.get(kind) else 0) == count_like(logged[..at], kind)
    }

    unmatched.get_or_insert(likeness(call), 0) += 1
  }

  for at, call in incoming {
    invariant every kind: Likeness {
      spare = count_like(logged, kind) - count_like(incoming[..at], kind)
      (unmatched.get(kind) else 0) == max(spare, 0) and count_like(fresh, kind) == max(-spare, 0)
    }

    edit count = unmatched.get_or_insert(likeness(call), 0)
    if count > 0 { count -= 1 } else { fresh.push(call) }
  }

  fresh
}

spec fn count_like(calls: [Call], kind: Likeness) -> Int {
  calls.count(call => likeness(call) == kind)
}

// A row is only like a call that differs in nothing but its id and its spelling.
pub proof fn only_the_same_call_is_alike(one: Call, other: Call) {
  claim (likeness(one) == likeness(other))
    == (one.received == other.received
      and one.code == other.code
      and are_one_name(tidied(one.product), tidied(other.product))
      and are_one_name(tidied(one.part), tidied(other.part))
      and one.note == other.note
      and one.quantity == other.quantity)
}

data Likeness {
  received: Date,
  code: DateCode,
  product: Text,
  part: Text,
  note: Text,
  quantity: Int,
}

// A saved name may still have a no-break space, which its own row loses as it's read.
fn likeness(call: Call) -> Likeness {
  Likeness {
    received: call.received,
    code: call.code,
    product: unicode.name_key(tidied(call.product)),
    part: unicode.name_key(tidied(call.part)),
    note: call.note,
    quantity: call.quantity,
  }
}
