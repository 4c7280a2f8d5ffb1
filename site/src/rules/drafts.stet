// Turns what was typed, or what a file holds, into a call or a packing total.
import time { Date }
import unicode
import ./date_code
import ./log { Batch, Call, Cartons, Quantity, max_cartons, max_quantity }

// A date code has only two digits for the year, and an earlier date is surely a slip.
const earliest_year = 2000

pub data CallDraft {
  received: Text = "",
  product: Text = "",
  part: Text = "",
  code: Text = "",
  note: Text = "",
  quantity: Text = "1",
}

pub data BatchDraft { packed: Text = "", product: Text = "", cartons: Text = "" }

pub type Field = date | product | part | code | quantity | cartons

pub data Problem { field: Field, message: Text }

pub fn CallDraft.of(call: Call) -> CallDraft {
  CallDraft {
    received: "{call.received}",
    product: call.product,
    part: call.part,
    code: "{call.code}",
    note: call.note,
    quantity: "{call.quantity}",
  }
}

pub fn BatchDraft.of(batch: Batch) -> BatchDraft {
  BatchDraft { packed: "{batch.packed}", product: batch.product, cartons: "{batch.cartons}" }
}

pub fn CallDraft.is_idle(self) -> Bool {
  @product.is_blank()
    and @part.is_blank()
    and @code.is_blank()
    and @note.is_blank()
    and @quantity.trim() is "" | "1"
}

// The product doesn't count, since it stays in the form from one total to the next.
pub fn BatchDraft.is_idle(self) -> Bool { @cartons.is_blank() }

pub fn CallDraft.to_call(self, id: Str, today: Date) -> Call fails Problem {
  claim if succeeds {
    result.id == id
      and result.product == tidied(@product)
      and result.part == tidied(@part)
      and result.code == date_code.parse(@code)
      and some(Int(result.quantity)) == typed_quantity(@quantity)
      and "{result.received}" == @received.trim()
      and result.received.year >= 2000
      and result.received <= today
  }

  tested claim if succeeds { is_tidy_call(result, today) }

  product = read_name(@product, :product)
  part = read_name(@part, :part)
  quantity = read_quantity(@quantity)
  code = date_code.parse(@code) catch mistake {
    fail Problem { field: :code, message: mistake.message }
  }

  received = read_date(@received, today)
  Call { id, received, product, part, code, note: unicode.trim(@note), quantity }
}

pub fn CallDraft.problem(self, today: Date) -> Problem? {
  _ = @to_call("", today) catch found { return found }
  none
}

pub fn BatchDraft.to_batch(self, today: Date) -> Batch fails Problem {
  claim if succeeds {
    result.product == tidied(@product)
      and @cartons.trim().to_int() == some(Int(result.cartons))
      and "{result.packed}" == @packed.trim()
      and result.packed.year >= 2000
      and result.packed <= today
  }

  tested claim if succeeds { is_tidy_batch(result, today) }

  product = read_name(@product, :product)
  packed = read_date(@packed, today)
  cartons = Cartons.of(@cartons.trim().to_int() else 0) else {
    message = "Give the cartons in plain digits, from 1 to {max_cartons}."
    fail Problem { field: :cartons, message }
  }

  Batch { packed, product, cartons }
}

pub fn BatchDraft.problem(self, today: Date) -> Problem? {
  _ = @to_batch(today) catch found { return found }
  none
}

// Where the total would be stored, which is known before its cartons have been typed.
pub fn BatchDraft.target_id(self, today: Date) -> Text? {
  batch = BatchDraft { ..self, cartons: "1" }.to_batch(today) catch _ { return none }
  batch.id()
}

// Whether an entry is one that a form or a file could have given by today.
pub spec fn is_tidy_call(call: Call, today: Date) -> Bool {
  is_tidy_name(call.product)
    and is_tidy_name(call.part)
    and call.code.is_tidy()
    and unicode.trim(call.note) == call.note
    and call.received.year >= 2000
    and call.received <= today
}

pub spec fn is_tidy_batch(batch: Batch, today: Date) -> Bool {
  is_tidy_name(batch.product) and batch.packed.year >= 2000 and batch.packed <= today
}

spec fn is_tidy_name(name: Str) -> Bool { not name.is_empty() and tidied(name) == name }

// An entry that's opened for editing, and saved as it is, doesn't change.
pub proof fn a_calls_draft_reads_back(call: Call, today: Date) {
  require is_tidy_call(call, today)
  claim CallDraft.of(call).to_call(call.id, today) == call

  date_code.text_reads_back(call.code)
}

// Whatever else an edit changes, the call keeps its quantity.
pub proof fn an_edit_keeps_the_quantity(call: Call, edited: CallDraft, today: Date) {
  require edited.quantity == CallDraft.of(call).quantity
  claim if edited.to_call(call.id, today) returns saved { saved.quantity == call.quantity }
}

pub proof fn a_totals_draft_reads_back(batch: Batch, today: Date) {
  require is_tidy_batch(batch, today)
  claim BatchDraft.of(batch).to_batch(today) == batch
}

pub fn tidied(name: Str) -> Text {
  words = unicode.split_where(unicode.trim(name), letter => letter.is_space())
  words.filter(word => not word.is_empty()).join(" ")
}

fn read_name(text: Str, field: Field) -> Text fails Problem {
  name = tidied(text)
  if name.is_empty() {
    fail Problem { field, message: "Say which {field.name} it was." }
  }

  name
}

spec fn typed_quantity(text: Str) -> Int? {
  if text.trim().is_empty() { 1 } else { text.trim().to_int() }
}

fn read_quantity(text: Str) -> Quantity fails Problem {
  claim succeeds == (typed_quantity(text) is some(number) and 1 <= number <= 99)
  claim if succeeds { typed_quantity(text) == some(Int(result)) }

  digits = text.trim()
  if digits.is_empty() { return 1 }
  Quantity.of(digits.to_int() else 0) else {
    message = "Give how many in plain digits, from 1 to {max_quantity}."
    fail Problem { field: :quantity, message }
  }
}

pub fn read_date(text: Str, today: Date) -> Date fails Problem {
  claim succeeds == (Date.parse(text.trim()) is some(date) and date.year >= 2000 and date <= today)
  claim if succeeds { Date.parse(text.trim()) == result }

  date = Date.parse(text.trim())
    else fail Problem { field: :date, message: "Give a whole date, such as {today}." }

  if date > today {
    fail Problem { field: :date, message: "That day hasn't come yet." }
  }

  if date.year < earliest_year { fail Problem { field: :date, message: "Check the year." } }
  date
}
