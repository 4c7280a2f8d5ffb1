import ./date_code { Mark }
import ./helpers { batch, call, day }

const today = day(99)

// For a file whose columns are all read, as an export's are.
fn sheet_in(text: Str) -> Sheet fails BadSheet {
  reading = read(text, today)
  expect reading.unread.is_empty()
  reading.sheet
}

test "exported totals are read back, whatever the product is called" {
  product = each("Desk", "=SUM(A1)", "007", "Bord \"Öl\"; 2,5 m", "'tis")
  batches: List<Batch> = [batch(1, 1200, product: product), batch(2, 5, product: product)]
  expect sheet_in(write_batches(batches)) == :batches(batches, Set())
}

test "exported calls are read back, whatever their note says" (note: Text) {
  calls: List<Call> = [Call { ..call(9, "26?1[38]2"), id: "", note: unicode.trim(note) }]
  expect sheet_in(write_calls(calls)) == :calls(calls)
}

// Whatever CSV or a spreadsheet treats specially, and spaces that ASCII doesn't have.
const awkward: List<Text> = [
  "a", "Ö", "0", "12", ",", ";", "|", "\t", "\"", "'", "=", "+", "-", "@", "\\", " ", "\r", "\n",
  "\u{a0}", "\u{feff}", "\u{200b}", "\u{0}", "sep=",
]

type Typing = List<u8> where it.size <= 5

data Typed {
  product: Typing,
  part: Typing,
  note: Typing,
  marks: [Mark; 6],
  days_ago: u8,
  cartons: log.Cartons,
  quantity: log.Quantity,
}

fn text_of(typing: [u8]) -> Text { typing.map(key => awkward[Int(key) % awkward.size]).join("") }

test "any calls that the form takes are imported as they were exported, and only once" (
  forms: List<Typed>,
) {
  calls = forms.filter_map(form => {
    draft = CallDraft {
      received: "{day(99 - form.days_ago)}",
      product: text_of(form.product),
      part: text_of(form.part),
      code: "{DateCode { marks: form.marks.map(mark => mark) }}",
      note: text_of(form.note),
      quantity: "{form.quantity}",
    }

    draft.to_call("", today) catch _ { none }
  })

  expect sheet_in(write_calls(calls)) == :calls(calls)

  // The log gives them ids, and may spell their names another way.
  logged = List.filled_by(calls.size, at => Call { ..calls[at], id: "{at}" })
  expect unlogged(calls, log.Log(logged, []).calls).is_empty()
}

test "any totals that the form takes are imported as they were exported" (forms: List<Typed>) {
  typed = forms.filter_map(form => {
    packed = "{day(99 - form.days_ago)}"
    draft = BatchDraft { packed, product: text_of(form.product), cartons: "{form.cartons}" }
    draft.to_batch(today) catch _ { none }
  })

  batches = Map.of(typed, it => (it.id(), it)).values()
  expect sheet_in(write_batches(batches)) == :batches(batches, Set())
}

test "a spreadsheet won't take an exported code or name for a number, or a note for a formula" {
  exported = write_calls([Call { ..call(9, "060102", product: "007"), id: "000123", note: "=1+1" }])
  expect exported.lines()[1] == `"2026-01-10","'007","Hinge","'060102","'=1+1","'000123","1"`
}

test "semicolons in a note aren't taken for the file's separator" {
  calls: List<Call> = [Call { ..call(9, "260102"), id: "", note: ";\n;\n;a" }]
  expect sheet_in(write_calls(calls)) == :calls(calls)
}

test "a spreadsheet's own layout is understood" {
  text = "Cartons;Shift; Date ;PRODUCT\r\n40;early;2026-01-02;Desk\r\n0;;2026-01-03;Desk\r\n;;;\r\n"
  sheet = Sheet.batches([batch(1, 40)], Set.of([batch(2, 1).id()]))
  expect read(text, today) == Reading { sheet, unread: ["Shift"] }
}

test "a 0 and a total for one product and day refuse the file, in either order" {
  (head, idle, busy) = ("date,product,cartons\n", "2026-01-02,Desk,0\n", "2026-01-02,desk,150\n")
  expect read("{head}{idle}{busy}", today) fails BadSheet { line: 3, .. }
  expect read("{head}{busy}{idle}", today) fails BadSheet { line: 2, .. }
  expect sheet_in("{head}{idle}{idle}") == :batches([], Set.of([batch(1, 1).id()]))
}

test "a 0 that names no total is passed over, as for the days that a sheet has yet to fill in" {
  expect sheet_in("date,product,cartons\n2026-12-31,Desk,0\n,,0") == :batches([], Set())
}

test "a bad file is refused, with the line that's at fault" {
  head = "date,product,cartons\n2026-01-02,Desk,40\n"
  expect read("{head}3/1/2026,Desk,40", today) fails BadSheet { line: 3, .. }
  expect read("{head}2026-01-02,desk,15", today) fails BadSheet { line: 3, .. }
  expect read("{head}2026-01-03,Desk", today) fails BadSheet { line: 3, .. }
  expect read("date,product,part,code\n2026-01-02,Desk,Hinge,26", today) fails BadSheet {
    line: 2,
    ..,
  }

  expect read("name,age\nAda,36", today) fails BadSheet { line: 1, .. }
  expect read("", today) fails BadSheet { line: 1, .. }
}

test "whatever its headings, a file is only read as the kind that it's plainly meant to be" {
  row = [
    ("date", "2026-01-02"), ("product", "Desk"), ("part", "Hinge"), ("code", "260101"),
    ("cartons", "1"), ("note", "Order 7"),
  ].filter(_ => each(false, true))
  headings = row.map(cell => cell.0)
  text = "{headings.join(",")}\n{row.map(cell => cell.1).join(",")}"
  sheet: Sheet? = read(text, today).sheet catch _ { none }

  is_dated = headings.has("date") and headings.has("product")
  expect (sheet is some(:calls(_))) == (is_dated and headings.has("part") and headings.has("code"))
  expect (sheet is some(:batches(_, _)))
    == (is_dated and headings.has("cartons") and not headings.has("part"))
}

test "each logged call accounts for one row of a file" {
  same = Call { ..call(9, "260102"), id: "" }
  incoming = [same, same, same, call(9, "260103")]
  logged = [call(9, "260102", part: "HINGE"), same]
  expect unlogged(incoming, logged) == [same, call(9, "260103")]
}

test "a row with no id isn't taken for a call that asks for another number" {
  logged = call(9, "260102")
  row = Call { ..logged, id: "", quantity: 4 }
  expect unlogged([row], [logged]) == [row]
  expect unlogged([row], [Call { ..logged, quantity: 4 }]).is_empty()
}

fn quantities_in(text: Str) -> List<Int> {
  :calls(calls) = sheet_in(text) else panic("those were calls")
  calls.map(it => Int(it.quantity))
}

test "a blank quantity means 1, and a bad one refuses the file at its line" {
  row = "2026-01-10,Bed,Hinge,260102"
  head = "date,product,part,code,quantity\n{row},3\n{row},"
  expect quantities_in(head) == [3, 1]
  expect read("{head}{each("0", "100", "-1", "2.5", "two")}", today) fails BadSheet { line: 3, .. }
}

test "any one of the three headings gives the quantity, and any two refuse the file" {
  (one, other) = (each("quantity", " Qty", "HOW MANY"), each("Quantity", "qty", "How many"))
  (head, row) = ("date,product,part,code", "2026-01-10,Bed,Hinge,260102")
  expect quantities_in("{head},{one}\n{row},8") == [8]
  expect read("{one},{head},{other}\n8,{row},8", today) fails BadSheet { line: 1, .. }
}

test "a column with no heading is named by its place, unless it's empty too" {
  text = "date,,product,cartons, Qty ,,Shift\n2026-01-02,,Desk,40,3,,\n2026-01-03,late,Desk,40,3, ,"
  expect read(text, today).unread == ["2 (with no heading)", "Qty", "Shift"]
}

test "a cell beyond the last heading refuses the file" {
  expect read("date,product,cartons\n2026-01-02,Desk,40,3", today) fails BadSheet { line: 2, .. }
}

test "a file that was exported before calls had a quantity asks for 1 in each" {
  rows = [
    "\u{feff}date,product,part,code,note,id",
    `"2026-01-10","Bed","Hinge","260102","","'000123"`,
    `"2026-01-11","Bed","Hinge","'26010?","Order 7","'1784894400000-00a1b2c3d4e5"`,
  ]
  expect quantities_in(rows.join("\r\n")) == [1, 1]
}

test "a logged call that one row names by its id doesn't also account for another" {
  logged = Call { ..call(9, "260102"), id: "a" }
  other = Call { ..logged, id: each("", "b") }
  expect unlogged([other, logged], [logged]) == [other]
  expect unlogged([other], [logged]).is_empty()
}

test "a saved call with a no-break space isn't duplicated by its own row, even one with no id" {
  saved = call(9, "260102", product: "Oak\u{a0}desk", part: "Cam\u{a0}lock")
  backup = write_calls([Call { ..saved, id: each("", saved.id) }])
  :calls(incoming) = sheet_in(backup) else panic("those were calls")
  expect incoming[0].product == "Oak desk" and unlogged(incoming, [saved]).is_empty()
}

test "ids may be blank, but the same one twice refuses the file" {
  row = "2026-01-10,Desk,Hinge,260102"
  head = "date,product,part,code,id\n{row}, a \n{row},\n{row}, \n"
  calls = ["a", "", ""].map(id => Call { ..call(9, "260102"), id })
  expect sheet_in(head) == :calls(calls)
  expect read("{head}2026-01-11,Bed,Knob,,a", today) fails BadSheet { line: 5, .. }
}

test "any id that a file gave is exported and read back" (typing: Typing) {
  calls: List<Call> = [Call { ..call(9, "260102"), id: unicode.trim(text_of(typing)) }]
  expect sheet_in(write_calls(calls)) == :calls(calls)
}

// There are so few kinds of call that many are alike, and a correction may make one like another.
data Sketch { is_later: Bool, is_smudged: Bool, is_dowel: Bool, has_note: Bool, is_pair: Bool }
type Fate = kept | corrected(Sketch) | deleted

fn Sketch.call(self, id: Int) -> Call {
  received = if @is_later { 10 } else { 9 }
  stamp = if @is_smudged { "26010?" } else { "260102" }
  part = if @is_dowel { "Dowel" } else { "Hinge" }
  Call {
    ..call(received, stamp, part: part),
    id: "{id}",
    note: if @has_note { "Late" } else { "" },
    quantity: if @is_pair { 2 } else { 1 },
  }
}

test "whatever has happened since an export, importing it adds just the calls that were deleted" (
  histories: List<(Sketch, Fate)>,
) {
  var exported = List<Call>(), logged = List<Call>(), deleted = List<Call>()
  for id, (sketch, fate) in histories {
    exported.push(sketch.call(id))
    match fate {
      :kept => logged.push(sketch.call(id))
      :corrected(correction) => logged.push(correction.call(id))
      :deleted => deleted.push(sketch.call(id))
    }
  }

  :calls(incoming) = sheet_in(write_calls(exported)) else panic("those were calls")
  added = unlogged(incoming, logged)
  expect added.size == deleted.size
  expect added == deleted
}
