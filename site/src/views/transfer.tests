import csv
import test_tabs { BrowserTab, css, open_tab }
import ../page_helpers {
  add_total, export_both, export_from, import_csv, import_together, log_call, open_own_log, rows,
}

with test_tabs

const two_alike =
  "date,product,part,code\n2027-02-20,Desk,Hinge,27020?\n2027-02-20,Desk,Hinge,27020?\n"

test "importing a file twice doesn't count its calls twice" {
  tab = open_own_log("Calls")
  import_csv(tab, two_alike)
  expect tab.is_visible("Imported 2 calls.")
  import_csv(tab, two_alike)
  expect tab.is_visible("Imported 0 calls, and skipped 2 already in the log.")
  expect rows(tab, 7).size == 2
}

test "an import that replaces totals says so, and can be undone" {
  tab = open_own_log("Packing")
  import_csv(tab, "date,product,cartons\n2027-02-01,Desk,10")
  import_csv(tab, "date,product,cartons\n2027-02-01,Desk,15\n2027-02-02,Desk,20")
  expect tab.is_visible("Imported 2 totals, replacing 1 already in the log.")
  tab.click("Undo")
  expect rows(tab, 3) == ["Feb 1, 2027 | Desk | 10"]
}

test "an imported 0 deletes that day's total, says so, and can be undone" {
  tab = open_own_log("Packing")
  add_total(tab, "Oak desk", "2026-02-02", "200")
  import_csv(tab, "date,product,cartons\n2026-02-02,Oak desk,0")
  expect rows(tab, 3).is_empty()
  expect tab.is_visible("Imported 0 totals, and deleted 1 that the file gives as 0.")
  tab.click("Undo")
  expect rows(tab, 3) == ["Feb 2, 2026 | Oak desk | 200"]

  import_csv(tab, "date,product,cartons\n2026-02-02,Oak desk,0\n2026-02-02,oak desk,150")
  expect tab.is_visible(
    "Nothing was imported from sheet.csv. Line 3: Another row gives 0 for this product and day."
  )
  expect rows(tab, 3) == ["Feb 2, 2026 | Oak desk | 200"]
}

test "totals that are imported along with calls don't replace the log's unannounced" {
  tab = open_own_log("Packing")
  add_total(tab, "Desk", "2027-02-01", "10")
  import_together(tab, ["date,product,cartons\n2027-02-01,Desk,15", two_alike])
  expect tab.is_visible("Imported 1 total, replacing 1 already in the log. Imported 2 calls.")
  tab.click("Undo")
  expect rows(tab, 3) == ["Feb 1, 2027 | Desk | 10"]
}

fn correct_and_import(tab: BrowserTab, backup: Str) {
  tab.click("Edit Hinge 260202 of Mar 1")
  tab.type(css("#edit-call-code"), "260203")
  tab.click("Save changes")
  import_csv(tab, backup)
  expect rows(tab, 7) == ["Mar 1, 2027 | Desk | Hinge | 1 | 260203 | – | No matching day"]
  expect tab.is_visible("Imported 0 calls, and skipped 1 already in the log.")
}

test "a call that's been corrected since a backup isn't counted twice, here or where it's restored" {
  tab = open_own_log("Calls")
  log_call(tab, "Desk", "Hinge", "260202")
  backup = export_from(tab, "Calls")
  correct_and_import(tab, backup)

  elsewhere = open_tab("/", browser: "another")
  elsewhere.click("My log")
  elsewhere.click("Calls")
  import_csv(elsewhere, backup)
  correct_and_import(elsewhere, backup)
}

test "a call keeps its number through an export and an import, and is only imported once" {
  tab = open_own_log("Calls")
  tab.type("How many", "4")
  log_call(tab, "Bed", "Hinge", "260202")
  backup = export_from(tab, "Calls")
  expect backup.lines()[0] == "date,product,part,code,note,id,quantity"
  expect backup.lines()[1].ends_with(`,"4"`)

  elsewhere = open_tab("/", browser: "another")
  elsewhere.click("My log")
  elsewhere.click("Calls")
  for notice in ["Imported 1 call.", "Imported 0 calls, and skipped 1 already in the log."] {
    import_csv(elsewhere, backup)
    expect elsewhere.is_visible(notice)
    expect rows(elsewhere, 7) == ["Mar 1, 2027 | Bed | Hinge | 4 | 260202 | – | No matching day"]
  }
}

test "a file with a bad quantity adds nothing, and the message gives its line" {
  tab = open_own_log("Calls")
  sheet = "date,product,part,code,quantity\n2027-02-21,Bed,Hinge,,3\n2027-02-20,Bed,Hinge,,"
  import_csv(tab, "{sheet}0")
  expect tab.is_visible(
    "Nothing was imported from sheet.csv. Line 3: Give how many in plain digits, from 1 to 99."
  )
  expect rows(tab, 7).is_empty()
  import_csv(tab, sheet)
  expect tab.texts(css("tbody td:nth-child(4)")) == ["3", "1"]
}

fn one_call_with(headings: Str, cells: Str) -> Text {
  "date,product,part,code,{headings}\n2026-07-01,Bed,Hinge,260620,{cells}"
}

test "a number is read under the table's heading or the form's, in capitals or not" {
  heading = each("Qty", "HOW MANY")
  tab = open_own_log("Calls")
  import_csv(tab, one_call_with(heading, "0"))
  expect tab.is_visible(
    "Nothing was imported from sheet.csv. Line 2: Give how many in plain digits, from 1 to 99."
  )
  import_csv(tab, one_call_with(heading, "8"))
  expect tab.texts(css("tbody td:nth-child(4)")) == ["8"] and tab.is_visible("Imported 1 call.")
}

test "a file with two headings for the number is refused" {
  tab = open_own_log("Calls")
  import_csv(tab, one_call_with("Qty,quantity", "8,8"))
  expect rows(tab, 7).is_empty()
  expect tab.is_visible(
    "Nothing was imported from sheet.csv. Line 1: "
      + "Only one column can be headed quantity, Qty or How many."
  )
}

test "the notice names a column that wasn't read" {
  tab = open_own_log("Calls")
  import_csv(tab, one_call_with("Pieces", "8"))
  expect tab.texts(css("tbody td:nth-child(4)")) == ["1"]
  expect tab.is_visible("Imported 1 call. The column Pieces wasn't read.")

  import_together(tab, ["date,product,cartons,Line,Shift\n2026-06-20,Bed,200,2,late", two_alike])
  expect tab.is_visible(
    "Imported 1 total. The columns Line and Shift weren't read. Imported 2 calls."
  )
}

test "a spreadsheet's own headings give the number, and the notice names the rest" {
  tab = open_own_log("Calls")
  import_csv(tab, "Date;Product;Part;Code; Qty ;Clerk;Order\n2026-07-01;Bed;Hinge;260620;8;A;5")
  expect rows(tab, 7) == ["Jul 1, 2026 | Bed | Hinge | 8 | 260620 | – | No matching day"]
  expect tab.is_visible("Imported 1 call. The columns Clerk and Order weren't read.")
}

test "a file with two headings that differ only in case is refused" {
  tab = open_own_log("Calls")
  import_csv(tab, one_call_with("note,Note", "a,b"))
  expect rows(tab, 7).is_empty()
  expect tab.is_visible(
    "Nothing was imported from sheet.csv. Line 1: "
      + "It isn't valid CSV: two columns have the same name."
  )
}

test "in either kind of file, a further column is either in the log afterwards or named, not both" {
  set_time_limit(120s)
  (headings, cells) = each(
    ("date,product,part,code", "2026-07-01,Bed,Hinge,260620"),
    ("date,product,cartons", "2026-07-01,Bed,200"),
  )

  heading = each("quantity", "QTY", "How many", "Note", "id", "Cartons", "Code", "Stück", "")
  if headings.split(',').list().has(heading.lower_ascii()) { return }
  tab = open_own_log("Calls")
  import_csv(tab, "{heading},{headings}\n87,{cells}")
  name = if heading.is_empty() { "1 (with no heading)" } else { heading }
  is_named = tab.screen().contains("The column {name} wasn't read.")
  kept = export_both(tab).flat_map(text => csv.rows(text, ',')[1..].flatten())
  expect not kept.is_empty() and is_named != (kept.has("87") or kept.has("'87"))
}

const overlapping: List<Text> = [
  "date,product,cartons\n2027-02-01,Desk,15\n2027-02-02,Desk,20",
  "date,product,cartons\n2027-02-02,desk,25",
  two_alike,
  "{two_alike}2027-02-21,Desk,Dowel,270201",
]

test "files that are imported together add what they would in turn, and one Undo takes it back" {
  set_time_limit(120s)
  order: List<Int> = each([0, 1], [2, 3], [3, 0, 2, 1])
  files = order.map(at => overlapping[at])
  tab = open_own_log("Packing")
  add_total(tab, "Desk", "2027-02-01", "10")
  before = export_both(tab)
  import_together(tab, files)
  together = export_both(tab)
  tab.click("Undo")
  expect export_both(tab) == before

  for file in files { import_csv(tab, file) }
  expect without_ids(export_both(tab)) == without_ids(together)
}

// A call that comes with no id gets a new one at each import.
fn without_ids(exports: [Text]) -> (List<Text>, Text) {
  rows = exports[0].lines().map(line => {
    (rest, quantity) = line.cut_last(',')
    "{rest.cut_last(',').0},{quantity else ""}"
  })

  (rows, exports[1])
}

test "two backups of one call that are imported together add it once, and it keeps its id" {
  tab = open_own_log("Calls")
  head = "date,product,part,code,note,id"
  import_together(tab, [
    "{head}\n2027-02-20,Desk,Hinge,,,=é/1",
    "{head}\n2027-02-21,Desk,Knob,,,=é/1",
  ])
  expect tab.is_visible("Imported 1 call. Imported 0 calls, and skipped 1 already in the log.")
  tab.reload()
  expect export_from(tab, "Calls").lines()[1..]
    == [`"2027-02-20","Desk","Hinge","??????","","'=é/1","1"`]
}

// A row for each day that has a number, from February 1 on.
fn totals_sheet(days: [Int?], product: Str) -> Text {
  var text = "date,product,cartons\r\n"
  for at, day in days {
    if day is some(cartons) {
      text += "2027-02-{(at + 1).zero_pad(2)},{product},{cartons}\r\n"
    }
  }

  text
}

// Each of 18 days has its own mix of what the log and two files say of it.
test "after an import, each day has the total that was last given for it, or none for a 0" {
  set_time_limit(120s)
  logged: List<Int?> = List.filled_by(18, at => if at < 9 { some(10) } else { none })
  first: List<Int?> = List.filled_by(18, at => [none, some(0), some(20)][at / 3 % 3])
  second: List<Int?> = List.filled_by(18, at => [none, some(0), some(30)][at % 3])
  wanted: List<Int?> = List.filled_by(18, at => {
    cartons = second[at] else (first[at] else (logged[at] else 0))
    if cartons == 0 { none } else { some(cartons) }
  })

  tab = open_own_log("Packing")
  import_csv(tab, totals_sheet(logged, "Desk"))
  before = export_both(tab)
  import_together(tab, [totals_sheet(first, "Desk"), totals_sheet(second, "DESK")])
  expect export_from(tab, "Packing").lower_ascii() == "\u{feff}{totals_sheet(wanted, "desk")}"
  notice =
    "Imported 6 totals, replacing 3 already in the log, and deleted 3 that the file gives as 0."
  expect tab.is_visible("{notice} {notice}")
  tab.click("Undo")
  expect export_both(tab) == before
}

test "a file with one bad row adds nothing" {
  tab = open_own_log("Calls")
  import_csv(tab, "{two_alike}2027-02-21,Desk,,270203\n")
  expect tab.is_visible("Nothing was imported from sheet.csv. Line 4: Say which part it was.")
  expect rows(tab, 7).is_empty()
}

test "a file of calls that has cartons but no codes isn't taken for totals" {
  tab = open_own_log("Packing")
  add_total(tab, "Oak desk", "2026-02-02", "200")
  import_csv(tab, "date,product,part,cartons\n2026-02-02,Oak desk,Hinge,1")
  expect rows(tab, 3) == ["Feb 2, 2026 | Oak desk | 200"]
  expect tab.is_visible(
    "Nothing was imported from sheet.csv. Line 1: "
      + "It has a part heading, so it's a file of calls, but it has no heading for code."
  )
}

test "a bad file doesn't stop a good one that's chosen with it" {
  tab = open_own_log("Calls")
  import_together(tab, ["date,product,cartons\n2027-02-01,,15", two_alike])
  expect tab.is_visible("Nothing was imported from sheet-1.csv. Line 2: Say which product it was.")
  expect tab.is_visible("Imported 2 calls.") and rows(tab, 7).size == 2
}

test "an exported log can be imported, and gives the same finding" {
  tab = open_tab("/")
  files = export_both(tab)
  tab.click("My log")
  for file in files.reversed() { import_csv(tab, file) }
  tab.click("Findings")
  tab.click("Hinge, Alder wardrobe")
  expect tab.texts(css(".calls dd"))[0] == "89"
  expect tab.texts(css(".summary h2")) == ["Likely bad stretch: Nov 5 to Nov 13, 2026"]
}
