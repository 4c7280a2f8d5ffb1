import test_tabs { BrowserTab, css, open_tab, wait }
import ../page_helpers { add_total, fill_call, import_csv, log_call, open_own_log, rows }

with test_tabs

// Today is March 1, 2027.
fn with_three_totals() -> BrowserTab {
  tab = open_own_log("Packing")
  add_total(tab, "Desk", "2027-02-03", "300")
  add_total(tab, "Desk", "2027-02-04", "100")
  add_total(tab, "Desk", "2027-02-15", "900")
  tab.click("Calls")
  tab
}

test "a smudged code is previewed over just the days that it fits, and logged as one call" {
  tab = with_three_totals()
  fill_call(tab, "desk", "Hinge", "27 02 0?")
  expect tab.texts(css(".preview p")) == ["One complaint, shared among 2 packing days."]
  expect tab.texts(css(".preview li span")) == ["Feb 3, 2027", "74%", "Feb 4, 2027", "26%"]
  tab.press("enter")
  expect rows(tab, 7)
    == ["Mar 1, 2027 | Desk | Hinge | 1 | 27020? | Feb 3 or 1 more | Too little to go on"]
}

test "a preview of many days accounts for those that it doesn't list" {
  tab = with_three_totals()
  tab.click("Packing")
  add_total(tab, "Desk", "2027-02-05", "100")
  add_total(tab, "Desk", "2027-03-01", "1")
  tab.click("Calls")
  fill_call(tab, "Desk", "Hinge", "")
  expect tab.count(css(".preview li")) == 4 and tab.is_visible("0% is left for the other 1.")
}

test "pressing the button twice logs one call" {
  tab = with_three_totals()
  fill_call(tab, "Desk", "Hinge", "270215")
  tab.double_click("Log the call")
  expect rows(tab, 7).size == 1
}

test "a short code is explained, and can be finished" {
  tab = with_three_totals()
  log_call(tab, "Desk", "Hinge", "2702")
  expect tab.texts(css(".field-error"))
    == ["A code has six places. Type ? for each that can't be read."]
  expect tab.is_focused(css("#new-call-code")) and rows(tab, 7).is_empty()
  tab.type(css("#new-call-code"), "2702??")
  expect tab.count(css(".field-error")) == 0 and tab.count(css(".stamp .smudged")) == 2
}

test "a call that fits no day is kept, and is traced once its total is added" {
  tab = with_three_totals()
  fill_call(tab, "Desk", "Hinge", "270210")
  expect tab.has_text(css(".preview"), "No packing total for Desk fits this code by Mar 1.")
  tab.click("Log the call")
  expect rows(tab, 7) == ["Mar 1, 2027 | Desk | Hinge | 1 | 270210 | – | No matching day"]
  tab.click("Findings")
  expect tab.texts(css(".calls dd")) == ["1", "1 with no matching day"]

  tab.click("Packing")
  add_total(tab, "Desk", "2027-02-10", "50")
  tab.click("Calls")
  expect rows(tab, 7) == ["Mar 1, 2027 | Desk | Hinge | 1 | 270210 | Feb 10 | Too little to go on"]
}

test "a name with a no-break space is traced to the plain name's totals, typed or imported" {
  tab = open_own_log("Packing")
  add_total(tab, "Oak desk", "2027-02-03", "300")
  tab.click("Calls")
  log_call(tab, "Oak\u{a0}desk", "Hinge", "270203")
  import_csv(tab, "date,product,part,code\n2027-02-20,Oak\u{a0}desk,Hinge,270203")
  expect rows(tab, 7) == [
    "Mar 1, 2027 | Oak desk | Hinge | 1 | 270203 | Feb 3 | Too little to go on",
    "Feb 20, 2027 | Oak desk | Hinge | 1 | 270203 | Feb 3 | Too little to go on",
  ]
}

test "a half-typed call survives a visit to another screen" {
  tab = with_three_totals()
  fill_call(tab, "Desk", "Hinge", "2702")
  tab.click("Packing")
  tab.click("Calls")
  expect tab.value(css("#new-call-code")) == "2702"
}

test "a call can be corrected, deleted and brought back" {
  tab = with_three_totals()
  log_call(tab, "Desk", "Hinge", "")
  tab.click("Edit Hinge ?????? of Mar 1")
  tab.type(css("#edit-call-code"), "270204")
  tab.click("Save changes")
  corrected: List<Text> = ["Mar 1, 2027 | Desk | Hinge | 1 | 270204 | Feb 4 | Too little to go on"]
  expect rows(tab, 7) == corrected
  tab.click("Delete Hinge 270204 of Mar 1")
  expect rows(tab, 7).is_empty()
  tab.click("Undo")
  expect rows(tab, 7) == corrected
}

// What the table of calls shows for how many.
fn quantities(tab: BrowserTab) -> List<Text> { tab.texts(css("tbody td:nth-child(4)")) }

fn log_hinges(tab: BrowserTab, how_many: Str) {
  tab.type("How many", how_many)
  log_call(tab, "Bed", "Hinge", "270203")
}

fn edit_hinges(tab: BrowserTab, field: Str, value: Str) {
  tab.click(css("[aria-label^='Edit Hinge']"))
  tab.type(css("#edit-call-{field}"), value)
  tab.click("Save changes")
}

test "a call keeps its number through a reload, an undo, and an edit of anything else" {
  set_time_limit(120s)
  tab = open_own_log("Calls")
  expect tab.value("How many") == "1"
  log_hinges(tab, "4")
  expect quantities(tab) == ["4"] and tab.value("How many") == "1"
  tab.reload()
  tab.click("Calls")
  expect quantities(tab) == ["4"]

  edit_hinges(tab, "quantity", "6")
  expect quantities(tab) == ["6"]
  tab.click("Undo")
  expect quantities(tab) == ["4"]
  tab.click("Delete Hinge 270203 of Mar 1")
  tab.click("Undo")
  expect quantities(tab) == ["4"]

  edits = [
    ("note", "Order 7"), ("product", "Cot"), ("code", "27020?"), ("date", "2027-02-20"),
    ("part", "Pin"),
  ]
  for (field, value) in edits { edit_hinges(tab, field, value) }
  expect rows(tab, 7) == ["Feb 20, 2027 Order 7 | Cot | Pin | 4 | 27020? | – | No matching day"]
}

test "how many takes 1 and 99, and blank gives 1" {
  (typed, shown) = each(("1", "1"), ("99", "99"), ("", "1"))
  tab = open_own_log("Calls")
  log_hinges(tab, typed)
  expect quantities(tab) == [shown] and tab.value("How many") == "1"
}

test "any other number is refused with a message, in a new call and in an edit" {
  set_time_limit(120s)
  typed = each("0", "100", "-1", "2.5", "two")
  refusal: List<Text> = ["Give how many in plain digits, from 1 to 99."]
  tab = open_own_log("Calls")
  log_hinges(tab, typed)
  expect tab.texts(css(".field-error")) == refusal and tab.is_focused("How many")
  expect rows(tab, 7).is_empty()

  log_hinges(tab, "4")
  edit_hinges(tab, "quantity", typed)
  expect tab.texts(css(".field-error")) == refusal
  tab.click("Cancel")
  expect quantities(tab) == ["4"]
}

test "the table sorts the numbers by size" {
  tab = open_own_log("Calls")
  for how_many in ["10", "2", "9"] { log_hinges(tab, how_many) }
  tab.click("Qty")
  expect quantities(tab) == ["2", "9", "10"]
}

test "on a laptop's screen, a call's buttons are still in sight" {
  tab = open_tab("/")
  tab.resize(1280, 800)
  tab.click("Calls")
  (button, panel) =
    (tab.bounding_box("Delete Shelf pin 261130 of Dec 11"), tab.bounding_box(css(".drop-zone")))
  expect button.x + button.width <= panel.x + panel.width
}

test "the preview is one complaint, whatever is typed for how many" {
  tab = with_three_totals()
  fill_call(tab, "Desk", "Hinge", "27020?")
  tab.type("How many", each("4", "two"))
  expect tab.texts(css(".preview p")) == ["One complaint, shared among 2 packing days."]
}

test "two clerks' tabs each keep the other's calls" {
  first = with_three_totals()
  second = open_tab("/")
  second.click("Calls")
  fill_call(first, "Desk", "Hinge", "270203")
  fill_call(second, "Desk", "Dowel", "270204")
  first.click("Log the call")
  second.click("Log the call")
  wait(1s)
  expect rows(first, 7).size == 2 and rows(second, 7) == rows(first, 7)
}

test "an edit that would wipe out another tab's correction says so" {
  first = with_three_totals()
  log_call(first, "Desk", "Hinge", "")
  second = open_own_log("Calls")
  for tab in [first, second] { tab.click("Edit Hinge ?????? of Mar 1") }
  second.type(css("#edit-call-code"), "270204")
  second.click("Save changes")
  wait(1s)
  expect first.is_visible(
    "This call has been changed or deleted since you opened it. Saving will put back what's here."
  )
}

test "a page that's left open overnight moves on to the new day" {
  tab = open_own_log("Calls")
  expect tab.value("Called on") == "2027-03-01"
  wait(16h)
  expect tab.value("Called on") == "2027-03-02"
}

test "a call that's half entered at midnight keeps its day, and the next has the new one" {
  tab = open_own_log("Calls")
  fill_call(tab, "Desk", "", "")
  wait(16h)
  log_call(tab, "Desk", "Hinge", "")
  expect rows(tab, 7) == ["Mar 1, 2027 | Desk | Hinge | 1 | ?????? | – | No matching day"]
  expect tab.value("Called on") == "2027-03-02"

  // A day that the clerk chooses still stays from one call to the next.
  tab.type("Called on", "2027-03-01")
  log_call(tab, "Desk", "Knob", "")
  expect tab.value("Called on") == "2027-03-01"
}

test "a call in the sample has the sample's date, and leaves a half-entered one alone" {
  tab = open_own_log("Calls")
  fill_call(tab, "Desk", "", "")
  tab.click("Sample")
  expect tab.value("Called on") == "2026-12-11"
  log_call(tab, "Cove desk", "Knob", "")
  expect tab.value(css("#new-call-product")) == ""
  tab.click("My log")
  expect tab.value("Called on") == "2027-03-01" and tab.value(css("#new-call-product")) == "Desk"
}
