import test_tabs { BrowserTab, css, wait }
import ../page_helpers { add_total, log_call, open_own_log }

with test_tabs

// `row` names an entry's buttons. `fields` gives each field of its form another value.
data Editable { screen: Text, row: Text, fields: List<(Text, Text)> }

const a_call = Editable {
  screen: "Calls",
  row: "Hinge 270203 of Mar 1",
  fields: [
    ("#edit-call-product", "Bed"),
    ("#edit-call-part", "Dowel"),
    ("#edit-call-code", "27020?"),
    ("#edit-call-date", "2027-02-20"),
    ("#edit-call-note", "Order 7"),
  ],
}

const a_total = Editable {
  screen: "Packing",
  row: "Desk on Feb 3",
  fields: [
    ("#edit-total-product", "Bed"),
    ("#edit-total-date", "2027-02-05"),
    ("#edit-total-cartons", "301"),
  ],
}

fn is_warned(tab: BrowserTab) -> Bool {
  wait(1s)
  tab.has_text(css("dialog"), "has been changed or deleted since you opened it")
}

test "an open edit warns just while its entry isn't as it was opened, whatever happened to it" {
  set_time_limit(120s)
  entry = each(a_call, a_total)
  other = open_own_log("Packing")
  add_total(other, "Desk", "2027-02-03", "300")
  other.click("Calls")
  log_call(other, "Desk", "Hinge", "270203")

  editor = open_own_log(entry.screen)
  editor.click("Edit {entry.row}")
  log_call(other, "Desk", "Knob", "")
  expect not is_warned(editor)

  other.click(entry.screen)
  for (field, value) in entry.fields {
    other.click("Edit {entry.row}")
    other.type(css(field), value)
    other.click("Save changes")
    expect is_warned(editor)
    other.click("Undo")
    expect not is_warned(editor)
  }

  other.click("Delete {entry.row}")
  expect is_warned(editor)
}
