import clock { FakeClock }
import test_tabs { BrowserTab, css, wait }
import ../page_helpers { add_total, log_call, open_own_log }

with test_tabs

// It's five minutes to midnight on March 1, 2027.
with Clock = FakeClock { ms: 1_803_945_300_000 }

// `row` names an entry's buttons. `fields` gives each field of its form another value.
data Editable { screen: Text, row: Text, fields: List<(Text, Text)> }

const a_call = Editable {
  screen: "Calls",
  row: "Hinge 270203 of Mar 1",
  fields: [
    ("#edit-call-product", "Bed"),
    ("#edit-call-part", "Dowel"),
    ("#edit-call-quantity", "4"),
    ("#edit-call-code", "27020?"),
    ("#edit-call-date", "2027-02-20"),
    ("#edit-call-note", "Order 7"),
  ],
}

const a_total = Editable {
  screen: "Packing",
  row: "Desk on Feb 3",
  fields: [
    ("#edit-total-product", "Bed"),
    ("#edit-total-date", "2027-02-05"),
    ("#edit-total-cartons", "301"),
  ],
}

fn is_warned(tab: BrowserTab) -> Bool {
  wait(1s)
  tab.has_text(css("dialog"), "has been changed or deleted since you opened it")
}

test "an open edit warns just while its entry isn't as it was opened, whatever happened to it" {
  set_time_limit(120s)
  entry = each(a_call, a_total)
  other = open_own_log("Packing")
  add_total(other, "Desk", "2027-02-03", "300")
  other.click("Calls")
  log_call(other, "Desk", "Hinge", "270203")

  editor = open_own_log(entry.screen)
  editor.click("Edit {entry.row}")
  log_call(other, "Desk", "Knob", "")
  expect not is_warned(editor)

  other.click(entry.screen)
  for (field, value) in entry.fields {
    other.click("Edit {entry.row}")
    other.type(css(field), value)
    other.click("Save changes")
    expect is_warned(editor)
    other.click("Undo")
    expect not is_warned(editor)
  }

  other.click("Delete {entry.row}")
  expect is_warned(editor)
}

// `field` is something else that has been typed, and `holds_today` is whether that half enters it.
data Filling { screen: Text, date_label: Text, field: Text?, holds_today: Bool }

const idle_call = Filling {
  screen: "Calls",
  date_label: "Called on",
  field: none,
  holds_today: false,
}

const idle_total = Filling { ..idle_call, screen: "Packing", date_label: "Packed on" }

const fillings = [
  idle_call,
  Filling { ..idle_call, field: "#new-call-product", holds_today: true },
  Filling { ..idle_call, field: "#new-call-part", holds_today: true },
  Filling { ..idle_call, field: "#new-call-quantity", holds_today: true },
  Filling { ..idle_call, field: "#new-call-code", holds_today: true },
  Filling { ..idle_call, field: "#new-call-note", holds_today: true },
  idle_total,
  Filling { ..idle_total, field: "#new-total-product" },
  Filling { ..idle_total, field: "#new-total-cartons", holds_today: true },
]

// The sample's today is December 11, 2026.
test "a form's date only ever moves by itself at midnight, if it's idle and on today's" {
  set_time_limit(120s)
  filling = fillings[each(0..fillings.size)]
  typed = each("2027-03-01", "2027-02-26", "2026-12-11")
  is_away_at_midnight = each(false, true)
  tab = open_own_log(filling.screen)
  tab.type(filling.date_label, typed)
  if filling.field is some(field) { tab.type(css(field), "2") }

  for step in ["Sample", "Findings", filling.screen, "My log"] { tab.click(step) }
  expect tab.value(filling.date_label) == typed

  if is_away_at_midnight { tab.click("Sample") }
  wait(6m)
  tab.click("My log")
  moves_on = typed == "2027-03-01" and not filling.holds_today
  expect tab.value(filling.date_label) == if moves_on { "2027-03-02" } else { typed }
  if filling.field is some(field) { expect tab.value(css(field)) == "2" }
}
