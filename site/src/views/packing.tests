import test_tabs { becomes_true, css, open_tab, wait }
import ../page_helpers { add_total, import_csv, open_own_log, rows }

with test_tabs

test "totals are listed newest first, and are still there after a reload" {
  tab = open_own_log("Packing")
  add_total(tab, "Desk", "2025-03-03", "120")
  expect tab.value("Packed on") == "2025-03-04" and tab.is_focused("Cartons packed")
  tab.type("Cartons packed", "1300")
  tab.press("enter")
  tab.reload()
  tab.click("Packing")
  expect rows(tab, 3) == ["Mar 4, 2025 | Desk | 1,300", "Mar 3, 2025 | Desk | 120"]
}

test "a second total for a day gives a warning, replaces the first, and can be undone" {
  tab = open_own_log("Packing")
  add_total(tab, "Desk", "2025-03-03", "120")
  tab.type("Packed on", "2025-03-03")
  expect tab.is_visible("This will replace the 120 cartons of Desk on Mar 3.")
  add_total(tab, "Desk", "2025-03-03", "90")
  expect rows(tab, 3) == ["Mar 3, 2025 | Desk | 90"]
  tab.click("Undo")
  expect rows(tab, 3) == ["Mar 3, 2025 | Desk | 120"]
}

test "only the latest change can be undone, and only for ten seconds" {
  tab = open_own_log("Packing")
  add_total(tab, "Desk", "2025-03-03", "120")
  wait(5s)
  add_total(tab, "Desk", "2025-03-04", "90")
  wait(9s)
  tab.click("Undo")
  expect rows(tab, 3) == ["Mar 3, 2025 | Desk | 120"] and not tab.is_visible("Undo")

  add_total(tab, "Desk", "2025-03-05", "70")
  wait(11s)
  expect not tab.is_visible("Undo")
}

test "an undo keeps what another clerk has changed meanwhile, and is saved" {
  first = open_own_log("Packing")
  second = open_own_log("Packing")
  add_total(first, "Desk", "2025-03-03", "10")
  import_csv(
    first,
    "date,product,cartons\n2025-03-03,Desk,11\n2025-03-04,Desk,21\n2025-03-05,Desk,31",
  )
  wait(1s)
  add_total(second, "Desk", "2025-03-04", "22")
  wait(1s)
  first.click("Undo")
  wait(1s)
  left: List<Text> = ["Mar 4, 2025 | Desk | 22", "Mar 3, 2025 | Desk | 10"]
  expect rows(first, 3) == left and rows(second, 3) == left
  first.reload()
  first.click("Packing")
  expect rows(first, 3) == left
}

// Today is March 1, 2027.
test "a date that's typed before midnight is the one that's saved after it" {
  tab = open_own_log("Packing")
  tab.type(css("#new-total-product"), "Desk")
  tab.type("Packed on", "2027-02-26")
  tab.type("Cartons packed", "200")
  wait(16h)
  tab.click("Save the total")
  expect rows(tab, 3) == ["Feb 26, 2027 | Desk | 200"]
}

test "a mistake is explained, and nothing is saved" {
  tab = open_own_log("Packing")
  add_total(tab, "Desk", "2999-03-03", "lots")
  expect tab.texts(css(".field-error")) == ["That day hasn't come yet."]
    and tab.is_focused("Packed on")
  tab.type("Packed on", "2025-03-03")
  expect tab.texts(css(".field-error")) == ["Give the cartons in plain digits, from 1 to 1000000."]
  expect rows(tab, 3).is_empty()
}

test "a total can be moved to another day, and deleted" {
  tab = open_own_log("Packing")
  add_total(tab, "Desk", "2025-03-03", "120")
  tab.click("Edit Desk on Mar 3")
  tab.type(css("#edit-total-date"), "2025-03-05")
  tab.click("Save changes")
  expect rows(tab, 3) == ["Mar 5, 2025 | Desk | 120"]
  tab.click("Delete Desk on Mar 5")
  expect rows(tab, 3).is_empty()
}

test "the sample and the clerk's log don't mix, even through Undo" {
  tab = open_own_log("Packing")
  tab.click("Sample")
  tab.click("Delete Cove desk on Dec 11")
  tab.click("My log")
  tab.click("Undo")
  expect rows(tab, 3).is_empty()
  tab.click("Sample")
  expect tab.is_visible("Delete Cove desk on Dec 11")
}

test "a double click deletes one total" {
  tab = open_tab("/")
  tab.click("Packing")
  tab.double_click("Delete Alder wardrobe on Dec 11")
  expect tab.is_visible("1–25 of 353")
}

test "totals can be found by their date as it's shown" {
  tab = open_tab("/")
  tab.click("Packing")
  tab.type(css("input[type=search]"), "Nov 13 desk")
  expect becomes_true(
    1s,
    () => rows(tab, 3).any(row => row.starts_with("Nov 13, 2026 | Cove desk")),
  )
}
