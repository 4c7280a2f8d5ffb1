// These tests read back the logs in rules/worked_logs.tests, on July 24, 2026.
import clock { FakeClock }
import test_tabs { BrowserTab, css }
import ../page_helpers { noon_on_july_24_ms, open_worked_log }
import ../rules/worked_logs {
  beds, beds_and_sofas, beds_by_four_and_desks_by_two, even_line, fault_too_early_for_beds, joined,
  shelves_bad_in_april, shipped_waits, short_bin, sound_line,
}

with test_tabs
with Clock = FakeClock { ms: noon_on_july_24_ms }

fn table_rows(tab: BrowserTab) -> List<Text> {
  tab.texts(css("tbody td")).chunks(tab.count(css("thead th"))).map(row => row.join(" | "))
}

test "the table tells one line's fault from the bin's" {
  set_time_limit(120s)
  tab = open_worked_log(joined([beds(), shelves_bad_in_april()]))
  expect tab.texts(css("thead th"))[3] == "Apr 15 to Apr 21, 2026"
  expect table_rows(tab) == [
    "Bed | 1,887 | 12 days | 70 complaints, 70.1 expected | Nothing so far",
    "Shelf | 234 | 27 days | 70 complaints, 7 expected | Likely bad",
  ]
}

test "with no stretch, the table has each product's calls and delay" {
  set_time_limit(120s)
  expect table_rows(open_worked_log(beds_and_sofas())) == [
    "Bed | 1,887 | 12 days | Nothing so far",
    "Sofa | 7 | 12 days, borrowed | Too little to go on",
  ]
}

test "beside a line with a long transit, each product keeps its own delay" {
  set_time_limit(120s)
  tab = open_worked_log(joined([even_line("Bed", shipped_waits), sound_line("Shelf")]))
  expect tab.texts(css(".part .to-come")) == [572, 542, 30].map(count => "{count} pieces to come")
  expect tab.texts(css(".summary h2")) == ["No bad stretch so far"]
  expect tab.has_text(css(".account"), "Cartons packed since May 27 are too recent to clear.")
  expect tab.texts(css(".spares dd")) == ["572 pieces", "Probably 537 to 608 pieces"]
  expect table_rows(tab)
    == ["Bed | 1,467 | 54 days | Nothing so far", "Shelf | 171 | 27 days | Nothing so far"]
}

test "a shared stretch can cover days that are too early for one product's own" {
  set_time_limit(120s)
  tab = open_worked_log(fault_too_early_for_beds())
  expect tab.texts(css(".part .to-come")) == [163, 30, 133].map(count => "{count} pieces to come")
  expect tab.texts(css(".summary h2")) == ["Likely bad stretch: Dec 1 to Dec 10, 2025"]
  expect tab.texts(css(".spares dd")) == ["163 pieces", "Probably 146 to 180 pieces"]
  expect tab.texts(css("tbody td:nth-child(4)"))
    == ["0 complaints, 1.2 expected", "83 complaints, 4 expected"]

  tab.click("Hinge, Shelf")
  expect tab.texts(css(".summary h2")) == ["Likely bad stretch: Dec 1 to Dec 10, 2025"]

  // December 1 is the 66th packing day.
  tab.click("Hinge, Bed")
  expect tab.has_text(css(".shared"), "Dec 1 to Dec 10, 2025 is a likely bad stretch.")
  for nth in 66..76 {
    expect tab.count(css(".timeline .verdicts .verdict-unknown:nth-of-type({nth})")) == 1
  }
}

test "each product goes by its own average, which the table shows" {
  set_time_limit(120s)
  tab = open_worked_log(beds_by_four_and_desks_by_two())
  expect tab.texts(css(".part .to-come"))
    == ["579 pieces to come", "533 pieces to come", "46 pieces to come"]
  expect tab.texts(css(".spares dd"))
    == ["579 pieces", "Probably 515 to 644 pieces", "By each product's average, below"]
  expect tab.texts(css("thead th"))[2] == "Pieces a call"
  expect table_rows(tab) == [
    "Bed | 1,887 | 4.0 | 12 days | Nothing so far",
    "Desk | 28 | 2.0 | 89 days | Nothing so far",
  ]
}

test "a row leads to its product's finding, which tells of the shared stretch and leads back" {
  set_time_limit(120s)
  tab = open_worked_log(short_bin())
  expect tab.texts(css("tbody td:nth-child(4)")).map(cell => copy cell.cut(',').0)
    == [5, 5, 4, 4, 5, 5].map(count => "{count} complaints")

  tab.click(css("tbody button", text: "Bed"))
  expect tab.texts(css(".subject")) == ["Hinge · Bed"] and tab.is_focused(css(".summary"))
  expect tab.texts(css(".summary h2")) == ["No bad stretch so far"]
  expect tab.texts(css(".spares dd")) == ["5 pieces", "Probably 2 to 8 pieces"]
  expect tab.has_text(css(".shared"), "Apr 15 to Apr 18, 2026 is a likely bad stretch.")

  // Nothing was known of it on April 30.
  tab.type("Day shown", "103")
  expect tab.count(css(".shared")) == 0
  tab.click("Back to today")
  tab.click("See all products")
  expect tab.texts(css(".subject")) == ["Hinge · All products"]
}

test "the finding for all products fits a phone" {
  set_time_limit(120s)
  tab = open_worked_log(short_bin())
  tab.resize(360, 740)
  expect tab.count(css(".product-table")) == 1 and not tab.overflows_horizontally(css("html"))
}
