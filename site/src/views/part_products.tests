// These tests begin with the short bin and the lamps in rules/worked_logs.tests, on July 24, 2026.
import clock { FakeClock }
import test_tabs { BrowserTab, css, open_tab, wait }
import ../page_helpers { export_both, import_csv, noon_on_july_24_ms, open_worked_log }
import ../rules/worked_logs { short_bin_and_lamps, six_products }

with test_tabs
with Clock = FakeClock { ms: noon_on_july_24_ms }

fn add(tab: BrowserTab, product: Str) {
  tab.type("Add a product", product)
  tab.press("enter")
}

fn calls(tab: BrowserTab) -> Text { tab.texts(css(".calls dd"))[0] }

// March 1 is the 56th packing day.
fn is_march_1(tab: BrowserTab, verdict: Str) -> Bool {
  tab.count(css(".timeline .verdicts .verdict-{verdict}:nth-of-type(56)")) == 1
}

test "adding a product keeps the stretch but clears no day, and can be undone" {
  set_time_limit(120s)
  tab = open_worked_log(short_bin_and_lamps())
  expect tab.texts(css(".part-products li span")) == six_products and is_march_1(tab, "clean")

  add(tab, "la")
  expect calls(tab) == "195" and is_march_1(tab, "unknown")
  expect tab.texts(css(".summary h2")) == ["Likely bad stretch: Apr 15 to Apr 18, 2026"]

  tab.click("Undo")
  expect tab.texts(css(".part-products li span")) == six_products and is_march_1(tab, "clean")
}

test "an added product's row leads to its finding, where the addition can be taken back" {
  set_time_limit(120s)
  tab = open_worked_log(short_bin_and_lamps())
  add(tab, "Lamp")
  tab.click(css("tbody button", text: "Lamp"))
  expect tab.texts(css(".subject")) == ["Hinge · Lamp"] and calls(tab) == "0"
  expect tab.has_text(css(".shared"), "Apr 15 to Apr 18, 2026")

  tab.click("Take back Lamp")
  expect tab.texts(css(".subject")) == ["Hinge · All products"] and is_march_1(tab, "clean")
}

test "leaving out all but one removes the finding, until another is brought back" {
  set_time_limit(120s)
  tab = open_worked_log(short_bin_and_lamps())
  own_findings = tab.texts(css(".part"))[1..]
  for product in six_products[1..] {
    tab.click("Leave out {product}")
    wait(1s)
  }

  expect tab.texts(css(".part")) == own_findings
  tab.reload()
  tab.click("Hinge, Bed")
  expect tab.texts(css(".part")) == own_findings and tab.count(css(".shared")) == 0

  tab.click("Bring back Cot")
  expect tab.texts(css(".subject")) == ["Hinge · Bed"]
  tab.click("Hinge, All products")
  expect calls(tab) == "67"

  // By April 30, beds and cots had had 30 calls.
  tab.type("Day shown", "103")
  expect calls(tab) == "30"
}

test "choices aren't exported" {
  set_time_limit(120s)
  tab = open_worked_log(short_bin_and_lamps())
  before = export_both(tab)
  tab.click("Findings")
  add(tab, "Lamp")
  tab.click("Leave out Cot")
  expect export_both(tab) == before and tab.downloads().size == 4
}

test "an added product that has had a call can be left out" {
  set_time_limit(120s)
  tab = open_worked_log(short_bin_and_lamps())
  add(tab, "Lamp")
  tab.click("Calls")
  import_csv(tab, "date,product,part,code\n2026-07-01,lamp,HINGE,260601")
  tab.click("Findings")
  expect calls(tab) == "196"
  tab.click("Leave out Lamp")
  expect calls(tab) == "195" and tab.is_visible("Bring back Lamp")
}

test "choices that are made in two tabs are both kept" {
  set_time_limit(120s)
  first = open_worked_log(short_bin_and_lamps())
  second = open_tab("/")
  first.click("Leave out Cot")
  second.click("Leave out Desk")
  wait(1s)
  for tab in [first, second] { expect tab.texts(css(".left-out span")) == ["Cot", "Desk"] }
}
