// These tests read back a log that's small enough to work out by hand. Today is March 1, 2027.
import test_tabs { BrowserTab, css }
import time
import ../page_helpers { import_csv, open_own_log }

with test_tabs

// Thirty days a year ago had 200 cartons each, except that the 15th and the 17th had 100 and the
// 16th had none. Yesterday had 4,000, which nobody has opened.
fn packing_sheet() -> Text {
  var text = "date,product,cartons\n2027-02-28,Desk,4000\n"
  for day in 1..=31 {
    cartons = if day == 16 { 0 } else if day is 15 | 17 { 100 } else { 200 }
    text += "2026-03-{day.zero_pad(2)},Desk,{cartons}\n"
  }

  text
}

// There are 20 calls about the two small days, of which two could be from either, and 14 about
// other days. One fits no day, and one is about another part.
fn calls_sheet() -> Text {
  var text = "date,product,part,code\n2026-03-01,Desk,Dowel,260301\n2026-04-04,Desk,Hinge,260316\n"
  text += "2026-04-04,Desk,Hinge,260315\n".repeat(9) + "2026-04-06,Desk,Hinge,260317\n".repeat(9)
  text += "2026-04-05,Desk,Hinge,26031[57]\n".repeat(2)
  for day in [1, 3, 5, 7, 9, 11, 12, 20, 21, 23, 25, 27, 29, 31] {
    called = time.Date.of(2026, 3, day)?.plus_days(20) else panic("that's a date")
    text += "{called},Desk,Hinge,2603{day.zero_pad(2)}\n"
  }

  text
}

fn open_findings() -> BrowserTab {
  tab = open_own_log("Calls")
  import_csv(tab, packing_sheet())
  import_csv(tab, calls_sheet())
  tab.click("Findings")
  tab
}

test "the words and the figures are those worked out by hand" {
  tab = open_findings()
  expect tab.texts(css(".summary h2")) == ["Likely bad stretch: Mar 15 to Mar 17, 2026"]

  // The other 5,600 cartons drew 14 complaints, which is 2.5 in 1,000.
  expect tab.texts(css(".account"))
    == ["The 200 cartons packed then drew 20 complaints, where the usual rate would give 0.5."]
  expect tab.texts(css(".rate dd")) == ["100", "Usually 2.5"]
  expect tab.texts(css(".calls dd")) == ["35", "1 with no matching day"]
  expect tab.texts(css(".unsettled dd")) == ["4,000", "From 1 packing day"]

  // Yesterday's cartons should bring 14.5 / 5,600 × 4,000 = 10.4, with a deviation of 4.2.
  expect tab.texts(css(".spares dd")) == ["10", "Probably 5 to 16"]
  expect tab.texts(css(".weeks strong")) == ["10 more requests"]
  expect tab.texts(css(".part .to-come")) == ["10 to come", "1 to come"]
  expect tab.texts(css(".part .standing")) == ["Likely bad", "Nothing so far"]
}

fn heights(tab: BrowserTab, selector: Str) -> List<Int> {
  List.filled_by(tab.count(css(selector)), at => {
    text = tab.attribute(css(":nth-child({at + 1} of g) > rect.logged"), "height") else ""
    (text.to_float() else -1.0).round().to_int_clamped()
  })
}

test "the bars are complaints per carton, and yesterday's cartons aren't called clean" {
  tab = open_findings()

  // The axis goes to 200, so 100 in 1,000 is half of it, and 1 in 200 is a fortieth.
  expect tab.texts(css(".gridline")) == ["200", "100"]
  expect heights(tab, ".rates .logged")[10..18] == [3, 3, 0, 0, 50, 50, 0, 0]
  expect tab.count(css(".timeline .verdicts .verdict-clean")) == 28
  expect tab.count(css(".timeline .verdicts .verdict-too_recent")) == 1
  expect tab.count(css(".calls .uncertain")) == 3
}

test "the readout gives a day's own figures, and lights its threads" {
  tab = open_findings()
  tab.press_in(css(".plot"), "right")
  expect tab.count(css(".lit path")) == 2
  for _ in 0..3 { tab.press("left") }
  expect tab.texts(css(".readout"))
    == ["Thu, Mar 12: Clean. 1 complaint in 200 cartons, or 5 per 1,000, with 99% of its calls in."]
}

test "an empty log says how to begin" {
  tab = open_own_log("Findings")
  tab.click("Add packing totals")
  expect tab.is_visible("No totals yet. Calls can only be traced to days that have one.")
}

test "calls with no totals, or too few to learn from, give no verdict" {
  tab = open_own_log("Calls")
  import_csv(tab, "date,product,part,code\n2026-04-04,Desk,Hinge,260315")
  tab.click("Findings")
  expect tab.has_text(css(".account"), "This product has no packing totals yet")
  expect tab.texts(css(".spares dd")) == ["–"]

  tab.click("Packing")
  import_csv(tab, packing_sheet())
  tab.click("Findings")
  expect tab.texts(css(".summary h2")) == ["Too early to say"]
  expect tab.has_text(css(".spares"), "A rough guess") and tab.count(css(".verdict-clean")) == 0
}
