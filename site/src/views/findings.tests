// These tests read back a log that's small enough to work out by hand. Today is March 1, 2027.
import test_tabs { BrowserTab, css }
import time
import ../page_helpers { fill_call, import_csv, numbers, open_own_log, rows }

with test_tabs

// Thirty days a year ago had 200 cartons each, except that the 15th and the 17th had 100 and the
// 16th had none. Yesterday had 4,000, which nobody has opened.
fn packing_sheet() -> Text {
  var text = "date,product,cartons\n2027-02-28,Desk,4000\n"
  for day in 1..=31 {
    cartons = if day == 16 { 0 } else if day is 15 | 17 { 100 } else { 200 }
    text += "2026-03-{day.zero_pad(2)},Desk,{cartons}\n"
  }

  text
}

// There are 20 calls about the two small days, of which two could be from either, and 14 about
// other days. One fits no day, and one is about another part.
fn calls_sheet() -> Text {
  var text = "date,product,part,code\n2026-03-01,Desk,Dowel,260301\n2026-04-04,Desk,Hinge,260316\n"
  text += "2026-04-04,Desk,Hinge,260315\n".repeat(9) + "2026-04-06,Desk,Hinge,260317\n".repeat(9)
  text += "2026-04-05,Desk,Hinge,26031[57]\n".repeat(2)
  for day in [1, 3, 5, 7, 9, 11, 12, 20, 21, 23, 25, 27, 29, 31] {
    called = time.Date.of(2026, 3, day)?.plus_days(20) else panic("that's a date")
    text += "{called},Desk,Hinge,2603{day.zero_pad(2)}\n"
  }

  text
}

fn open_findings() -> BrowserTab {
  tab = open_own_log("Calls")
  import_csv(tab, packing_sheet())
  import_csv(tab, calls_sheet())
  tab.click("Findings")
  tab
}

test "the words and the figures are those worked out by hand" {
  tab = open_findings()
  expect tab.texts(css(".summary h2")) == ["Likely bad stretch: Mar 15 to Mar 17, 2026"]

  // The other 5,600 cartons drew 14 complaints, which is 2.5 in 1,000.
  expect tab.texts(css(".account"))
    == ["The 200 cartons packed then drew 20 complaints, where the usual rate would give 0.5."]
  expect tab.texts(css(".rate dd")) == ["100", "Usually 2.5"]
  expect tab.texts(css(".calls dd")) == ["35", "1 with no matching day"]
  expect tab.texts(css(".unsettled dd")) == ["4,000", "From 1 packing day"]

  // Yesterday's cartons should bring 14.5 / 5,600 × 4,000 = 10.4, with a deviation of 4.2.
  expect tab.texts(css(".spares dd")) == ["10 pieces", "Probably 5 to 16 pieces"]
  expect tab.texts(css(".weeks strong")) == ["10 more pieces"]
  expect tab.texts(css(".part .to-come")) == ["10 pieces to come", "1 piece to come"]
  expect tab.texts(css(".part .standing")) == ["Likely bad", "Nothing so far"]
}

fn rate_bar(tab: BrowserTab, day: Int) -> F64 {
  numbers(tab, ".rates g:nth-of-type({day}) .logged", "height")[0]
}

test "the bars are complaints per carton, and yesterday's cartons aren't called clean" {
  tab = open_findings()

  // The axis goes to 200, so 100 in 1,000 is half of it, and 1 in 200 is a fortieth.
  expect tab.texts(css(".gridline")) == ["200", "100"]
  expect List.filled_by(8, at => rate_bar(tab, 11 + at).round())
    == [3.0, 3.0, 0.0, 0.0, 50.0, 50.0, 0.0, 0.0]

  // The two smudged calls aren't split quite evenly, since their waits would differ.
  expect (rate_bar(tab, 15) + rate_bar(tab, 16)).is_near(100.0, 1e-6)
  expect tab.count(css(".timeline .verdicts .verdict-clean")) == 28
  expect tab.count(css(".timeline .verdicts .verdict-too_recent")) == 1
  expect tab.count(css(".calls .uncertain")) == 3
}

test "cartons, threads and shading are drawn where their days are" {
  tab = open_findings()
  expect numbers(tab, ".cartons rect:nth-of-type(1)", "height") == [5.0]
  expect numbers(tab, ".cartons rect:nth-of-type(15)", "height") == [2.5]

  // Of the 366 days shown, March 15 is the 15th, April 4 the 35th and yesterday the 365th.
  tab.press_in(css(".plot"), "right")
  thread = numbers(tab, ".lit path:nth-of-type(1)", "d")
  expect thread[0].is_near(14.5 / 3.66, 0.01) and thread[6].is_near(34.5 / 3.66, 0.01)
  expect numbers(tab, ".unopened", "style")[0].is_near(364.0 / 3.66, 0.01)
}

test "a stretch that reaches the last packing day may still be going on" {
  tab = open_findings()
  expect tab.has_text(css(".weeks p"), ", 0 of them from the days that stand out.")
  tab.click("Calls")
  import_csv(tab, "date,product,part,code\n" + "2027-03-01,Desk,Hinge,270228\n".repeat(5))
  tab.click("Findings")
  expect tab.texts(css(".summary h2")) == ["Likely bad stretch: Feb 28, 2027"]
  accounts = tab.texts(css(".account"))
  expect accounts[0].ends_with("It may still be going on, so check the line.")
  expect accounts[1].starts_with("Likely bad stretch: Mar 15 to Mar 17, 2026.")
}

test "the readout gives a day's own figures, and lights its threads" {
  tab = open_findings()
  tab.press_in(css(".plot"), "right")
  expect tab.count(css(".lit path")) == 2
  for _ in 0..3 { tab.press("left") }
  expect tab.texts(css(".readout"))
    == ["Thu, Mar 12: Clean. 1 complaint in 200 cartons, or 5 per 1,000, with 99% of its calls in."]
}

// March 15 is in the bad stretch, and March 12 is clean.
test "a call takes its likeliest day's verdict, and its preview gives each day's own" {
  tab = open_findings()
  tab.click("Calls")
  fill_call(tab, "Desk", "Hinge", "26031[25]")
  expect tab.texts(css(".preview li small")) == ["Likely bad", "Clean"]
  tab.click("Log the call")
  expect rows(tab, 7)[0]
    == "Mar 1, 2027 | Desk | Hinge | 1 | 26031[25] | Mar 15 or 1 more | Likely bad"
}

test "an empty log says how to begin" {
  tab = open_own_log("Findings")
  tab.click("Add packing totals")
  expect tab.is_visible("No totals yet. Calls can only be traced to days that have one.")
}

test "calls with no totals, or too few to learn from, give no verdict" {
  tab = open_own_log("Calls")
  import_csv(tab, "date,product,part,code\n2026-04-04,Desk,Hinge,260315")
  tab.click("Findings")
  expect tab.has_text(css(".account"), "This product has no packing totals yet")
  expect tab.texts(css(".spares dd")) == ["–"]

  tab.click("Packing")
  import_csv(tab, packing_sheet())
  tab.click("Findings")
  expect tab.texts(css(".summary h2")) == ["Too early to say"]
  expect tab.has_text(css(".spares"), "A rough guess") and tab.count(css(".verdict-clean")) == 0
  expect tab.texts(css(".unsettled dd")) == ["9,800", "From 31 packing days"]
  expect tab.has_text(css(".delay p"), "borrowed from the whole log, and is still mostly a guess.")
  expect tab.has_text(css(".delay p"), "with a whole code, and there are 1.")
  expect tab.has_text(css(".delay p"), "Desk has 1, and needs 20 for its own.")
}

test "an average that isn't 1 is shown, even with no forecast, and even if it rounds to 1.0" {
  (ones, shown) = each((2, "1.3"), (29, "1.0"))
  tab = open_own_log("Calls")
  row = "2027-02-20,Desk,Hinge,270210"
  import_csv(tab, "date,product,part,code,quantity\n{row},2\n" + "{row},1\n".repeat(ones))
  tab.click("Findings")
  expect tab.texts(css(".spares dd")) == ["–", "{shown} pieces a call, on average"]
}

test "a log's first week gives no forecast" {
  (first_call, has_forecast) = each(("2027-02-23", false), ("2027-02-22", true))
  tab = open_own_log("Calls")
  import_csv(tab, "date,product,cartons\n2027-02-10,Desk,80")
  import_csv(tab, "date,product,part,code\n{first_call},Desk,Hinge,270210")
  tab.click("Findings")
  expect (tab.texts(css(".spares dd")) != ["–"]) == has_forecast
  expect tab.count(css(".weeks .ahead")) == (if has_forecast { 8 } else { 0 })
  expect tab.has_text(css(".part"), "to come") == has_forecast
}

test "in the first week, a stretch that may be going on has no figure, and the page says why" {
  tab = open_own_log("Calls")
  import_csv(tab, "date,product,cartons\n2027-02-10,Desk,8000\n2027-02-24,Desk,80")
  import_csv(tab, "date,product,part,code\n" + "2027-02-28,Desk,Hinge,270224\n".repeat(5))
  tab.click("Findings")
  expect tab.has_text(css(".account"), "It may still be going on")
  expect tab.texts(css(".spares dd")) == ["–"]
  expect tab.has_text(css(".weeks p"), "a log that goes back 7 days")
}

test "a new product's first call gives no forecast, and the page says why" {
  tab = open_findings()
  tab.click("Calls")
  import_csv(tab, "date,product,cartons\n2027-02-22,Lamp,2000")
  import_csv(tab, "date,product,part,code\n2027-02-26,Lamp,Hinge,270222")
  tab.click("Findings")
  tab.click("Hinge, Lamp")
  expect tab.texts(css(".spares dd")) == ["–"] and tab.count(css(".weeks .ahead")) == 0
  expect tab.has_text(css(".weeks p"), "Too few of this product's cartons have been opened")
}
