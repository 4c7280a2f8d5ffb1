// These tests read back the logs in rules/worked_logs.tests, on July 24, 2026.
import clock { FakeClock }
import test_tabs { css, open_tab, wait }
import ../page_helpers { import_csv, noon_on_july_24_ms, open_worked_log }
import ../rules/worked_logs {
  bad_shelves_and_desks, beds, beds_and_sofas, joined, run_of_desks, shelves_still_bad, short_bin,
}

with test_tabs
with Clock = FakeClock { ms: noon_on_july_24_ms }

test "a short bin is listed first, with its stretch, its timeline and its weeks" {
  set_time_limit(120s)
  tab = open_worked_log(short_bin())
  expect tab.texts(css(".part small"))[..2] == ["All products", "Likely bad"]
  expect tab.texts(css(".subject")) == ["Hinge · All products"]
  expect tab.texts(css(".summary h2")) == ["Likely bad stretch: Apr 15 to Apr 18, 2026"]

  // An ordinary day draws one call from 600 cartons.
  expect tab.texts(css(".account"))
    == ["The 2,400 cartons packed then drew 28 complaints, where the usual rates would give 4."]
  expect tab.texts(css(".rate dd")) == ["11.7", "Usually 1.7"]
  expect tab.texts(css(".calls dd"))[0] == "195" and tab.count(css(".timeline circle")) == 195
  expect tab.texts(css(".unsettled dd")) == ["37,800", "From 63 packing days"]

  // The true number is 30, and six calls came in the last week.
  expect tab.texts(css(".spares dd")) == ["28 pieces", "Probably 21 to 36 pieces"]
  expect tab.texts(css(".weeks strong")) == ["28 more pieces"]
  expect tab.texts(css(".weeks .count"))[7..9] == ["6", "7"]

  tab.press_in(css(".plot"), "right")
  expect tab.texts(css(".readout")) == [
    "Wed, Apr 15: Likely bad. 7 complaints in 600 cartons, or 11.7 per 1,000, with 99% of its calls "
      + "in. The usual rates would give 1.",
  ]
}

// The slider counts from the first call, on January 17.
test "it follows looking back and a replay, even to before it had two products" {
  set_time_limit(120s)
  tab = open_worked_log(short_bin())
  tab.type("Day shown", "103")
  expect tab.texts(css(".look-back strong")) == ["Apr 30, 2026"]
  expect tab.texts(css(".summary h2")) == ["Too early to say"]
  expect tab.texts(css(".calls dd"))[0] == "88" and tab.count(css(".verdict-bad")) == 0

  tab.type("Day shown", "0")
  expect tab.texts(css(".part small")) == ["Bed", "Too little to go on"]
  expect tab.texts(css(".account"))
    == ["It takes a counted call and two products, and Hinge didn't have those yet."]

  tab.type("Day shown", "182")
  tab.click("Play")
  wait(1s)
  expect tab.texts(css(".subject")) == ["Hinge · All products"]
  expect tab.texts(css(".calls dd"))[0] == "195"
}

test "it follows the log's start" {
  set_time_limit(120s)
  tab = open_worked_log(short_bin())
  tab.click("Hinge, All products")
  tab.click("Set when the log began")
  tab.type("Log kept since", "2026-05-10")
  tab.click("Save the date")
  expect tab.texts(css(".calls dd"))[0] == "74" and tab.count(css(".verdict-bad")) == 0
}

test "with no stretch, it says since when the cartons are too recent" {
  set_time_limit(120s)
  tab = open_worked_log(run_of_desks())
  tab.click("Hinge, All products")
  expect tab.texts(css(".summary h2")) == ["No bad stretch so far"]
  expect tab.has_text(css(".account"), "Cartons packed since Jun 2 are too recent to clear.")
  expect tab.texts(css(".spares dd"))[0] == "30 pieces"
}

test "a product that borrows its delay makes the range rough, and one with no forecast is named" {
  set_time_limit(120s)
  tab = open_worked_log(beds_and_sofas())
  expect tab.texts(css(".spares dd")) == ["134 pieces", "A rough guess: 119 to 150 pieces"]
  expect tab.has_text(css(".account"), "borrows its delay, as Sofa does.")

  tab.click("Calls")
  import_csv(tab, "date,product,part,code\n2026-07-01,Lamp,Hinge,260601")
  tab.click("Findings")
  expect tab.texts(css(".spares dd"))
    == ["134 pieces", "A rough guess: 119 to 150 pieces", "Leaves out Lamp, with no forecast yet"]
  expect tab.texts(css(".calls dd")) == ["1,895", "1 with no matching day"]
}

test "if only a product has a stretch, the summary names it, and the range allows for it" {
  set_time_limit(120s)
  tab = open_worked_log(joined([beds(), shelves_still_bad()]))
  tab.click("Hinge, All products")
  expect tab.texts(css(".summary h2")) == ["Worth a look: a stretch in Shelf"]
  expect tab.texts(css(".account"))[1]
    == "Shelf's own finding. Likely bad stretch: Jun 29 to Jul 12, 2026."

  // That's the beds' 133, and the shelves' 133 or 249.
  expect tab.texts(css(".spares dd"))
    == ["266 pieces", "Probably 186 to 382 pieces", "382 pieces if it hasn't stopped in Shelf"]
}

test "with overlapping faults in two products, the list has their two figures added together" {
  set_time_limit(120s)
  tab = open_worked_log(bad_shelves_and_desks())
  expect tab.texts(css(".part .to-come")) == [222, 158, 64].map(count => "{count} pieces to come")

  // The true number is 234.
  tab.click("Hinge, All products")
  expect tab.texts(css(".spares dd"))[..2] == ["222 pieces", "Probably 180 to 266 pieces"]
}

test "the sample's cam locks are followed across their two products" {
  tab = open_tab("/")
  expect tab.count(css(".part small", text: "All products")) == 1
  tab.click("Cam lock, All products")
  expect tab.texts(css(".summary h2")) == ["No bad stretch so far"]
  expect tab.has_text(css(".account"), "Cartons packed since Oct 15 are too recent to clear.")
  expect tab.texts(css(".calls dd"))[0] == "66" and tab.texts(css(".spares dd"))[0] == "13 pieces"
}
