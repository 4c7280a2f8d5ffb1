// These tests read back the logs in rules/worked_logs.tests, on July 24, 2026.
import clock { FakeClock }
import test_tabs { css, wait }
import ../page_helpers { fill_call, noon_on_july_24_ms, open_worked_log }
import ../rules/worked_logs {
  asking_for, beds, beds_and_desks, beds_and_sofas, beds_by_one_and_four, even_line,
  shelves_bad_in_april, shelves_still_bad, shipped_waits, sofas, sound_line, worsening_shelves,
}

with test_tabs
with Clock = FakeClock { ms: noon_on_july_24_ms }

test "each product shows the delay that it goes by, as known on the day that's shown" {
  set_time_limit(120s)
  tab = open_worked_log(beds_and_desks())
  tab.click("Hinge, Desk")
  expect tab.texts(css(".source"))
    == ["This delay is Desk's own, from 28 traced calls with a whole code."]
  expect tab.texts(css(".delay strong")) == ["89 days", "119 days"]

  // March 27 is 119 days old.
  expect tab.has_text(css(".account"), "Cartons packed since Mar 28 are too recent to clear.")
  expect tab.texts(css(".spares dd")) == ["23 pieces", "Probably 15 to 32 pieces"]

  tab.click("Hinge, Bed")
  expect tab.texts(css(".source"))
    == ["This delay is Bed's own, from 1,887 traced calls with a whole code."]
  expect tab.texts(css(".delay strong")) == ["12 days", "17 days"]

  // The slider counts from the first call, on January 13.
  tab.type("Day shown", "108")
  expect tab.texts(css(".look-back strong")) == ["May 1, 2026"]
  expect tab.has_text(css(".source"), "This delay is Bed's own, from 1,047 traced calls")
  tab.click("Hinge, Desk")
  expect tab.has_text(css(".source"), "borrowed from the whole log's 1,054 traced calls")
  expect tab.has_text(css(".source"), "Desk has 7, and needs 20 for its own.")
}

test "a borrowed delay is shown with no age for clearing, and its range is a rough guess" {
  set_time_limit(120s)
  tab = open_worked_log(beds_and_sofas())
  tab.click("Hinge, Bed")
  expect tab.texts(css(".subject")) == ["Hinge · Bed"] and tab.count(css(".marker")) == 2
  expect tab.texts(css(".spares dd")) == ["133 pieces", "Probably 118 to 149 pieces"]

  tab.click("Hinge, Sofa")
  expect tab.texts(css(".delay p")) == [
    "Half call within 12 days of packing. "
      + "This delay is borrowed from the whole log's 1,894 traced calls with a whole code. "
      + "Sofa has 7, and needs 20 for its own.",
  ]
  expect tab.count(css(".marker")) == 1 and tab.count(css(".unopened")) == 0
  expect tab.has_text(css(".account"), "Sofa has 7 of 20.")
  expect tab.texts(css(".spares dd")) == ["1 piece", "A rough guess: 0 to 3 pieces"]
  expect tab.count(css(".timeline .verdicts .verdict-unknown")) == 100
}

test "while a product borrows its delay, its calls and their previews have too little to go on" {
  set_time_limit(120s)
  tab = open_worked_log(beds_and_sofas())
  tab.click("Calls")
  fill_call(tab, "Sofa", "Hinge", "260416")
  expect tab.texts(css(".preview li small")) == ["Too little to go on"]
  tab.type(css("input[type=search]"), "Sofa")
  wait(1s)
  expect tab.texts(css("tbody .toned")) == List.filled(7, "Too little to go on")
}

test "a stretch that may still be going on shows the spares to come if it hasn't stopped" {
  tab = open_worked_log(shelves_still_bad())
  expect tab.has_text(css(".account"), "It may still be going on")
  expect tab.texts(css(".spares dd"))
    == ["133 pieces", "Probably 60 to 249 pieces", "249 pieces if it hasn't stopped since Jun 29"]
}

test "a stretch that's over has no such figure" {
  tab = open_worked_log(shelves_bad_in_april())
  expect tab.texts(css(".summary h2")) == ["Likely bad stretch: Apr 15 to Apr 21, 2026"]
  expect tab.texts(css(".spares dd")) == ["30 pieces", "Probably 23 to 38 pieces"]
}

test "a fault that got worse is shown as two stretches, and the weeks follow the later one" {
  set_time_limit(120s)
  tab = open_worked_log(worsening_shelves())
  expect tab.texts(css(".summary h2")) == ["Likely bad stretch: Jun 29 to Jul 8, 2026"]
  expect tab.texts(css(".account"))[1].starts_with("Likely bad stretch: Apr 30 to Jun 28, 2026.")

  // The true number is 178, of which 58 come next week.
  expect tab.texts(css(".spares dd"))
    == ["189 pieces", "Probably 145 to 234 pieces", "220 pieces if it hasn't stopped since Apr 30"]
  expect tab.texts(css(".weeks .count"))[7..9] == ["60", "62"]
}

test "a fault that got worse is forecast in pieces, whichever way it goes on" {
  set_time_limit(120s)
  tab = open_worked_log(asking_for([3], "Shelf", worsening_shelves()))
  expect tab.texts(css(".summary h2")) == ["Likely bad stretch: Jun 29 to Jul 8, 2026"]
  expect tab.texts(css(".account strong")) == ["Likely bad stretch: Apr 30 to Jun 28, 2026."]
  expect tab.texts(css(".spares dd"))[..3]
    == ["566 pieces", "Probably 435 to 704 pieces", "661 pieces if it hasn't stopped since Apr 30"]
  expect tab.texts(css(".weeks .count"))[8..10] == ["186", "144"]
}

// The slider counts from the first call, on January 17.
test "while a fault is getting worse, the latest likely bad stretch leads, and may be going on" {
  set_time_limit(120s)
  tab = open_worked_log(worsening_shelves())
  tab.type("Day shown", "178")
  expect tab.texts(css(".look-back strong")) == ["Jul 14, 2026"]
  expect tab.texts(css(".summary h2")) == ["Likely bad stretch: Jun 29 to Jul 2, 2026"]
  expect tab.texts(css(".account"))[0].ends_with("It may still be going on, so check the line.")
  expect tab.texts(css(".account strong"))
    == ["Likely bad stretch: Apr 30 to Jun 18, 2026.", "Worth a look: Jun 24 to Jun 25, 2026."]
  expect tab.texts(css(".spares dd"))
    == ["145 pieces", "Probably 33 to 423 pieces", "423 pieces if it hasn't stopped since Jun 29"]
}

test "a product that borrows a delay borrows its transit too" {
  set_time_limit(120s)
  shipped_beds = even_line("Bed", shipped_waits)
  tab = open_worked_log(worked_logs.joined([shipped_beds, sofas(10, days_apart: 10, wait: 54)]))
  tab.click("Hinge, Sofa")
  expect tab.texts(css(".delay p")) == [
    "Half call within 54 days of packing. "
      + "This delay is borrowed from the whole log's 1,472 traced calls with a whole code. "
      + "Sofa has 5, and needs 20 for its own.",
  ]
  expect tab.count(css(".timeline .verdicts .verdict-unknown")) == 100
  expect tab.texts(css(".spares dd")) == ["6 pieces", "A rough guess: 2 to 11 pieces"]
}

// The true number is 543, at 70 a week until the last cartons' calls begin.
test "a sound line with a long transit has no stretch, and its calls are expected to go on" {
  set_time_limit(120s)
  tab = open_worked_log(even_line("Bed", shipped_waits))
  expect tab.texts(css(".summary h2")) == ["No bad stretch so far"]
  expect tab.has_text(css(".account"), "Cartons packed since May 27 are too recent to clear.")
  expect tab.texts(css(".spares dd"))[0] == "544 pieces"
  expect tab.texts(css(".weeks .count")) == List<Text>.filled(13, "70") + ["69", "69", "46"]
}

test "if every call asks for four, the figure, the list and the weeks are all in pieces" {
  set_time_limit(120s)
  tab = open_worked_log(asking_for([4], "Bed", beds()))
  expect tab.texts(css(".spares dd"))
    == ["533 pieces", "Probably 471 to 596 pieces", "4.0 pieces a call, on average"]
  expect tab.texts(css(".part .to-come")) == ["533 pieces to come"]
  expect tab.texts(css(".weeks h3")) == ["Pieces requested by the week"]
  expect tab.texts(css(".weeks strong")) == ["533 more pieces"]

  // Next week will really bring another 280.
  counts = tab.texts(css(".weeks .count"))
  expect counts[..8] == List.filled(8, "280") and counts[8] == "281"
  expect tab.texts(css(".calls dd"))[0] == "1,887"
}

test "calls for one and for four are forecast at an average of 2.5" {
  set_time_limit(120s)
  tab = open_worked_log(beds_by_one_and_four())
  expect tab.texts(css(".spares dd"))
    == ["666 pieces", "Probably 603 to 730 pieces", "2.5 pieces a call, on average"]
}

// With one spare to a call, the figure is a little under 249.
test "the figure for if it hasn't stopped is in pieces too" {
  tab = open_worked_log(asking_for([3], "Shelf", shelves_still_bad()))
  expect tab.texts(css(".spares dd"))[2] == "746 pieces if it hasn't stopped since Jun 29"
}

test "on a phone, a week's hundreds of pieces don't run into the next week's" {
  tab = open_worked_log(asking_for([50], "Shelf", sound_line("Shelf")))
  tab.resize(360, 740)
  labels = [7, 8].map(week => tab.bounding_box(css(".weeks ol li:nth-child({week}) .count")))
  expect labels[0].x + labels[0].width + 1.0 <= labels[1].x
}

test "a slow seller's delay fits a phone" {
  set_time_limit(120s)
  tab = open_worked_log(beds_and_desks())
  tab.click("Hinge, Desk")
  tab.resize(360, 740)
  expect not tab.overflows_horizontally(css("html"))
}
