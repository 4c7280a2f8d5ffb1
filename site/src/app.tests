import test_tabs { css, open_tab, wait }
import ./page_helpers { import_csv, numbers }
import ./rules/sample

with test_tabs

test "the first visit names the sample's worst stretch" {
  tab = open_tab("/")
  expect tab.texts(css(".subject")) == ["Hinge · Alder wardrobe"]
  expect tab.texts(css(".summary h2")) == ["Likely bad stretch: Nov 5 to Nov 13, 2026"]
}

const readme: Str = embed "../../README.md"

test "the example in README.md runs as shown" {
  // The text and the fenced blocks take turns, and a block's first line names its language.
  sections = readme.split_text("```").list()
  blocks = [1, 3, 5].map(at => sections[at].lines()[1..].join("\n"))
  (totals, calls, shown) = (blocks[0], blocks[1], blocks[2])

  tab = open_tab("/")
  tab.click("Packing")
  import_csv(tab, totals)
  tab.click("Calls")
  import_csv(tab, calls)
  tab.click("Findings")
  tab.click("Slat, Elm cot")
  expect tab.texts(css(".summary h2, .account, .spares dt, .spares dd")).join("\n") == shown
}

test "the sample's calls each ask for one, so no average is shown" {
  tab = open_tab("/")
  expect tab.texts(css(".part .to-come"))[0] == "22 pieces to come"
  expect tab.texts(css(".spares dd"))[0] == "22 pieces" and tab.count(css(".spares dd")) == 2
  tab.click("Cam lock, All products")
  expect tab.texts(css(".spares dd")) == ["13 pieces", "Probably 9 to 19 pieces"]
  expect tab.texts(css("thead th")) == ["Product", "Calls logged", "Half call within", "By itself"]
}

test "choosing a part shows its finding" {
  tab = open_tab("/")
  tab.click("Drawer runner, Cove desk")
  expect tab.texts(css(".summary h2")) == ["Likely bad stretch: Aug 11 to Aug 14, 2026"]
  tab.click("Shelf pin, Birk bookcase")
  expect tab.texts(css(".summary h2")) == ["No bad stretch so far"]
  expect tab.has_text(css(".account"), "Cartons packed since Oct 20 are too recent to clear.")
}

test "the timeline has a dot for each call, and a red mark for each bad day" {
  tab = open_tab("/")
  hinge_calls = sample.sample_log().calls.count(call => call.part == "Hinge")
  expect tab.count(css(".timeline circle")) == hinge_calls
  expect tab.count(css(".timeline .verdicts .verdict-bad")) == 7

  // There are 118 weekdays from July 1 to December 11, and 50 in ten weeks.
  expect tab.count(css(".timeline .cartons rect")) == 118
  tab.click("Ten weeks")
  expect tab.count(css(".timeline .cartons rect")) == 50
}

test "the arrow keys read out each day, beginning with the first bad one" {
  tab = open_tab("/")
  tab.press_in(css(".plot"), "right")
  expect tab.texts(css(".readout strong")) == ["Thu, Nov 5: Likely bad."]
  tab.press("left")
  expect tab.texts(css(".readout strong")) == ["Wed, Nov 4: Too recent to tell."]
}

test "pointing at the timeline reads out the nearest packing day" {
  tab = open_tab("/")
  tab.point_at(css(".plot"), 1, 50)
  expect tab.texts(css(".readout strong")) == ["Wed, Jul 1: Clean."]
}

test "the last week's bar counts the calls from December 5 to 11" {
  tab = open_tab("/")
  recent = sample.sample_log().calls.count(call => {
    call.part == "Hinge" and call.received.month == 12 and call.received.day >= 5
  })

  expect tab.texts(css(".weeks .count"))[7] == "{recent}"
  expect tab.texts(css(".weeks .ticks span")) == ["Oct 17", "Nov 14", "Dec 12", "Jan 9"]
}

// In the made-up factory, half the calls really come within 25 days, and nine in ten within 44.
// The wardrobe's curve rests on its own 83 whole codes.
test "the delay that's shown is close to the sample's true one" {
  tab = open_tab("/")
  expect tab.texts(css(".delay strong")) == ["22 days", "49 days"]

  // The curve has a point for each day, whose height is measured from the top.
  expect tab.texts(css(".marker"))[0] == "50% by day 22"
  expect numbers(tab, ".curve polyline", "points")[2 * 22 + 1].is_near(50.0, 0.5)
}

test "a bad day's bar shows the calls that are still to come" {
  tab = open_tab("/")

  // November 5 is the 92nd weekday. With 13% of its calls to come at 72 in 1,000, it gains 9.6.
  logged = numbers(tab, ".rates g:nth-of-type(92) .logged", "height")[0]
  expected = numbers(tab, ".rates g:nth-of-type(92) .expected", "height")[0]
  expect tab.texts(css(".gridline")) == ["100", "50"] and (expected - logged).is_near(9.6, 0.5)
}

test "looking back shows only what was known then" {
  tab = open_tab("/")
  tab.type("Day shown", "0")
  expect tab.texts(css(".summary h2")) == ["Too early to say"]
  expect tab.texts(css(".calls dd"))[0] == "0"
  expect tab.count(css(".verdict-clean")) == 0
  tab.click("Back to today")
  expect tab.texts(css(".look-back strong")) == ["Dec 11, 2026"]
  expect tab.count(css(".verdict-clean")) > 0
}

test "a replay can be paused, and runs on to today" {
  tab = open_tab("/")
  tab.click("Replay")
  wait(1s)
  tab.click("Pause")
  paused_at = tab.value("Day shown")
  wait(1s)
  expect tab.value("Day shown") == paused_at and paused_at != "0"

  tab.type("Day shown", "140")
  tab.click("Play")
  wait(3s)
  expect tab.texts(css(".look-back strong")) == ["Dec 11, 2026"] and tab.is_visible("Replay")
}

test "moving the slider stops a replay" {
  tab = open_tab("/")
  tab.click("Replay")
  tab.type("Day shown", "100")
  wait(1s)
  expect tab.value("Day shown") == "100"
}

test "every screen fits a phone" {
  tab = open_tab("/")
  tab.resize(360, 740)
  for screen in ["Calls", "Packing", "Findings"] {
    tab.click(screen)
    expect not tab.overflows_horizontally(css("html"))
  }
}

test "random use never breaks the page" {
  set_time_limit(120s)
  tab = open_tab("/")
  tab.click(each("Sample", "My log"))
  tab.run_random_steps(60)
  expect tab.is_visible("Missing Parts Call Log")
}
