import test_tabs { css, open_tab }
import ./rules/sample

with test_tabs

test "the first visit names the sample's worst stretch" {
  tab = open_tab("/")
  expect tab.texts(css(".subject")) == ["Hinge · Alder wardrobe"]
  expect tab.texts(css(".summary h2")) == ["Likely bad stretch: Nov 5 to Nov 13, 2026"]
}

test "choosing a part shows its finding" {
  tab = open_tab("/")
  tab.click("Drawer runner, Cove desk")
  expect tab.texts(css(".summary h2")) == ["Likely bad stretch: Aug 11 to Aug 14, 2026"]
  tab.click("Shelf pin, Birk bookcase")
  expect tab.texts(css(".summary h2")) == ["No bad stretch so far"]
}

test "the timeline has a dot for each call, and a red mark for each bad day" {
  tab = open_tab("/")
  hinge_calls = sample.sample_log().calls.count(call => call.part == "Hinge")
  expect tab.count(css(".timeline circle")) == hinge_calls
  expect tab.count(css(".timeline .verdicts .verdict-bad")) == 7

  // There are 118 weekdays from July 1 to December 11, and 50 in ten weeks.
  expect tab.count(css(".timeline .cartons rect")) == 118
  tab.click("Ten weeks")
  expect tab.count(css(".timeline .cartons rect")) == 50
}

test "the arrow keys read out each day, beginning with the first bad one" {
  tab = open_tab("/")
  tab.press_in(css(".plot"), "right")
  expect tab.texts(css(".readout strong")) == ["Thu, Nov 5: Likely bad."]
  tab.press("left")
  expect tab.texts(css(".readout strong")) == ["Wed, Nov 4: Too recent to tell."]
}

test "pointing at the timeline reads out the nearest packing day" {
  tab = open_tab("/")
  tab.point_at(css(".plot"), 1, 50)
  expect tab.texts(css(".readout strong")) == ["Wed, Jul 1: Clean."]
}
