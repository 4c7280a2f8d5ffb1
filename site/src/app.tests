import test_tabs { css, open_tab }

with test_tabs

test "the first visit names the sample's worst stretch" {
  tab = open_tab("/")
  expect tab.texts(css(".subject")) == ["Hinge · Alder wardrobe"]
  expect tab.texts(css(".summary h2")) == ["Likely bad stretch: Nov 5 to Nov 13, 2026"]
}

test "choosing a part shows its finding" {
  tab = open_tab("/")
  tab.click("Drawer runner, Cove desk")
  expect tab.texts(css(".summary h2")) == ["Likely bad stretch: Aug 11 to Aug 14, 2026"]
  tab.click("Shelf pin, Birk bookcase")
  expect tab.texts(css(".summary h2")) == ["No bad stretch so far"]
}
