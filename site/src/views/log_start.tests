// These tests read back the log in rules/worked_logs.tests that was begun late, on July 24, 2026.
import clock { FakeClock }
import test_tabs { BrowserTab, css }
import ../page_helpers { import_csv, open_worked_log }
import ../rules/helpers { date }
import ../rules/worked_logs { blank_call_on, shelves_logged_late }

with test_tabs
with Clock = FakeClock { ms: 1_784_894_400_000 }

fn with_a_call_on(received: Str) -> BrowserTab {
  open_worked_log(shelves_logged_late([blank_call_on(date(received))]))
}

fn keep_since(tab: BrowserTab, since: Str) {
  tab.click(css(".log-start button"))
  tab.type("Log kept since", since)
  tab.click("Save the date")
}

const false_alarm: Text = "Likely bad stretch: Mar 24 to Jul 5, 2026"

test "a call with the wrong year blames a sound line only until the log's start is given" {
  set_time_limit(120s)
  tab = with_a_call_on("2025-07-20")
  expect tab.texts(css(".summary h2")) == [false_alarm]
  keep_since(tab, "2026-05-02")
  expect tab.texts(css(".summary h2")) == ["No bad stretch so far"]
  expect tab.texts(css(".calls dd"))[0] == "83"
  expect tab.texts(css(".spares dd")) == ["29", "Probably 21 to 38"]
}

// All that Findings says of the parts, today and on the first day that it can look back to.
fn findings_shown(tab: BrowserTab) -> List<Text> {
  tab.click("Findings")
  today = tab.texts(css(".findings"))
  tab.type("Day shown", "0")
  at_first = tab.texts(css(".findings"))
  tab.click("Back to today")
  today + at_first
}

fn exported_calls(tab: BrowserTab) -> List<Text> {
  tab.click("Calls")
  tab.click("Export")
  text = tab.downloads().last()?.text() else panic("nothing was exported")
  text.lines()[1..].map(line => "{line}")
}

test "whatever calls are dated before the log was kept, they change no finding and are exported" {
  set_time_limit(120s)
  early_rows = each(
    "2000-01-01,Shelf,Hinge,\n",
    "2026-05-01,Shelf,Hinge,260420\n".repeat(30),
    "2025-08-01,SHELF,hinge,2507??\n",
    "2026-01-01,Shelf,Dowel,250701\n2026-01-01,Lamp,Hinge,\n",
  )

  tab = open_worked_log(shelves_logged_late([]))
  without = findings_shown(tab)
  tab.click("Calls")
  import_csv(tab, "date,product,part,code\n{early_rows}")
  expect findings_shown(tab) != without
  keep_since(tab, "2026-05-02")
  expect findings_shown(tab) == without
  expect exported_calls(tab).size == 83 + early_rows.lines().size
}
