// These tests read back the log in rules/worked_logs.tests that was begun late, on July 24, 2026.
import clock { FakeClock }
import test_tabs { BrowserTab, becomes_true, css, wait }
import ../page_helpers {
  export_from, fill_call, import_csv, noon_on_july_24_ms, open_own_log, open_worked_log, rows,
}
import ../rules/helpers { date }
import ../rules/worked_logs { blank_call_on, shelves_logged_late }

with test_tabs
with Clock = FakeClock { ms: noon_on_july_24_ms }

fn with_a_call_on(received: Str) -> BrowserTab {
  open_worked_log(shelves_logged_late([blank_call_on(date(received))]))
}

fn keep_since(tab: BrowserTab, since: Str) {
  tab.click(css(".log-start button"))
  tab.type("Log kept since", since)
  tab.click("Save the date")
}

const false_alarm: Text = "Likely bad stretch: Mar 24 to Jul 5, 2026"

test "a call with the wrong year blames a sound line only until the log's start is given" {
  set_time_limit(120s)
  tab = with_a_call_on("2025-07-20")
  expect tab.texts(css(".summary h2")) == [false_alarm]
  keep_since(tab, "2026-05-02")
  expect tab.texts(css(".summary h2")) == ["No bad stretch so far"]
  expect tab.texts(css(".calls dd"))[0] == "83"
  expect tab.texts(css(".spares dd")) == ["29 pieces", "Probably 21 to 38 pieces"]
}

// All that Findings says of the parts, today and on the first day that it can look back to.
fn findings_shown(tab: BrowserTab) -> List<Text> {
  tab.click("Findings")
  today = tab.texts(css(".findings"))
  tab.type("Day shown", "0")
  at_first = tab.texts(css(".findings"))
  tab.click("Back to today")
  today + at_first
}

test "whatever calls are dated before the log was kept, they change no finding and are exported" {
  set_time_limit(120s)
  early_rows = each(
    "2000-01-01,Shelf,Hinge,\n",
    "2026-05-01,Shelf,Hinge,260420\n".repeat(30),
    "2025-08-01,SHELF,hinge,2507??\n",
    "2026-01-01,Shelf,Dowel,250701\n2026-01-01,Lamp,Hinge,\n",
  )

  tab = open_worked_log(shelves_logged_late([]))
  without = findings_shown(tab)
  tab.click("Calls")
  import_csv(tab, "date,product,part,code\n{early_rows}")
  expect findings_shown(tab) != without
  keep_since(tab, "2026-05-02")
  expect findings_shown(tab) == without
  expect export_from(tab, "Calls").lines()[1..].size == 83 + early_rows.lines().size
}

fn start_shown(tab: BrowserTab) -> Text { tab.texts(css(".log-start")).join("") }

test "the date is saved but not exported, and clearing it brings back the earliest call" {
  set_time_limit(120s)
  tab = with_a_call_on("2025-07-20")
  unset = "The log begins with its earliest call, on Jul 20, 2025. Set when the log began"
  expect start_shown(tab) == unset
  exported = export_from(tab, "Calls")
  tab.click("Findings")
  keep_since(tab, "2026-05-02")
  tab.reload()
  expect becomes_true(5s, () => tab.is_visible("No bad stretch so far"))
  expect start_shown(tab)
    == "Log kept since May 2, 2026. 1 call is dated before that, and not counted. "
      + "Change when the log began"
  expect exported.lines()[1..].size == 84 and export_from(tab, "Calls") == exported

  tab.click("Findings")
  tab.click("Change when the log began")
  expect tab.value("Log kept since") == "2026-05-02"
  tab.click("Clear the date")
  expect start_shown(tab) == unset and tab.texts(css(".summary h2")) == [false_alarm]
}

test "the date has to be from 2000 to today" {
  tab = open_own_log("Findings")
  tab.click("Set when the log began")
  for (typed, message) in [
    ("2026-07-25", "That day hasn't come yet."),
    ("1999-12-31", "Check the year."),
    ("", "Give a whole date, such as 2026-07-24."),
  ] {
    tab.type("Log kept since", typed)
    tab.click("Save the date")
    expect tab.texts(css(".field-error")) == [message]
  }

  tab.click("Cancel")
  expect start_shown(tab).starts_with("The log will begin with its earliest call.")
  keep_since(tab, "2000-01-01")
  expect start_shown(tab).starts_with("Log kept since Jan 1, 2000.")
  keep_since(tab, "2026-07-24")
  expect start_shown(tab).starts_with("Log kept since Jul 24, 2026.")
}

test "the date reaches another tab, can be undone, and isn't the sample's" {
  first = open_own_log("Findings")
  second = open_own_log("Findings")
  keep_since(first, "2026-05-02")
  keep_since(first, "2026-06-01")
  first.click("Undo")
  wait(1s)
  expect start_shown(second).starts_with("Log kept since May 2, 2026.")
  second.click("Sample")
  expect start_shown(second).starts_with("The log begins with its earliest call")
}

test "looking back goes to the day that's set, even if no call had come by then" {
  set_time_limit(120s)
  tab = with_a_call_on("2025-07-20")
  keep_since(tab, "2026-04-20")
  tab.type("Day shown", "0")
  expect tab.texts(css(".look-back strong")) == ["Apr 20, 2026"]
  expect tab.texts(css(".calls dd"))[0] == "0"
}

test "an early call is flagged in the form and the table, until its date is corrected" {
  tab = open_own_log("Findings")
  keep_since(tab, "2026-05-02")
  tab.click("Calls")
  flag = "That's before the log began, on May 2, 2026. "
    + "The call will be kept, but will count in no finding."
  fill_call(tab, "Shelf", "Hinge", "")
  tab.type("Called on", "2026-05-01")
  expect tab.texts(css("form .alert")) == [flag] and tab.count(css(".preview")) == 0
  tab.click("Log the call")
  expect rows(tab, 7) == ["May 1, 2026 | Shelf | Hinge | 1 | ?????? | – | Before the log began"]
  tab.click("Findings")
  expect tab.is_visible("No calls count yet")

  tab.click("Calls")
  tab.click("Edit Hinge ?????? of May 1")
  expect tab.texts(css("dialog .alert")) == [flag]
  tab.type(css("#edit-call-date"), "2026-05-02")
  expect tab.count(css("dialog .alert")) == 0
  tab.click("Save changes")
  expect rows(tab, 7) == ["May 2, 2026 | Shelf | Hinge | 1 | ?????? | – | No matching day"]
}

test "a first call that's long before the next is warned of, with a way to the setting" {
  set_time_limit(120s)
  tab = with_a_call_on("2025-07-20")
  expect tab.has_text(
    css(".doubt"),
    "The earliest call is on Jul 20, 2025, and the next on May 2, 2026.",
  )
  tab.click("say when the log began")
  tab.type("Log kept since", "2026-05-02")
  tab.press("enter")
  expect tab.count(css(".doubt")) == 0
  tab.click("Undo")
  expect tab.count(css(".doubt")) == 1
}

test "the warning takes more than 30 days" {
  set_time_limit(120s)
  (received, warnings) = each(("2026-04-02", 0), ("2026-04-01", 1))
  expect with_a_call_on(received).count(css(".doubt")) == warnings
}
