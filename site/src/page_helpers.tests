import test_tabs { BrowserTab, css, open_tab }
import ./rules/log { Call, Log }
import ./rules/sheets
import ./rules/worked_logs { july_24 }

pub fn open_own_log(screen: Str) -> BrowserTab {
  tab = open_tab("/")
  tab.click("My log")
  tab.click(screen)
  tab
}

pub fn add_total(tab: BrowserTab, product: Str, packed: Str, cartons: Str) {
  tab.type(css("#new-total-product"), product)
  tab.type("Packed on", packed)
  tab.type("Cartons packed", cartons)
  tab.click("Save the total")
}

// The table's rows, without the buttons that follow their first `columns` cells.
pub fn rows(tab: BrowserTab, columns: Int) -> List<Text> {
  cells = tab.texts(css("tbody td"))
  if cells.size <= columns { return [] }
  cells.chunks(columns + 1).map(row => row[..columns].join(" | "))
}

pub fn fill_call(tab: BrowserTab, product: Str, part: Str, code: Str) {
  tab.type(css("#new-call-product"), product)
  tab.type(css("#new-call-part"), part)
  tab.type(css("#new-call-code"), code)
}

pub fn log_call(tab: BrowserTab, product: Str, part: Str, code: Str) {
  fill_call(tab, product, part, code)
  tab.click("Log the call")
}

pub fn import_csv(tab: BrowserTab, text: Str) {
  tab.add_file("sheet.csv", "text/csv", text.bytes)
  tab.drop_files(css(".drop-zone"), ["sheet.csv"])
}

pub fn import_together(tab: BrowserTab, texts: [Text]) {
  names = List.filled_by(texts.size, at => "sheet-{at + 1}.csv")
  for at, text in texts { tab.add_file(names[at], "text/csv", text.bytes) }
  tab.drop_files(css(".drop-zone"), names.map(name => name[..]))
}

// Goes to a screen, and returns the file that its table exports.
pub fn export_from(tab: BrowserTab, screen: Str) -> Text {
  tab.click(screen)
  before = tab.downloads().size
  tab.click("Export")
  tab.downloads().get(before)?.text() else panic("nothing was exported")
}

// The file of calls, and then the file of totals.
pub fn export_both(tab: BrowserTab) -> List<Text> {
  ["Calls", "Packing"].map(screen => export_from(tab, screen))
}

pub const noon_on_july_24_ms = 1_784_894_400_000

// Shows the findings for one of rules/worked_logs.tests. The test's clock has to say July 24.
pub fn open_worked_log(log: Log) -> BrowserTab {
  tab = open_own_log("Calls")
  import_csv(tab, sheets.write_batches(log.batches))
  import_csv(tab, sheets.write_calls(log.as_of(july_24).calls.map(it => Call { ..it, id: "" })))
  tab.click("Findings")
  tab
}

// The numbers in one of a drawing's attributes, such as the points of a line.
pub fn numbers(tab: BrowserTab, selector: Str, attribute: Str) -> List<F64> {
  var text = tab.attribute(css(selector), attribute) else panic("there's no such attribute")
  for separator in ["M", "C", ",", "%", ";"] { text = text.replace(separator, " ") }
  text.words().list().filter_map(word => word.to_float())
}
