// Steps and readings that the page's tests share.
import csv
import test_tabs { BrowserTab, css, open_tab }
import ./files/point_tables { cup_and_band, straight_lines }

pub fn enter(tab: BrowserTab, field: Str, text: Str) {
  tab.type(field, text)
  tab.press_in(field, "enter")
}

pub fn choose_size(tab: BrowserTab, size: Str) { tab.click(css(".size-name", text: size)) }

pub fn summary(tab: BrowserTab) -> Text { tab.texts(css("#summary"))[0] }

// Each span's verdict in the table under the drawing.
pub fn verdicts(tab: BrowserTab) -> List<Text> { tab.texts(css("#spans .verdict:not(.whole)")) }

pub fn open_sample(tab: BrowserTab, label: Str) {
  tab.click("Samples")
  tab.click(label)
}

pub fn paste_table(tab: BrowserTab, table: Str) {
  tab.click("Load pieces")
  tab.paste("Or paste the table", table)
}

pub fn walking_table(table: Str) -> BrowserTab {
  tab = open_tab("/")
  paste_table(tab, table)
  tab.click("Walk these pieces")
  tab
}

pub fn walking(cup: Str, band: Str, size: Str = "M") -> BrowserTab {
  walking_table(cup_and_band(cup, band, size))
}

// Each span's figure in Every size.
pub fn figures(tab: BrowserTab) -> List<Text> { tab.texts(css("#grid .now")) }

// Cup is 4, 7 and 10 mm longer than Band.
pub fn graded_table() -> Text {
  straight_lines([
    ("Cup", "S", "0 104"), ("Cup", "M", "0 117"), ("Cup", "L", "0 130"),
    ("Band", "S", "0 100"), ("Band", "M", "0 110"), ("Band", "L", "0 120"),
  ])
}

pub fn graded_seam_gathered_by_7() -> BrowserTab {
  tab = walking_table(graded_table())
  tab.type("Intent for Start → End", "Gather Cup")
  tab.type("Unit for Start → End", "mm")
  enter(tab, "Amount for Start → End", "7")
  tab
}

pub fn graded_seam(amounts: [Str]) -> BrowserTab {
  tab = graded_seam_gathered_by_7()
  tab.click("By size for Start → End")
  for i, size in ["S", "M", "L"] { enter(tab, "Amount for Start → End in {size}", amounts[i]) }
  tab
}

// What's in the fields of a seam's only span.
pub fn amounts_in(tab: BrowserTab, sizes: [Str]) -> List<Text> {
  sizes.map(size => tab.value("Amount for Start → End in {size}"))
}

pub fn paste_allowances(tab: BrowserTab, table: Str) {
  tab.click("Load allowances")
  tab.paste("Or paste the table", table)
}

pub fn allowance_table(rows: Str) -> Text { "size,from,to,intent,piece,amount,unit\n{rows}\n" }

pub fn use_allowances(tab: BrowserTab, rows: Str) {
  paste_allowances(tab, allowance_table(rows))
  tab.click("Use these allowances")
}

// Presses a button that exports, and returns the file's text.
pub fn exported(tab: BrowserTab, button: Str) -> Text {
  tab.click(button)
  (tab.downloads().last() else panic("nothing was exported")).text()
}

// The first of these is the headings.
pub fn exported_rows(tab: BrowserTab, button: Str) -> List<Text> {
  csv.rows(exported(tab, button), ',').map(row => row.join(","))
}

// The points can only be exported once something has moved.
pub fn exported_points(tab: BrowserTab) -> Text {
  tab.click("Let Band yield")
  enter(tab, "Move End", "0.5")
  tab.click("Apply correction")
  exported(tab, "Export points")
}
