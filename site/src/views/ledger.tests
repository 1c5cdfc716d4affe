import csv
import test_tabs { BrowserTab, css, open_tab }
import ../page_steps { enter, open_sample, paste_table, summary }

with test_tabs

fn corrected() -> BrowserTab {
  tab = open_tab("/")
  tab.click("Let Lower cup yield")
  tab.click("Apply correction")
  tab
}

// Leaves out the coordinates, which the tests of files/export check.
fn rows_in(text: Str) -> List<Text> { csv.rows(text, ',')[1..].map(row => row[..5].join("|")) }

test "applied corrections are listed and exported by size" {
  tab = corrected()
  expect tab.texts(css(".changes p")) == [
    "No change",
    "Lower cup Apex: 2.4 mm, toward Inner",
    "Lower cup Apex: 3.2 mm, toward Inner",
    "Lower cup Underarm: 1.8 mm, trims the edge",
    "Lower cup Underarm: 2.4 mm, trims the edge",
    "Lower cup Underarm: 3.1 mm, trims the edge",
    "Lower cup Underarm: 3.9 mm, trims the edge",
  ]

  tab.click("Export 36B")
  expect tab.downloads()[0].name == "Upper cup - Lower cup - corrections 36B.csv"
  expect rows_in(tab.downloads()[0].text())
    == ["36B|Lower cup|Apex|3.2|toward Inner", "36B|Lower cup|Underarm|1.8|trims the edge"]

  tab.click("Export all sizes")
  expect rows_in(tab.downloads()[1].text()).map(row => row[..3])
    == ["32B", "34B", "36B", "36B", "38B", "40B", "42B"]
}

test "exported points load as a seam that meets" {
  tab = corrected()
  tab.click("Export points")
  paste_table(tab, tab.downloads()[0].text())
  tab.click("Walk these pieces")
  expect summary(tab) == "Every span meets, in every size"
  expect not tab.is_visible("Export points")
}

test "a preview isn't exported, and two corrections of one mark are added up" {
  tab = open_tab("/")
  open_sample(tab, "Cup into a locked cradle")
  tab.click("Let Cup yield")
  tab.type("Move Underarm", "1")
  tab.click("Apply correction")
  tab.click("Let Cup yield")
  expect tab.is_visible("The preview isn’t exported until you apply it.")

  tab.click("Export 32C")
  expect rows_in(tab.downloads()[0].text()) == ["32C|Cup|Underarm|1.0|extends the edge"]
  expect tab.texts(css(".changes .off")) == ["1 span off"]

  tab.click("Apply correction")
  tab.click("Export 32C")
  expect rows_in(tab.downloads()[1].text()) == ["32C|Cup|Underarm|2.5|extends the edge"]
}

test "a piece can be put back after a reload, unless it's locked" {
  tab = corrected()
  tab.click("Lock Lower cup")
  tab.reload()
  expect tab.is_disabled("Put Lower cup back as it was loaded")

  tab.click("Lock Lower cup")
  tab.click("Put Lower cup back as it was loaded")
  expect summary(tab) == "8 spans and 3 whole seams are off, in 5 of 6 sizes"
}

test "a preview doesn't change the points that are exported" {
  tab = corrected()
  tab.click("Export points")
  tab.click("Let Upper cup yield")
  enter(tab, "Move Apex", "0.5")
  tab.click("Export points")
  expect tab.downloads()[1].text() == tab.downloads()[0].text()
}
