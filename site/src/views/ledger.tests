import csv
import test_tabs { BrowserTab, css, open_tab }
import ../page_steps {
  enter, exported, exported_rows, figures, graded_seam, open_sample, paste_table, summary,
  use_allowances, walking, walking_table,
}

with test_tabs

fn corrected() -> BrowserTab {
  tab = open_tab("/")
  tab.click("Let Lower cup yield")
  tab.click("Apply correction")
  tab
}

// Leaves out the coordinates, which the tests of files/export check.
fn rows_in(text: Str) -> List<Text> { csv.rows(text, ',')[1..].map(row => row[..5].join("|")) }

test "applied corrections are listed and exported by size" {
  tab = corrected()
  expect tab.texts(css(".changes p")) == [
    "No change",
    "Lower cup Apex: 2.4 mm, toward Inner",
    "Lower cup Apex: 3.2 mm, toward Inner",
    "Lower cup Underarm: 1.8 mm, trims the edge",
    "Lower cup Underarm: 2.4 mm, trims the edge",
    "Lower cup Underarm: 3.1 mm, trims the edge",
    "Lower cup Underarm: 3.9 mm, trims the edge",
  ]

  tab.click("Export 36B")
  expect tab.downloads()[0].name == "Upper cup - Lower cup - corrections 36B.csv"
  expect rows_in(tab.downloads()[0].text())
    == ["36B|Lower cup|Apex|3.2|toward Inner", "36B|Lower cup|Underarm|1.8|trims the edge"]

  tab.click("Export all sizes")
  expect rows_in(tab.downloads()[1].text()).map(row => row[..3])
    == ["32B", "34B", "36B", "36B", "38B", "40B", "42B"]
}

// This is the example in README.md.
const wing_and_band = """
  piece,size,x,y,notch
  Wing,34B,0,0,
  Wing,34B,30,40,Peak
  Wing,34B,60,0,
  Band,34B,0,0,
  Band,34B,50,0,Peak
  Band,34B,103,0,
  """

test "Band is trimmed to fit Wing, and only the exports that are for people have a byte-order mark" {
  tab = walking_table(wing_and_band)
  expect figures(tab) == ["0.0", "−3.0"]
  tab.click("Let Band yield")
  tab.click("Apply correction")
  corrections = exported(tab, "Export all sizes")
  expect corrections.lines() == [
    "size,piece,mark,move_mm,direction,old_x_mm,old_y_mm,new_x_mm,new_y_mm,recheck",
    "34B,Band,End,3.0,trims the edge,103.000,0.000,100.000,0.000,meets",
  ]
  expect corrections.starts_with("\u{feff}size,")
  expect exported(tab, "Export sheet").starts_with("\u{feff}size,")
  expect exported(tab, "Export points").starts_with("piece,")
}

test "if Band's extra length is meant to be gathered, the sheet says that both spans meet" {
  tab = walking_table(wing_and_band)
  use_allowances(tab, "34B,Start,Peak,flat,,,\n34B,Peak,End,gather,Band,3,mm")
  expect figures(tab) == ["0.0", "0.0"]
  expect exported_rows(tab, "Export sheet")[1..3] == [
    "34B,Start,Peak,flat,,,,50.0,50.0,0.0,0.0,1.0,meets",
    "34B,Peak,End,gather,Band,3.0,mm,50.0,53.0,3.0,0.0,1.0,meets",
  ]
}

test "exported points load as a seam that meets" {
  tab = corrected()
  tab.click("Export points")
  paste_table(tab, tab.downloads()[0].text())
  tab.click("Walk these pieces")
  expect summary(tab) == "Every span meets, in every size"
  expect not tab.is_visible("Export points")
}

test "a preview isn't exported, and two corrections of one mark are added up" {
  tab = open_tab("/")
  open_sample(tab, "Cup into a locked cradle")
  tab.click("Let Cup yield")
  tab.type("Move Underarm", "1")
  tab.click("Apply correction")
  tab.click("Let Cup yield")
  expect tab.is_visible("The preview isn’t exported until you apply it.")

  tab.click("Export 32C")
  expect rows_in(tab.downloads()[0].text()) == ["32C|Cup|Underarm|1.0|extends the edge"]
  expect tab.texts(css(".changes .off")) == ["1 span off"]

  tab.click("Apply correction")
  tab.click("Export 32C")
  expect rows_in(tab.downloads()[1].text()) == ["32C|Cup|Underarm|2.5|extends the edge"]
}

test "a piece can be put back after a reload, unless it's locked" {
  tab = corrected()
  tab.click("Lock Lower cup")
  tab.reload()
  expect tab.is_disabled("Put Lower cup back as it was loaded")

  tab.click("Lock Lower cup")
  tab.click("Put Lower cup back as it was loaded")
  expect summary(tab) == "8 spans and 3 whole seams are off, in 5 of 6 sizes"
}

test "a preview doesn't change the points that are exported" {
  tab = corrected()
  tab.click("Export points")
  tab.click("Let Upper cup yield")
  enter(tab, "Move Apex", "0.5")
  tab.click("Export points")
  expect tab.downloads()[1].text() == tab.downloads()[0].text()
}

fn gathered_by_a_tenth() -> BrowserTab {
  tab = walking("0 55:a 105", "0 50:a 103", size: "S")
  tab.type("Intent for Start → a", "Gather Cup")
  enter(tab, "Amount for Start → a", "10")
  tab
}

test "the sheet is offered with nothing applied, and a preview doesn't change it" {
  tab = gathered_by_a_tenth()
  if each(false, true) { tab.click("Let Band yield") }
  expect exported_rows(tab, "Export sheet") == [
    "size,from,to,intent,piece,amount,unit,first_mm,second_mm,allowance_mm,left_mm,tolerance_mm,result",
    "S,Start,a,gather,Cup,10.0,% of shorter,55.0,50.0,5.0,0.0,1.0,meets",
    "S,a,End,flat,,,,50.0,53.0,0.0,-3.0,1.0,off",
    "S,Start,End,whole seam,,,,105.0,103.0,,-3.0,2.0,off",
  ]
  expect tab.downloads()[0].name == "Cup - Band - sheet.csv"
}

test "a piece is put back though its size is not set, and the sheet leaves the blank's figures out" {
  tab = gathered_by_a_tenth()
  tab.click("Let Band yield")
  expect tab.value("Move End") == "-3.0"
  tab.click("Apply correction")
  expect exported_rows(tab, "Export sheet")[2] == "S,a,End,flat,,,,50.0,50.0,0.0,0.0,1.0,meets"

  tab.click("By size for Start → a")
  enter(tab, "Amount for Start → a in S", "")
  tab.click("Put Band back as it was loaded")
  expect figures(tab) == ["Not set", "−3.0"] and tab.count(css("#grid .off")) == 1

  tab.click("Let Band yield")
  expect tab.value("Move End") == "0.0" and tab.is_disabled("Apply correction")
  expect tab.texts(css(".recheck > *"))[1..] == ["Still off", "Span 3.0 → 3.0", "Seam not set"]
  expect tab.texts(css("#advice"))
    == ["1 size would be off. 1 size is not set, so no move is suggested there."]
  expect exported_rows(tab, "Export sheet")[1..] == [
    "S,Start,a,gather,Cup,,% of shorter,55.0,50.0,,,1.0,not set",
    "S,a,End,flat,,,,50.0,53.0,0.0,-3.0,1.0,off",
    "S,Start,End,whole seam,,,,105.0,103.0,,,2.0,not set",
  ]
}

test "the sheet has each size's own amount, and then its whole seam" {
  tab = graded_seam(["4", "8", "8"])
  tab.type("Intent for Start → End", "Pull Band")
  expect exported_rows(tab, "Export sheet")[1..] == [
    "S,Start,End,pull,Band,4.0,mm,104.0,100.0,4.0,0.0,1.0,meets",
    "S,Start,End,whole seam,,,,104.0,100.0,,0.0,2.0,meets",
    "M,Start,End,pull,Band,8.0,mm,117.0,110.0,8.0,-1.0,1.0,meets",
    "M,Start,End,whole seam,,,,117.0,110.0,,-1.0,2.0,meets",
    "L,Start,End,pull,Band,8.0,mm,130.0,120.0,8.0,2.0,1.0,off",
    "L,Start,End,whole seam,,,,130.0,120.0,,2.0,2.0,meets",
  ]
}
