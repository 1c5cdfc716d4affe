import test_tabs { BrowserTab, css, open_tab }
import ../files/samples { Sample }
import ../page_steps { choose_size, enter, paste_table, summary, verdicts }

with test_tabs

test "a difference stops being an error once it's declared as gathering or pull" {
  tab = open_tab("/")
  choose_size(tab, "42B")
  expect verdicts(tab)[3] == "3.9 mm extra on Lower cup"

  tab.type("Intent for Outer → Underarm", "Gather Lower cup")
  enter(tab, "Amount for Outer → Underarm", "5")
  expect verdicts(tab)[3] == "Meets, 0.3 mm apart"

  tab.type("Unit for Outer → Underarm", "mm")
  expect verdicts(tab)[3] == "1.1 mm extra on Upper cup"

  tab.type("Intent for Outer → Underarm", "Pull Lower cup")
  expect verdicts(tab)[3] == "8.9 mm extra on Lower cup"
}

test "the tolerance is applied in every size, and one that's out of range is turned down" {
  tab = open_tab("/")
  enter(tab, "Tolerance", "3.1")
  expect summary(tab) == "2 spans and 3 whole seams are off, in 4 of 6 sizes"
  for mistake in ["0", "-1", "11", "wide", ""] {
    enter(tab, "Tolerance", mistake)
    expect summary(tab) == "2 spans and 3 whole seams are off, in 4 of 6 sizes"
  }

  enter(tab, "Tolerance", "4")
  expect summary(tab) == "The whole seam is off, in 3 of 6 sizes"
}

test "the whole seam's tolerance runs from 0.5 to 50 mm, and is undone and saved as the other is" {
  tab = open_tab("/")
  enter(tab, "Whole-seam tolerance", "0.5")
  for mistake in ["0.4", "50.1", "-1", "2,5", ""] {
    enter(tab, "Whole-seam tolerance", mistake)
    expect summary(tab) == "8 spans and 5 whole seams are off, in 5 of 6 sizes"
  }

  enter(tab, "Whole-seam tolerance", "50")
  expect summary(tab) == "8 spans are off, in 5 of 6 sizes"
  tab.click("Undo")
  tab.reload()
  expect tab.value("Whole-seam tolerance") == "0.5"
}

// The menu's letters are under 7 pixels wide on average, and its padding and arrow take 32.
fn has_room_for(tab: BrowserTab, choice: Str) -> Bool {
  tab.bounding_boxes(css("select.intent")).all(box => box.width >= F64(choice.size * 7 + 32))
}

test "on a phone, the Intended menu shows which piece is gathered" {
  tab = open_tab("/")
  tab.resize(390, 800)
  expect has_room_for(tab, "Gather Lower cup")
}

test "the Intended menu has room for a long name, on a phone of any width" {
  tab = open_tab("/")
  paste_table(tab, Sample.cup_seam.table().replace("Lower cup", "Lower cup outer layer"))
  tab.click("Walk these pieces")
  tab.type("Intent for Inner → Apex", "Gather Lower cup outer layer")
  for width in [320, 360, 390, 430, 600] {
    tab.resize(width, 800)
    expect has_room_for(tab, "Gather Lower cup outer layer")
    expect not tab.overflows_horizontally(css("html"))
  }
}
