import test_tabs { BrowserTab, css, open_tab }
import ../files/samples { Sample }
import ../page_steps { choose_size, enter, figures, paste_table, summary, verdicts }

with test_tabs

test "a difference stops being an error once it's declared as gathering or pull" {
  tab = open_tab("/")
  choose_size(tab, "42B")
  expect verdicts(tab)[3] == "3.9 mm extra on Lower cup"

  tab.type("Intent for Outer → Underarm", "Gather Lower cup")
  enter(tab, "Amount for Outer → Underarm", "5")
  expect verdicts(tab)[3] == "Meets, 0.3 mm apart"

  tab.type("Unit for Outer → Underarm", "mm")
  expect verdicts(tab)[3] == "1.1 mm extra on Upper cup"

  tab.type("Intent for Outer → Underarm", "Pull Lower cup")
  expect verdicts(tab)[3] == "8.9 mm extra on Lower cup"
}

test "the tolerance is applied in every size, and one that's out of range is turned down" {
  tab = open_tab("/")
  enter(tab, "Tolerance", "3.1")
  expect summary(tab) == "2 spans and 3 whole seams are off, in 4 of 6 sizes"
  for mistake in ["0", "-1", "11", "wide", ""] {
    enter(tab, "Tolerance", mistake)
    expect summary(tab) == "2 spans and 3 whole seams are off, in 4 of 6 sizes"
  }

  enter(tab, "Tolerance", "4")
  expect summary(tab) == "The whole seam is off, in 3 of 6 sizes"
}

test "the whole seam's tolerance runs from 0.5 to 50 mm, and is undone and saved as the other is" {
  tab = open_tab("/")
  enter(tab, "Whole-seam tolerance", "0.5")
  for mistake in ["0.4", "50.1", "-1", "2,5", ""] {
    enter(tab, "Whole-seam tolerance", mistake)
    expect summary(tab) == "8 spans and 5 whole seams are off, in 5 of 6 sizes"
  }

  enter(tab, "Whole-seam tolerance", "50")
  expect summary(tab) == "8 spans are off, in 5 of 6 sizes"
  tab.click("Undo")
  tab.reload()
  expect tab.value("Whole-seam tolerance") == "0.5"
}

test "a seam that was saved before the whole seam had a tolerance gets 2.0" {
  tab = open_tab("/")
  enter(tab, "Tolerance", "4")
  saved = tab.stored(:local, "seam") else panic("it was just saved")
  older = saved.replace(`,"whole_tolerance":2.0`, "")
  expect not older.contains("whole")
  tab.store(:local, "seam", older)
  tab.reload()
  expect tab.value("Tolerance") == "4.0" and tab.value("Whole-seam tolerance") == "2.0"

  // No span is off, so it opens at the first size whose whole seam is.
  expect tab.texts(css("[aria-selected=true] .size-name")) == ["38B"]
}

// This is what the page saved before amounts could be by size.
const older_seam = """
  \{"sizes":["M"],"mark_names":["Start","a","b","End"],
  "first":\{"name":"Cup","is_locked":false,"edges":[\{
    "points":[\{"x":0,"y":0},\{"x":155000,"y":0}],
    "marks":[\{"drafted":0,"moved":0.0},\{"drafted":55000,"moved":0.0},
      \{"drafted":103000,"moved":0.0},\{"drafted":155000,"moved":0.0}]}]},
  "second":\{"name":"Band","is_locked":false,"edges":[\{
    "points":[\{"x":0,"y":0},\{"x":155000,"y":0}],
    "marks":[\{"drafted":0,"moved":0.0},\{"drafted":50000,"moved":0.0},
      \{"drafted":100000,"moved":0.0},\{"drafted":155000,"moved":0.0}]}]},
  "allowances":[\{"handling":"gathered","side":"first","amount":10.0,"unit":"percent"},
    \{"handling":"pulled","side":"first","amount":3.0,"unit":"mm"},
    \{"handling":"flat","side":"first","amount":150.0,"unit":"percent"}],
  "tolerance":1.0,"whole_tolerance":2.0}
  """

test "a seam that was saved with one amount for each span opens with the same figures" {
  tab = open_tab("/")
  tab.store(:local, "seam", older_seam)
  tab.reload()
  expect figures(tab) == ["0.0", "+1.0", "−3.0"]
  enter(tab, "Tolerance", "2")
  tab.reload()
  expect figures(tab) == ["0.0", "+1.0", "−3.0"] and tab.value("Unit for Start → a") == "percent"
}

test "changes can be undone and redone, and outlast a reload" {
  tab = open_tab("/")
  expect tab.is_disabled("Undo")
  enter(tab, "Tolerance", "4")
  tab.click("Undo")
  expect tab.value("Tolerance") == "1.0" and tab.is_disabled("Undo")
  tab.press("control+shift+z")
  expect tab.value("Tolerance") == "4.0"
  tab.reload()
  expect summary(tab) == "The whole seam is off, in 3 of 6 sizes"
}

test "another tab's change shows here, and can't be erased by Undo" {
  tab = open_tab("/")
  enter(tab, "Tolerance", "2")
  enter(open_tab("/"), "Tolerance", "4")
  expect tab.value("Tolerance") == "4.0" and tab.is_disabled("Undo")
}

test "a saved seam whose notches are out of order isn't opened" {
  tab = open_tab("/")
  enter(tab, "Tolerance", "4")
  saved = tab.stored(:local, "seam") else panic("it was just saved")
  tab.store(
    :local,
    "seam",
    saved.replace(`"moved":0.0},{"drafted":4`, `"moved":90.0},{"drafted":4`),
  )
  tab.reload()
  expect tab.is_visible("The saved seam couldn’t be read, so this is a sample.")
  expect tab.value("Tolerance") == "1.0"
}

// The menu's letters are under 7 pixels wide on average, and its padding and arrow take 32.
fn has_room_for(tab: BrowserTab, choice: Str) -> Bool {
  tab.bounding_boxes(css("select.intent")).all(box => box.width >= F64(choice.size * 7 + 32))
}

test "on a phone, the Intended menu shows which piece is gathered" {
  tab = open_tab("/")
  tab.resize(390, 800)
  expect has_room_for(tab, "Gather Lower cup")
}

test "the Intended menu has room for a long name, on a phone of any width" {
  tab = open_tab("/")
  paste_table(tab, Sample.cup_seam.table().replace("Lower cup", "Lower cup outer layer"))
  tab.click("Walk these pieces")
  tab.type("Intent for Inner → Apex", "Gather Lower cup outer layer")
  for width in [320, 360, 390, 430, 600] {
    tab.resize(width, 800)
    expect has_room_for(tab, "Gather Lower cup outer layer")
    expect not tab.overflows_horizontally(css("html"))
  }
}
