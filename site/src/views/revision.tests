// What the dialog keeps of a seam when its pieces are loaded again, and what it warns of.
import test_tabs { BrowserTab, css }
import ../page_steps {
  cup_and_band, exported_points, figures, paste_table, use_allowances, walking,
}

with test_tabs

const not_kept = "The allowances and tolerances won’t be kept, since the pieces or marks aren’t the same ones in the same order."

fn warnings(tab: BrowserTab) -> List<Text> { tab.texts(css("dialog .warning")) }

// Loads a table, and returns what the dialog warned of.
fn revise(tab: BrowserTab, table: Str) -> List<Text> {
  paste_table(tab, table)
  seen = warnings(tab)
  tab.click("Walk these pieces")
  seen
}

const numbered_band = "0:1 40:2 100:3"

fn numbered_and_gathered() -> BrowserTab {
  tab = walking("0:1 46:2 106:3", numbered_band)
  use_allowances(tab, "M,Start,Notch 2,gather,Cup,6,mm")
  tab
}

test "marks 1, 2 and 3 keep their gathering through the same table and the exported points" {
  tab = numbered_and_gathered()
  expect figures(tab) == ["0.0", "0.0"]
  expect revise(tab, cup_and_band("0:1 46:2 106:3", numbered_band)) == []
  expect figures(tab) == ["0.0", "0.0"]
  expect not revise(tab, exported_points(tab)).has(not_kept)
  expect figures(tab) == ["0.0", "−0.5"]

  // The exported points don't have her numbers for the ends, but the seam still does.
  expect revise(tab, cup_and_band("106:3 46:2 0:1", numbered_band)) == [not_kept]
}

test "a revision that runs from 3 to 1 takes no allowance, even after a reload" {
  tab = numbered_and_gathered()
  tab.reload()
  expect revise(tab, cup_and_band("106:3 46:2 0:1", numbered_band)) == [not_kept]
  expect figures(tab) == ["0.0", "+6.0"] and tab.value("Intent for Start → Notch 2") == "flat"
}

test "nor does one that runs from Y to X" {
  band = "0 30:X 70:Y 100"
  tab = walking("0 36:X 76:Y 106", band)
  use_allowances(tab, "M,Start,Notch 1,gather,Cup,6,mm")
  expect revise(tab, cup_and_band("106 76:Y 36:X 0", band)) == [not_kept]
  expect figures(tab) == ["0.0", "0.0", "+6.0"]
}
