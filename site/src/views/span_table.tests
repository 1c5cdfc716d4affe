import test_tabs { css, open_tab }
import ../page_steps { choose_size, enter, graded_seam, graded_seam_gathered_by_7, walking }

with test_tabs

test "the table shows a whole seam that's off, though each of its spans meets" {
  tab = walking("0 40:a 80:b 120:c 160", "0 41:a 82:b 123:c 164")
  expect tab.texts(css("#spans .whole")) == ["160.0", "164.0", "4.0 mm extra on Band"]
  expect tab.texts(css("#spans .off")) == ["4.0 mm extra on Band"]

  tab.click("Let Band yield")
  expect tab.texts(css("#spans .whole")) == ["160.0", "160.0", "Meets exactly"]
  expect tab.texts(css("#spans .was:has(+ .whole)")) == ["164.0"]

  enter(tab, "Whole-seam tolerance", "4")
  expect tab.texts(css("#spans .whole")).last() == "Meets, 4.0 mm apart"
  expect tab.count(css("#spans .off")) == 0
}

test "the whole seam's row follows the size, and has no figure if that's not set" {
  tab = graded_seam(["4", "", "8"])
  expect tab.texts(css("#spans .whole")) == ["104.0", "100.0", "Meets exactly"]
  choose_size(tab, "M")
  expect tab.texts(css("#spans .whole")) == ["117.0", "110.0", "Not set"]
}

test "a span's two lines of fields stand clear of its row's borders" {
  tab = graded_seam_gathered_by_7()
  tab.resize(1280, 900)
  row = tab.bounding_boxes(css("#spans tr:has(.fields)"))[0]
  controls = tab.bounding_boxes(css("#spans :is(select, input)"))
  expect controls.size == 4
  for box in controls {
    expect box.y >= row.y + 6.0 and box.y + box.height <= row.y + row.height - 6.0
  }
}

test "the first sample's Result column shows without scrolling sideways" {
  tab = open_tab("/")
  for width in [800, 1200] {
    tab.resize(width, 900)
    expect not tab.overflows_horizontally(css("#spans"))
  }
}
