import test_tabs { css, open_tab }
import ../files/samples { Sample }
import ../page_steps {
  choose_size, enter, graded_seam, graded_seam_gathered_by_7, open_sample, walking,
}

with test_tabs

test "the table shows a whole seam that's off, though each of its spans meets" {
  tab = walking("0 40:a 80:b 120:c 160", "0 41:a 82:b 123:c 164")
  expect tab.texts(css("#spans .whole")) == ["160.0", "164.0", "4.0 mm extra on Band"]
  expect tab.texts(css("#spans .off")) == ["4.0 mm extra on Band"]

  tab.click("Let Band yield")
  expect tab.texts(css("#spans .whole")) == ["160.0", "160.0", "Meets exactly"]
  expect tab.texts(css("#spans .was:has(+ .whole)")) == ["164.0"]

  enter(tab, "Whole-seam tolerance", "4")
  expect tab.texts(css("#spans .whole")).last() == "Meets, 4.0 mm apart"
  expect tab.count(css("#spans .off")) == 0
}

test "the whole seam's row follows the size, and has no figure if that's not set" {
  tab = graded_seam(["4", "", "8"])
  expect tab.texts(css("#spans .whole")) == ["104.0", "100.0", "Meets exactly"]
  choose_size(tab, "M")
  expect tab.texts(css("#spans .whole")) == ["117.0", "110.0", "Not set"]
}

test "a span's two lines of fields stand clear of its row's borders" {
  tab = graded_seam_gathered_by_7()
  tab.resize(1280, 900)
  row = tab.bounding_boxes(css("#spans tr:has(.fields)"))[0]
  controls = tab.bounding_boxes(css("#spans :is(select, input)"))
  expect controls.size == 4
  for box in controls {
    expect box.y >= row.y + 6.0 and box.y + box.height <= row.y + row.height - 6.0
  }
}

test "the first sample's Result column shows without scrolling sideways" {
  tab = open_tab("/")
  for width in [800, 1200] {
    tab.resize(width, 900)
    expect not tab.overflows_horizontally(css("#spans"))
  }
}

test "every sample's Result column shows at any width, with each figure whole and a preview open" {
  set_time_limit(120s)
  sample = each(Sample.cup_seam, :wire_line, :leg_elastic)
  tab = open_tab("/")
  open_sample(tab, sample.label)
  tab.click("Let {sample.seam().first.name} yield")
  for width in [360, 640, 704, 736, 768, 769, 850, 1000, 1183, 1184, 1230, 1280, 1600] {
    tab.resize(width, 900)
    expect not tab.overflows_horizontally(css("#spans"))
    cells = tab.bounding_boxes(css("#spans td:has(.was)"))
    for i, was in tab.bounding_boxes(css("#spans .was")) { expect was.x >= cells[i].x }
    for i, now in tab.bounding_boxes(css("#spans .was + span")) {
      expect now.x + now.width <= cells[i].x + cells[i].width
    }
  }
}
