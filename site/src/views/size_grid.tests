import test_tabs { css, open_tab }
import ../page_steps { enter, figures, summary, walking }

with test_tabs

test "the grid has each span's error in each size, and their sum" {
  tab = open_tab("/")
  expect tab.texts(css("#grid .now")).chunks(4).map(row => row.join(" ")) == [
    "−0.2 0.0 −0.1 0.0",
    "−0.1 −2.4 +2.3 −0.6",
    "0.0 −3.2 +3.1 −1.8",
    "+0.2 −0.1 0.0 −2.4",
    "+0.3 0.0 −0.2 −3.1",
    "+0.4 −0.2 0.0 −3.9",
  ]
  expect tab.texts(css("#grid .whole")) == ["−0.3", "−0.8", "−1.9", "−2.3", "−3.0", "−3.7"]
  expect tab.count(css("#grid button.off")) == 8
  expect tab.texts(css("#grid .off .whole")) == ["−2.3", "−3.0", "−3.7"]
}

test "a cell takes the walk to its size and span" {
  tab = open_tab("/")
  tab.click("40B, Outer → Underarm: 3.1 mm extra on Lower cup")
  expect tab.texts(css("[aria-selected=true] .size-name")) == ["40B"]
  expect tab.texts(css("figcaption > *"))
    == ["At Underarm", "3.1 mm extra on Lower cup", "Sewn flat"]
}

test "four spans that each meet can leave the whole seam off" {
  tab = walking("0 40:a 80:b 120:c 160", "0 41:a 82:b 123:c 164")
  expect figures(tab) == ["−1.0", "−1.0", "−1.0", "−1.0"]
    and tab.count(css("#grid button.off")) == 0
  for (tolerance, is_off) in [("2.0", true), ("4.0", false), ("3.9", true)] {
    enter(tab, "Whole-seam tolerance", tolerance)
    expect tab.texts(css("#grid .whole")) == ["−4.0"]
    expect tab.count(css("#grid .off .whole")) == if is_off { 1 } else { 0 }
    expect tab.count(css(".tally[aria-label=meets]")) == if is_off { 0 } else { 1 }
    expect summary(tab)
      == if is_off {
        "The whole seam is off, in 1 of 1 size"
      } else {
        "Every span meets, in every size"
      }
  }
}

test "intended gathering doesn't count against the whole seam" {
  tab = walking("0 110:a 220", "0 100:a 200")
  for span in ["Start → a", "a → End"] {
    tab.type("Intent for {span}", "Gather Cup")
    enter(tab, "Amount for {span}", "10")
  }

  enter(tab, "Whole-seam tolerance", "0.5")
  expect tab.texts(css("#grid .whole")) == ["0.0"] and tab.count(css("#grid .off")) == 0
  expect summary(tab) == "Every span meets, in every size"
}
