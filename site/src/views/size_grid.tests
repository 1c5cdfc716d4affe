import test_tabs { css, open_tab }

with test_tabs

test "the grid has each span's error in each size, and their sum" {
  tab = open_tab("/")
  expect tab.texts(css("#grid .now")).chunks(4).map(row => row.join(" ")) == [
    "−0.2 0.0 −0.1 0.0",
    "−0.1 −2.4 +2.3 −0.6",
    "0.0 −3.2 +3.1 −1.8",
    "+0.2 −0.1 0.0 −2.4",
    "+0.3 0.0 −0.2 −3.1",
    "+0.4 −0.2 0.0 −3.9",
  ]
  expect tab.texts(css("#grid .whole")) == ["−0.3", "−0.8", "−1.9", "−2.3", "−3.0", "−3.7"]
  expect tab.count(css("#grid .off")) == 8
}

test "a cell takes the walk to its size and span" {
  tab = open_tab("/")
  tab.click("40B, Outer → Underarm: 3.1 mm extra on Lower cup")
  expect tab.texts(css("[aria-selected=true] .size-name")) == ["40B"]
  expect tab.texts(css("figcaption > *"))
    == ["At Underarm", "3.1 mm extra on Lower cup", "Sewn flat"]
}
