import test_tabs { css, open_tab }

with test_tabs

test "the first screen walks a sample, and finds its mistakes but not its gathering" {
  tab = open_tab("/")
  expect tab.texts(css("h1")) == ["Upper cup along Lower cup"]
  expect tab.texts(css("#summary")) == ["8 spans are off, in 5 of 6 sizes"]
  expect tab.texts(css(".tally.off")) == ["2 off", "3 off", "1 off", "1 off", "1 off"]

  tab.click(css(".size-name", text: "36B"))
  expect tab.texts(css(".first-length")) == ["50.0", "45.0", "45.0", "60.0"]
  expect tab.texts(css(".second-length")) == ["50.0", "51.8", "45.5", "61.8"]
  expect tab.texts(css(".allowed")) == ["0.0", "3.6", "3.6", "0.0"]
  expect tab.texts(css("#spans .verdict")) == [
    "Meets exactly",
    "3.2 mm extra on Lower cup",
    "3.1 mm extra on Upper cup",
    "1.8 mm extra on Lower cup",
  ]

  tab.click(css(".size-name", text: "32B"))
  expect tab.texts(css(".second-length")) == ["44.2", "43.2", "43.3", "52.0"]
  expect tab.texts(css("#spans .verdict"))
    == ["Meets, 0.2 mm apart", "Meets exactly", "Meets, 0.1 mm apart", "Meets exactly"]
}
