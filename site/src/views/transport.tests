import test_tabs { BrowserTab, css, open_tab, wait }
import ../page_steps { open_sample }

with test_tabs

fn caption(tab: BrowserTab) -> List<Text> { tab.texts(css("figcaption > *")) }

test "the pieces are stepped from notch to notch, and no further than the ends" {
  tab = open_tab("/")
  expect caption(tab)
    == ["At Apex", "2.4 mm extra on Lower cup", "Lower cup gathered 8% of shorter"]
  tab.click("Next notch")
  expect caption(tab)
    == ["At Outer", "2.3 mm extra on Upper cup", "Lower cup gathered 8% of shorter"]
  for _ in 0..3 { tab.click("Next notch") }
  expect caption(tab) == ["At Underarm", "Meets, 0.6 mm apart", "Sewn flat"]
  for _ in 0..5 { tab.click("Previous notch") }
  expect tab.value("Position along the seam") == "0"
}

test "the close-up draws the notches as far apart as they're said to be" {
  tab = open_tab("/")

  // 8 mm take 95 pixels, so 2.4 mm take 28.5.
  expect tab.attribute(css(".close-up .first .notch"), "transform") == "translate(0.0)"
  expect tab.attribute(css(".close-up .second .notch"), "transform") == "translate(28.5)"
}

test "the drawing marks the spans that are off, and the piece that's gathered" {
  tab = open_tab("/")
  expect tab.count(css(".piece.second .pucker")) == 2
  expect tab.count(css(".piece.second .handling")) == 2
  expect tab.count(css(".piece.first .handling")) == 0
  tab.click(css(".size-name", text: "32B"))
  expect tab.count(css(".pucker")) == 0
}

test "a walk rolls the first piece to the end, and the next starts over" {
  tab = open_tab("/")
  tab.set_frame_rate(10)
  pose = tab.attribute(css(".piece.first"), "transform")
  tab.click("Walk")
  wait(8s)
  expect caption(tab)[0] == "At Underarm" and tab.is_visible("Walk")
  expect tab.attribute(css(".piece.first"), "transform") != pose

  tab.click("Walk")
  wait(500ms)
  expect caption(tab)[0] == "Walking to Inner"
}

test "taking hold of the slider stops a walk" {
  tab = open_tab("/")
  tab.click("Walk")
  tab.type("Position along the seam", "50")
  wait(1s)
  expect tab.value("Position along the seam") == "50" and tab.is_visible("Walk")
}

test "the rolled piece's notch is drawn at the point of contact, with its partner just past it" {
  tab = open_tab("/")
  middles = [
    ".pin",
    ".piece.first .notch:nth-of-type(3)",
    ".piece.second .notch:nth-of-type(3)",
  ].map(part => {
    box = tab.bounding_box(css(part))
    box.x + box.width / 2.0
  })

  expect (middles[1] - middles[0]).abs() < 1.0
  expect middles[2] - middles[0] > 3.0
}

test "all of the elastic is in the drawing at Side back" {
  tab = open_tab("/")
  open_sample(tab, "Elastic on a brief’s leg")
  expect caption(tab)[0] == "At Side back"
  frame = tab.bounding_box(css(".stage svg[role=img]"))
  for box in tab.bounding_boxes(css(".stitches")) {
    expect frame.x <= box.x and box.x + box.width <= frame.x + frame.width
    expect frame.y <= box.y and box.y + box.height <= frame.y + frame.height
  }
}
