import test_tabs { css, open_tab }
import ./files/sketch { Sketch, table_of }
import ./page_steps { enter, graded_seam, paste_allowances, summary, verdicts, walking_table }

with test_tabs

test "the first screen walks a sample, and finds its mistakes but not its gathering" {
  tab = open_tab("/")
  expect tab.texts(css("h1")) == ["Upper cup along Lower cup"]
  expect summary(tab) == "8 spans and 3 whole seams are off, in 5 of 6 sizes"
  expect tab.texts(css(".tally.off")) == ["2 off", "3 off", "1 off", "1 off", "1 off"]

  tab.click(css(".size-name", text: "36B"))
  expect tab.texts(css(".first-length")) == ["50.0", "45.0", "45.0", "60.0"]
  expect tab.texts(css(".second-length")) == ["50.0", "51.8", "45.5", "61.8"]
  expect tab.texts(css(".allowed")) == ["0.0", "3.6", "3.6", "0.0"]
  expect verdicts(tab) == [
    "Meets exactly",
    "3.2 mm extra on Lower cup",
    "3.1 mm extra on Upper cup",
    "1.8 mm extra on Lower cup",
  ]

  tab.click(css(".size-name", text: "32B"))
  expect tab.texts(css(".second-length")) == ["44.2", "43.2", "43.3", "52.0"]
  expect verdicts(tab)
    == ["Meets, 0.2 mm apart", "Meets exactly", "Meets, 0.1 mm apart", "Meets exactly"]
}

test "the page fits a phone, even in the middle of a correction" {
  tab = open_tab("/")
  tab.resize(360, 740)
  tab.click("Let Lower cup yield")
  expect not tab.overflows_horizontally(css("html"))
  tab.click("Apply correction")
  expect not tab.overflows_horizontally(css("html"))
}

test "nothing that's clicked or typed makes the page panic" {
  set_time_limit(120s)
  tab = open_tab("/")
  tab.set_frame_rate(5)
  tab.click("Let Lower cup yield")
  tab.run_random_steps(120)
}

test "no click or key makes the page panic when amounts are by size, and one is blank" {
  set_time_limit(120s)
  tab = graded_seam(["4", "", "8"])
  tab.set_frame_rate(5)
  tab.click("Let Cup yield")
  tab.run_random_steps(120)
}

fn size_name(size: Int) -> Text { "{30 + size / 4 * 2}{["B", "C", "D", "DD"][size % 4]}" }

// Every third size of the side panel has 2 mm too much in its fourth span.
fn full_range() -> Text {
  front = List.filled_by(24, size => List.filled(12, 30.0 + F64(size)))
  side = List.filled_by(24, size => {
    List.filled_by(
      12,
      span => front[size][span] + if size % 3 == 0 and span == 3 { 2.0 } else { 0.0 },
    )
  })

  table_of(
    [
      Sketch { name: "Front panel, outer layer", turn: 80.0, tightness: 0.2, lengths: front },
      Sketch { name: "Side panel", turn: -30.0, tightness: 0.2, lengths: side },
    ],
    List.filled_by(24, size => size_name(size)),
    List.filled_by(13, mark => "{mark}"),
  )
}

test "a range of 24 sizes with 11 notches is loaded and corrected" {
  set_time_limit(120s)
  tab = open_tab("/")
  tab.add_file("range.csv", "text/csv", full_range().bytes)
  tab.click("Load pieces")
  tab.drop_files(css(".drop-zone"), ["range.csv"])
  tab.click("Walk these pieces")
  expect summary(tab) == "8 spans are off, in 8 of 24 sizes"

  tab.click("Let Side panel yield")
  tab.click("Apply correction")
  expect summary(tab) == "Every span meets, in every size"
  expect not tab.overflows_horizontally(css("html"))
}

// The fourth span's gathering is just what the side panel has, and the last size is left out.
fn full_tech_pack() -> Text {
  var table = "size\tfrom\tto\tintent\tpiece\tamount\tunit\n"
  for size in 0..23 {
    for span in 1..11 {
      amount = if size % 3 == 0 and span == 3 { 2 } else { 0 }
      table.add(
        "{size_name(size)}\tNotch {span}\tNotch {span + 1}\tgather\tSide panel\t{amount}\tmm\n"
      )
    }
  }

  table
}

test "ten spans take amounts for 24 sizes, which can all be seen and changed on a phone" {
  set_time_limit(120s)
  tab = walking_table(full_range())
  tab.resize(320, 740)
  paste_allowances(tab, full_tech_pack())
  tab.click("Use these allowances")
  expect summary(tab) == "40DD is not set" and tab.count(css("#spans .amounts input")) == 240
  expect tab.bounding_boxes(css("#spans input"))
    .all(box => box.x >= 0.0 and box.x + box.width <= 320.0)
  expect not tab.overflows_horizontally(css("html"))

  for span in 1..11 {
    enter(tab, "Amount for Notch {span} → Notch {span + 1} in 40DD", "0")
  }

  expect summary(tab) == "Every span meets, in every size"
  tab.resize(1280, 900)
  expect not tab.overflows_horizontally(css("#spans"))
}
