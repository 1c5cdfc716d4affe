import test_tabs { BrowserTab, css, open_tab }
import ../files/point_tables { cup_and_band, straight_lines }
import ../page_steps {
  choose_size, enter, exported, exported_rows, figures, graded_seam, paste_allowances, paste_table,
  walking, walking_table,
}

with test_tabs

fn add_notch(tab: BrowserTab, span: Str = "Start → End") { tab.click("Add notch in {span}") }

fn span_names(tab: BrowserTab) -> List<Text> { tab.texts(css(".span-name")) }

// Each span's length on the first piece, and on the second.
fn lengths(tab: BrowserTab) -> List<Text> {
  [tab.texts(css(".first-length")).join(" "), tab.texts(css(".second-length")).join(" ")]
}

test "a notch halves a span's error, is one step of Undo, and is saved" {
  tab = walking("0 100", "0 103", size: "S")
  add_notch(tab)
  expect lengths(tab) == ["50.0 50.0", "51.5 51.5"]
  expect figures(tab) == ["−1.5", "−1.5"] and tab.texts(css("#grid .whole")) == ["−3.0"]

  tab.click("Undo")
  expect span_names(tab) == ["Start → End"] and figures(tab) == ["−3.0"]
  tab.click("Redo")
  tab.reload()
  expect span_names(tab) == ["Start → Mid 1", "Mid 1 → End"]
  expect tab.texts(css(".changes p"))[..2] == ["Cup Mid 1: new notch", "Band Mid 1: new notch"]
}

test "a notch that has been moved is still listed and exported once, as new" {
  tab = walking("0 100", "0 103", size: "S")
  add_notch(tab)
  tab.click("Let Band yield")
  expect tab.value("Move Mid 1") == "-1.5" and tab.value("Move End") == "-3.0"
  tab.click("Apply correction")
  expect tab.texts(css(".changes p"))
    == ["Cup Mid 1: new notch", "Band Mid 1: new notch", "Band End: 3.0 mm, trims the edge"]
  expect exported_rows(tab, "Export all sizes")[1..] == [
    "S,Cup,Mid 1,,new notch,,,50.000,0.000,meets",
    "S,Band,Mid 1,,new notch,,,50.000,0.000,meets",
    "S,Band,End,3.0,trims the edge,103.000,0.000,100.000,0.000,meets",
  ]
}

test "a notch follows the stitching line, and is exported though nothing is corrected" {
  tab = walking_table(
    "piece,size,x,y,notch\nCup,S,0,0,\nCup,S,30,40,\nCup,S,30,70,\nBand,S,0,0,\nBand,S,80,0,"
  )
  add_notch(tab)
  expect not tab.is_visible("Put Band back as it was loaded")
  expect exported_rows(tab, "Export all sizes")[1..] == [
    "S,Cup,Mid 1,,new notch,,,24.000,32.000,meets",
    "S,Band,Mid 1,,new notch,,,40.000,0.000,meets",
  ]

  points = exported(tab, "Export points")
  expect points.lines().filter(line => line.contains("Mid"))
    == ["Cup,S,24.000,32.000,Mid 1", "Band,S,40.000,0.000,Mid 1"]
  paste_table(tab, points)
  expect tab.is_visible("Start → Mid 1 → End")
  expect tab.is_visible(
    "This replaces a seam that has corrections, so export them first if you need them."
  )
  tab.click("Walk these pieces")
  expect figures(tab) == ["0.0", "0.0"]
}

test "an elastic is quartered in every size, and is pulled in each quarter" {
  tab = walking_table(straight_lines([
    ("Elastic", "S", "0 425"), ("Elastic", "M", "0 510"),
    ("Opening", "S", "0 500"), ("Opening", "M", "0 600"),
  ]))
  tab.type("Intent for Start → End", "Pull Elastic")
  tab.type("Unit for Start → End", "% of longer")
  enter(tab, "Amount for Start → End", "15")
  for span in ["Start → End", "Start → Mid 1", "Mid 1 → End"] { add_notch(tab, span) }

  expect span_names(tab) == ["Start → Mid 2", "Mid 2 → Mid 1", "Mid 1 → Mid 3", "Mid 3 → End"]
  expect span_names(tab).all(name => tab.value("Intent for {name}") == "pull_first")
  expect figures(tab) == List.filled(8, "0.0")
  expect lengths(tab)[1] == "125.0 125.0 125.0 125.0"
  choose_size(tab, "M")
  expect lengths(tab)[1] == "150.0 150.0 150.0 150.0"
}

test "a notch goes by the applied marks, and stays halfway when its piece is put back" {
  tab = walking("0 100", "0 104", size: "S")
  tab.click("Let Band yield")
  tab.click("Apply correction")
  add_notch(tab)
  expect lengths(tab) == ["50.0 50.0", "50.0 50.0"] and figures(tab) == ["0.0", "0.0"]
  tab.reload()
  tab.click("Put Band back as it was loaded")
  expect lengths(tab) == ["50.0 50.0", "52.0 52.0"] and figures(tab) == ["−2.0", "−2.0"]
}

test "a preview is dropped, and doesn't place the notch" {
  tab = walking("0 100", "0 104", size: "S")
  tab.click("Let Band yield")
  expect tab.is_visible("Preview, not applied")
  add_notch(tab)
  expect not tab.is_visible("Preview, not applied")
  expect lengths(tab) == ["50.0 50.0", "52.0 52.0"]
}

test "a span under 10 mm in one size is refused in all, and a name is taken in any case" {
  (small, medium) =
    ("Cup,S,0,0,\nCup,S,10,0,mid 1\nCup,S,100,0,\n", "Cup,M,0,0,\nCup,M,9,0,mid 1\nCup,M,100,0,\n")
  small_alone = "piece,size,x,y,notch\n{small}{small.replace("Cup", "Band")}"
  tab = walking_table("{small_alone}{medium}{medium.replace("Cup", "Band")}")
  before = tab.stored(:local, "seam")
  add_notch(tab, "Start → mid 1")
  expect tab.is_visible("No notch was added. In M, Start → mid 1 is under 10.0 mm on Cup.")
  expect tab.stored(:local, "seam") == before

  add_notch(tab, "mid 1 → End")
  expect span_names(tab) == ["Start → mid 1", "mid 1 → Mid 2", "Mid 2 → End"]
  expect lengths(tab) == List.filled(2, "10.0 45.0 45.0")
  choose_size(tab, "M")
  expect lengths(tab) == List.filled(2, "9.0 45.5 45.5")

  paste_table(tab, small_alone)
  tab.click("Walk these pieces")
  add_notch(tab, "Start → mid 1")
  expect lengths(tab) == List.filled(2, "5.0 5.0 90.0")
}

test "a span that was drafted 0.001 mm long takes no notch, however much it has been widened" {
  tab = walking("0 0.001", "0 20", size: "S")
  tab.click("Let Cup yield")
  expect tab.value("Move End") == "20.0"
  tab.click("Apply correction")
  add_notch(tab)
  expect tab.is_visible(
    "No notch was added. In S, Start → End would have no room for one if Cup were put back."
  )
  expect span_names(tab) == ["Start → End"]
}

test "a notch has one name on both pieces, though the second was turned against its names" {
  tab = open_tab("/")
  paste_table(tab, cup_and_band("0 30:1 80:2 150", "0 70:1 120:2 150", size: "S"))
  tab.click("Turn Band round, and pair the marks by their order")
  tab.click("Walk these pieces")
  add_notch(tab, "Start → Notch 1")
  expect exported_rows(tab, "Export all sizes")[1..] == [
    "S,Cup,Mid 1,,new notch,,,15.000,0.000,meets",
    "S,Band,Mid 1,,new notch,,,135.000,0.000,meets",
  ]
  expect figures(tab) == List.filled(4, "0.0")
}

test "a lock refuses a notch, and the refusal leaves a preview open" {
  (locked, free) = each(("Cup", "Band"), ("Band", "Cup"))
  tab = walking("0 100", "0 104", size: "S")
  tab.click("Lock {locked}")
  tab.click("Let {free} yield")
  before = tab.stored(:local, "seam")
  add_notch(tab)
  expect tab.is_visible(
    "No notch was added. {locked} is locked, and a notch has to go on both pieces."
  )
  expect tab.stored(:local, "seam") == before and tab.is_visible("Preview, not applied")
}

test "an added notch can be kept in place, and the walk stays where it was and stops at it" {
  tab = walking("0 100", "0 104", size: "S")
  expect tab.is_visible("At End")
  add_notch(tab)
  expect tab.is_visible("At End")
  tab.click("Previous notch")
  add_notch(tab, "Mid 1 → End")
  expect tab.is_visible("At Mid 1")

  tab.click("Let Band yield")
  tab.type("Keep in place", "Mid 1")
  expect tab.is_disabled("Move Mid 1") and tab.value("Move Start") == "2.0"
}

test "the sheet has each half with its share of the millimeters, and loads again" {
  tab = graded_seam(["4", "", "10.1"])
  add_notch(tab)
  expect exported_rows(tab, "Export sheet").filter(row => row.contains("Mid 1")) == [
    "S,Start,Mid 1,gather,Cup,2.0,mm,52.0,50.0,2.0,0.0,1.0,meets",
    "S,Mid 1,End,gather,Cup,2.0,mm,52.0,50.0,2.0,0.0,1.0,meets",
    "M,Start,Mid 1,gather,Cup,,mm,58.5,55.0,,,1.0,not set",
    "M,Mid 1,End,gather,Cup,,mm,58.5,55.0,,,1.0,not set",
    "L,Start,Mid 1,gather,Cup,5.1,mm,65.0,60.0,5.1,-0.1,1.0,meets",
    "L,Mid 1,End,gather,Cup,5.0,mm,65.0,60.0,5.0,0.0,1.0,meets",
  ]

  before = tab.stored(:local, "seam")
  paste_allowances(tab, exported(tab, "Export sheet"))
  tab.click("Use these allowances")
  expect tab.stored(:local, "seam") == before
}

test "a mistyped amount doesn't pass to the span that takes its row" {
  tab = open_tab("/")
  tab.type("Amount for Apex → Outer", "999")
  add_notch(tab, "Inner → Apex")
  expect tab.value("Amount for Mid 1 → Apex") == "8.0"
}

test "nothing lands on the wrong span when another tab has just added a notch" {
  tab = walking("0 40:a 100", "0 40:a 104", size: "S")
  add_notch(tab, "Start → a")
  theirs = tab.stored(:local, "seam") else panic("it was just saved")
  tab.click("Undo")
  tab.click("Let Band yield")
  tab.store(:local, "seam", theirs, is_heard: false)
  match each(0..3) {
    0 => add_notch(tab, "a → End")
    1 => tab.type("Intent for a → End", "Gather Band")
    else => tab.click("Apply correction")
  }

  expect tab.stored(:local, "seam") == theirs
    and tab.has_text(css(".toasts"), "The seam has changed")
}

test "on a phone, each span's button is in view and large enough for a finger" {
  tab = open_tab("/")
  tab.resize(320, 740)
  add_notch(tab, "Center front → Inner")
  boxes = tab.bounding_boxes(css("#spans button"))
  expect boxes.size == 5 and not tab.overflows_horizontally(css("html"))
  expect boxes.all(box => box.x >= 0.0 and box.x + box.width <= 320.0 and box.height >= 40.0)
}
