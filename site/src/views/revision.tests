// What the dialog keeps of a seam when its pieces are loaded again, and what it warns of.
import random
import test_tabs { BrowserTab, css, open_tab }
import ../files/fixtures { cup_and_band, point_table, straight_lines, straight_rows }
import ../page_steps {
  amounts_in, enter, exported_points, figures, graded_seam, graded_table, paste_table,
  use_allowances, walking, walking_table,
}

with test_tabs

const not_kept = "The allowances and tolerances won’t be kept, since the pieces or marks aren’t the same ones in the same order."

const has_corrections =
  "This replaces a seam that has corrections, so export them first if you need them."

fn warnings(tab: BrowserTab) -> List<Text> { tab.texts(css("dialog .warning")) }

// Loads a table, and returns what the dialog warned of.
fn revise(tab: BrowserTab, table: Str) -> List<Text> {
  paste_table(tab, table)
  seen = warnings(tab)
  tab.click("Walk these pieces")
  seen
}

const numbered_band = "0:1 40:2 100:3"

fn numbered_and_gathered() -> BrowserTab {
  tab = walking("0:1 46:2 106:3", numbered_band)
  use_allowances(tab, "M,Start,Notch 2,gather,Cup,6,mm")
  tab
}

test "marks 1, 2 and 3 keep their gathering through the same table and the exported points" {
  tab = numbered_and_gathered()
  expect figures(tab) == ["0.0", "0.0"]
  expect revise(tab, cup_and_band("0:1 46:2 106:3", numbered_band)) == []
  expect figures(tab) == ["0.0", "0.0"]
  expect not revise(tab, exported_points(tab)).has(not_kept)
  expect figures(tab) == ["0.0", "−0.5"]

  // The exported points don't have her numbers for the ends, but the seam still does.
  expect revise(tab, cup_and_band("106:3 46:2 0:1", numbered_band)) == [not_kept]
}

test "a revision that runs from 3 to 1 takes no allowance, even after a reload" {
  tab = numbered_and_gathered()
  tab.reload()
  expect revise(tab, cup_and_band("106:3 46:2 0:1", numbered_band)) == [not_kept]
  expect figures(tab) == ["0.0", "+6.0"] and tab.value("Intent for Start → Notch 2") == "flat"
}

test "nor does one that runs from Y to X" {
  band = "0 30:X 70:Y 100"
  tab = walking("0 36:X 76:Y 106", band)
  use_allowances(tab, "M,Start,Notch 1,gather,Cup,6,mm")
  expect revise(tab, cup_and_band("106 76:Y 36:X 0", band)) == [not_kept]
  expect figures(tab) == ["0.0", "0.0", "+6.0"]
}

fn goes(change: Str) -> Text { "{change} mm. Check the unit and the direction." }

test "the dialog warns of a revision in inches that's read as millimeters" {
  table = cup_and_band("0 4:a 9", "0 4:a 9.5")
  tab = open_tab("/")
  paste_table(tab, table)
  tab.type("The points are in", "Inches")
  tab.click("Walk these pieces")
  expect figures(tab) == ["0.0", "−12.7"]

  paste_table(tab, table)
  expect warnings(tab) == [goes("Band’s a → End in M goes from 139.7 to 5.5")]
  tab.type("The points are in", "Inches")
  expect warnings(tab) == []
}

test "it warns of a piece that isn't turned round again, but not of the exported points" {
  table = cup_and_band("0 30:1 80:2 150", "0 70:1 120:2 150")
  overrule = "Turn Band round, and pair the marks by their order"
  tab = open_tab("/")
  paste_table(tab, table)
  tab.click(overrule)
  tab.click("Walk these pieces")

  paste_table(tab, table)
  expect warnings(tab) == [goes("Band’s Start → Notch 1 in M goes from 30.0 to 70.0")]
  tab.click(overrule)
  expect warnings(tab) == []
  tab.click("Cancel")

  paste_table(tab, exported_points(tab))
  expect warnings(tab) == [has_corrections]
}

test "it warns of that too when only the second piece's ends are labeled" {
  table = cup_and_band("0 30:x 100", "0:front 70:x 100:back")
  tab = open_tab("/")
  paste_table(tab, table)
  tab.click("Band is listed from the other end")
  tab.click("Walk these pieces")

  paste_table(tab, table)
  expect warnings(tab) == [goes("Band’s Start → Notch 1 in M goes from 30.0 to 70.0")]
}

test "it takes over 10.0 mm as shown, in a size that both have, and doesn't stop the load" {
  tab = walking("0 100", "0 100")
  tab.click("Load pieces")
  for table in [
    cup_and_band("0 100", "0 110"),
    cup_and_band("0 89.95", "0 110.04"),
    cup_and_band("0 50:a 150", "0 50:a 150"),
    straight_lines([
      ("Cup", "L", "0 150"), ("Cup", "M", "0 100"), ("Band", "L", "0 150"), ("Band", "M", "0 100"),
    ]),
  ] {
    tab.type("Or paste the table", table)
    expect warnings(tab) == [] and tab.is_enabled("Walk these pieces")
  }

  tab.click("Cancel")
  expect revise(tab, cup_and_band("0 100", "0 110.1"))
    == [goes("Band’s Start → End in M goes from 100.0 to 110.1")]
  expect figures(tab) == ["−10.1"]
}

test "it goes by the lengths as they're applied, and not as drafted or previewed" {
  tab = walking("0 100", "0 112")
  tab.click("Let Band yield")
  paste_table(tab, cup_and_band("0 100", "0 112"))
  expect warnings(tab) == []
  tab.click("Cancel")

  tab.click("Apply correction")
  paste_table(tab, cup_and_band("0 100", "0 112"))
  expect warnings(tab)
    == [goes("Band’s Start → End in M goes from 100.0 to 112.0"), has_corrections]
}

// Has the lengths of two spans in tenths of a millimeter, by piece and size.
type Drafts = Map<(Text, Text), (Int, Int)>

// The lengths are chosen to tie often, and to differ by just 10.0 or 10.1.
fn random_drafts(edit rng: random.Rng, sizes: [Text], lengths: [Int]) -> Drafts {
  var drafts = Drafts()
  for piece in ["Cup", "Band"] {
    for size in sizes {
      drafts[(piece, size)] = (rng.sample(lengths, 1)[0], rng.sample(lengths, 1)[0])
    }
  }

  drafts
}

fn mm(tenths: Int) -> Text { "{tenths / 10}.{tenths % 10}" }

fn table_of(drafts: Drafts) -> Text {
  lines = drafts.map(((piece, size), (first, second)) => {
    straight_rows(piece, size, "0 {mm(first)}:a {mm(first + second)}")
  })

  point_table(lines.join(""))
}

test "in any revision, the dialog names the first of the largest changes, if it's over 10.0 mm" {
  set_time_limit(120s)
  var rng = random.new(1), warned = 0
  before = random_drafts(edit rng, ["S", "M", "L"], [500, 500, 501])
  tab = walking_table(table_of(before))
  tab.click("Load pieces")
  for _ in 0..30 {
    sizes: List<Text> = rng.sample(["S", "M", "L", "XL"], 1 + rng.below(3))
    after = random_drafts(edit rng, sizes, [500, 500, 500, 500, 500, 400, 600, 601, 380, 620])
    var expected = List<Text>(), largest = 100
    for (piece, size), now in after {
      was = before.get((piece, size)) else continue
      for (span, from, to) in [("Start → a", was.0, now.0), ("a → End", was.1, now.1)] {
        if (to - from).abs() <= largest { continue }
        largest = (to - from).abs()
        expected = [goes("{piece}’s {span} in {size} goes from {mm(from)} to {mm(to)}")]
      }
    }

    tab.add_file("revision.csv", "text/csv", table_of(after).bytes)
    tab.drop_files(css(".drop-zone"), ["revision.csv"])
    expect warnings(tab) == expected and tab.is_enabled("Walk these pieces")
    warned += expected.size
  }

  expect 0 < warned < 30
}

fn small_alone() -> BrowserTab { walking("0 104", "0 100", size: "S") }

fn medium_alone() -> Text { cup_and_band("0 117", "0 110") }

test "a table's amount for the only size isn't used for the sizes that a revision adds" {
  tab = small_alone()
  use_allowances(tab, "S,Start,End,gather,Cup,4,mm")
  expect tab.is_checked("By size for Start → End") and figures(tab) == ["0.0"]
  expect revise(tab, graded_table()) == [
    "M, L will have no amount where a span is by size, and will be “Not set” until you give one.",
  ]
  expect figures(tab) == ["0.0", "Not set", "Not set"]
}

test "an amount that's typed for the only size, with By size off, holds for every size" {
  tab = small_alone()
  tab.type("Intent for Start → End", "Gather Cup")
  tab.type("Unit for Start → End", "mm")
  enter(tab, "Amount for Start → End", "4")
  expect revise(tab, graded_table()) == [] and figures(tab) == ["0.0", "+3.0", "+6.0"]
  expect revise(tab, medium_alone()) == []
}

test "the dialog names the sizes whose amounts a revision would lose" {
  tab = graded_seam(["4", "7", "10"])
  expect revise(tab, medium_alone())
    == ["S’s and L’s amounts by size won’t be kept, since the revision leaves them out."]
  expect figures(tab) == ["0.0"]
}

test "whichever sizes a revision has, each amount by size is either kept or said to be lost" {
  set_time_limit(120s)
  (sizes, amounts) = (["S", "M", "L"], ["4.0", "", "0.0"])
  tab = graded_seam(amounts)
  for chosen in 1..8 {
    kept = List.filled_by(3, i => i).filter(i => (chosen >> i) & 1 == 1).reversed()
    names = kept.map(i => sizes[i].lower_ascii())
    rows =
      names.map(size => straight_rows("Cup", size, "0 99") + straight_rows("Band", size, "0 99"))
    said = revise(tab, point_table(rows.join(""))).filter(it => it.contains("won’t be kept"))
    expect amounts_in(tab, names.map(name => name[..])) == kept.map(i => Text(amounts[i]))
    for i, size in sizes {
      expect said.any(it => it.contains("{size}’s")) == (amounts[i] != "" and not kept.has(i))
    }

    tab.click("Undo")
  }
}
