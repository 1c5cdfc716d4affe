// What the dialog keeps of a seam when its pieces are loaded again, and what it warns of.
import random
import test_tabs { BrowserTab, css, open_tab }
import ../files/point_tables {
  band_rows, cup_and_band, point_table, straight_lines, straight_rows, wing_rows,
}
import ../files/samples { Sample }
import ../page_steps {
  amounts_in, enter, exported_points, figures, graded_seam, graded_seam_gathered_by_7, graded_table,
  open_sample, paste_table, summary, use_allowances, verdicts, walking, walking_table,
}

with test_tabs

const not_kept = "The allowances and tolerances won’t be kept, since the pieces or marks aren’t the same ones in the same order."

const has_corrections =
  "This replaces a seam that has corrections, so export them first if you need them."

fn warnings(tab: BrowserTab) -> List<Text> { tab.texts(css("dialog .warning")) }

// Loads a table, and returns what the dialog warned of.
fn revise(tab: BrowserTab, table: Str) -> List<Text> {
  paste_table(tab, table)
  seen = warnings(tab)
  tab.click("Walk these pieces")
  seen
}

test "the example loads, and a revision keeps its settings unless that's turned off" {
  keeps = each(true, false)
  tab = open_tab("/")
  enter(tab, "Tolerance", "4.0")
  enter(tab, "Whole-seam tolerance", "6.0")
  tab.click("Lock Upper cup")
  tab.click("Load pieces")
  tab.click("Download an example")
  tab.paste("Or paste the table", tab.downloads()[0].text())
  if not keeps { tab.click("Keep the allowances, tolerances and locks") }
  tab.click("Walk these pieces")

  expect tab.is_disabled("Let Upper cup yield") == keeps
  expect tab.value("Tolerance") == if keeps { "4.0" } else { "1.0" }
  expect tab.value("Whole-seam tolerance") == if keeps { "6.0" } else { "2.0" }
  expect tab.value("Intent for Inner → Apex") == if keeps { "gather_second" } else { "flat" }
}

test "a locked piece stays locked when it's loaded again in the other order, unless that's turned off" {
  keeps = each(true, false)
  tab = open_tab("/")
  paste_table(tab, point_table(wing_rows + band_rows))
  expect not tab.is_visible("Keep the locks")
  tab.click("Walk these pieces")
  tab.click("Lock Band")

  paste_table(tab, point_table(band_rows + wing_rows))
  if not keeps { tab.click("Keep the locks") }
  tab.click("Walk these pieces")
  expect tab.texts(css("h1")) == ["Band along Wing"]
  expect tab.is_disabled("Let Band yield") == keeps and tab.is_enabled("Let Wing yield")
}

test "the dialog says so if pieces in the other order would lose their gathering" {
  tab = open_tab("/")
  paste_table(tab, point_table(wing_rows + band_rows))
  tab.click("Walk these pieces")
  tab.type("Intent for Start → Notch 1", "Gather Wing")
  paste_table(tab, point_table(band_rows + wing_rows))
  expect warnings(tab) == [not_kept]
}

type Work = nothing | allowance | tolerance | whole_tolerance | lock | correction

test "whatever she has done to a seam, the page speaks up before it's lost" {
  set_time_limit(120s)
  done = each(Work.nothing, :allowance, :tolerance, :whole_tolerance, :lock, :correction)
  tab = open_tab("/")
  match done {
    :nothing => {}
    :allowance => enter(tab, "Amount for Inner → Apex", "9")
    :tolerance => enter(tab, "Tolerance", "0.5")
    :whole_tolerance => enter(tab, "Whole-seam tolerance", "0.5")
    :lock => tab.click("Lock Upper cup")
    :correction => {
      tab.click("Let Lower cup yield")
      tab.click("Apply correction")
    }
  }

  // The same pieces come back with a notch renamed.
  paste_table(tab, Sample.cup_seam.table().replace("Apex", "Peak"))
  said = warnings(tab).join(" ")
  expect said.contains("allowances and tolerances won’t be kept") == (done != :nothing)
  expect said.contains("has corrections") == (done == :correction)
  expect tab.is_visible("Keep the locks") == (done == :lock)
  tab.click("Cancel")

  open_sample(tab, "Cup into a locked cradle")
  expect tab.is_visible("Replace this seam with a sample?") == (done != :nothing)
}

test "a lock and an allowance follow Band to BAND, and the dialog says when a lock can't follow" {
  table = cup_and_band("0 100:a 200", "0 103:a 200")
  tab = walking("0 100:a 200", "0 103:a 200")
  tab.click("Lock Band")
  tab.type("Intent for Start → a", "Gather Cup")
  enter(tab, "Amount for Start → a", "5")

  paste_table(tab, table.replace("Band", "BAND"))
  said = warnings(tab)
  tab.click("Walk these pieces")
  expect tab.is_disabled("Let BAND yield") and said == []
  expect tab.texts(css("figcaption > *")).last() == "Cup gathered 5% of shorter"

  paste_table(tab, table.replace("Band", "Wing"))
  expect tab.is_visible("BAND’s lock won’t be kept, since neither piece has its name.")
}

test "whatever a revision calls the pieces, each lock is either kept or said to be lost" {
  set_time_limit(120s)
  tab = walking("0 100", "0 103")
  tab.click("Lock Cup")
  tab.click("Lock Band")
  for (first, second) in [("cup", "bAND"), ("BAND", "Wing"), ("Wing", "CUP"), ("Cups", "Bänd")] {
    paste_table(tab, straight_lines([(first, "M", "0 9"), (second, "M", "0 9")]))
    said = warnings(tab).join(" ")
    tab.click("Walk these pieces")
    locked = [first, second].filter(name => tab.is_disabled("Let {name} yield"))
    for name in ["Cup", "Band"] {
      is_kept = locked.any(it => it.equals_no_case_ascii(name))
      expect is_kept == [first, second].any(it => it.equals_no_case_ascii(name))
      expect said.contains("{name}’s lock won’t be kept") == not is_kept
    }

    tab.click("Undo")
  }
}

const numbered_band = "0:1 40:2 100:3"

fn numbered_and_gathered() -> BrowserTab {
  tab = walking("0:1 46:2 106:3", numbered_band)
  use_allowances(tab, "M,Start,Notch 2,gather,Cup,6,mm")
  tab
}

test "marks 1, 2 and 3 keep their gathering through the same table and the exported points" {
  tab = numbered_and_gathered()
  expect figures(tab) == ["0.0", "0.0"]
  expect revise(tab, cup_and_band("0:1 46:2 106:3", numbered_band)) == []
  expect figures(tab) == ["0.0", "0.0"]
  expect not revise(tab, exported_points(tab)).has(not_kept)
  expect figures(tab) == ["0.0", "−0.5"]

  // The exported points don't have her numbers for the ends, but the seam still does.
  expect revise(tab, cup_and_band("106:3 46:2 0:1", numbered_band)) == [not_kept]
}

test "a revision that runs from 3 to 1 takes no allowance, even after a reload" {
  tab = numbered_and_gathered()
  tab.reload()
  expect revise(tab, cup_and_band("106:3 46:2 0:1", numbered_band)) == [not_kept]
  expect figures(tab) == ["0.0", "+6.0"] and tab.value("Intent for Start → Notch 2") == "flat"
}

test "a revision that runs from Y to X takes no allowance" {
  band = "0 30:X 70:Y 100"
  tab = walking("0 36:X 76:Y 106", band)
  use_allowances(tab, "M,Start,Notch 1,gather,Cup,6,mm")
  expect revise(tab, cup_and_band("106 76:Y 36:X 0", band)) == [not_kept]
  expect figures(tab) == ["0.0", "0.0", "+6.0"]
}

fn goes(change: Str) -> Text { "{change} mm. Check the unit and the direction." }

test "the dialog warns of a revision in inches that's read as millimeters" {
  table = cup_and_band("0 4:a 9", "0 4:a 9.5")
  tab = open_tab("/")
  paste_table(tab, table)
  tab.type("The points are in", "Inches")
  tab.click("Walk these pieces")
  expect figures(tab) == ["0.0", "−12.7"]

  paste_table(tab, table)
  expect warnings(tab) == [goes("Band’s a → End in M goes from 139.7 to 5.5")]
  tab.type("The points are in", "Inches")
  expect warnings(tab) == []
}

test "the dialog warns of a piece that isn't turned round again, but not of the exported points" {
  table = cup_and_band("0 30:1 80:2 150", "0 70:1 120:2 150")
  overrule = "Turn Band round, and pair the marks by their order"
  tab = open_tab("/")
  paste_table(tab, table)
  tab.click(overrule)
  tab.click("Walk these pieces")

  paste_table(tab, table)
  expect warnings(tab) == [goes("Band’s Start → Notch 1 in M goes from 30.0 to 70.0")]
  tab.click(overrule)
  expect warnings(tab) == []
  tab.click("Cancel")

  paste_table(tab, exported_points(tab))
  expect warnings(tab) == [has_corrections]
}

test "the dialog warns of a piece that isn't turned round again, if only its own ends are labeled" {
  table = cup_and_band("0 30:x 100", "0:front 70:x 100:back")
  tab = open_tab("/")
  paste_table(tab, table)
  tab.click("Band is listed from the other end")
  tab.click("Walk these pieces")

  paste_table(tab, table)
  expect warnings(tab) == [goes("Band’s Start → Notch 1 in M goes from 30.0 to 70.0")]
}

test "a second piece that isn't turned round again takes its lock, but no allowance" {
  table = cup_and_band("0 36:x 106", "0:front 70:x 100:back", size: "S")
  tab = open_tab("/")
  paste_table(tab, table)
  tab.click("Band is listed from the other end")
  tab.click("Walk these pieces")
  use_allowances(tab, "S,Start,Notch 1,gather,Cup,6,mm")
  tab.click("Lock Band")
  expect figures(tab) == ["0.0", "0.0"]

  paste_table(tab, table)
  expect warnings(tab) == [goes("Band’s Start → Notch 1 in S goes from 30.0 to 70.0"), not_kept]
  expect tab.is_checked("Keep the locks")
  tab.click("Walk these pieces")
  expect figures(tab) == ["−34.0", "+40.0"] and tab.is_disabled("Let Band yield")
}

test "a length warning takes over 10.0 mm as shown, in a size that both have, and stops no load" {
  tab = walking("0 100", "0 100")
  tab.click("Load pieces")
  for table in [
    cup_and_band("0 100", "0 110"),
    cup_and_band("0 89.95", "0 110.04"),
    cup_and_band("0 50:a 150", "0 50:a 150"),
    straight_lines([
      ("Cup", "L", "0 150"), ("Cup", "M", "0 100"), ("Band", "L", "0 150"), ("Band", "M", "0 100"),
    ]),
  ] {
    tab.type("Or paste the table", table)
    expect warnings(tab) == [] and tab.is_enabled("Walk these pieces")
  }

  tab.click("Cancel")
  expect revise(tab, cup_and_band("0 100", "0 110.1"))
    == [goes("Band’s Start → End in M goes from 100.0 to 110.1")]
  expect figures(tab) == ["−10.1"]
}

test "a length warning goes by the lengths as they're applied, and not as drafted or previewed" {
  tab = walking("0 100", "0 112")
  tab.click("Let Band yield")
  paste_table(tab, cup_and_band("0 100", "0 112"))
  expect warnings(tab) == []
  tab.click("Cancel")

  tab.click("Apply correction")
  paste_table(tab, cup_and_band("0 100", "0 112"))
  expect warnings(tab)
    == [goes("Band’s Start → End in M goes from 100.0 to 112.0"), has_corrections]
}

// Has the lengths of two spans in tenths of a millimeter, by piece and size.
type Drafts = Map<(Text, Text), (Int, Int)>

// The lengths are chosen to tie often, and to differ by just 10.0 or 10.1.
fn random_drafts(edit rng: random.Rng, sizes: [Text], lengths: [Int]) -> Drafts {
  var drafts = Drafts()
  for piece in ["Cup", "Band"] {
    for size in sizes {
      drafts[(piece, size)] = (rng.sample(lengths, 1)[0], rng.sample(lengths, 1)[0])
    }
  }

  drafts
}

fn mm(tenths: Int) -> Text { "{tenths / 10}.{tenths % 10}" }

fn table_of(drafts: Drafts) -> Text {
  lines = drafts.map(((piece, size), (first, second)) => {
    straight_rows(piece, size, "0 {mm(first)}:a {mm(first + second)}")
  })

  point_table(lines.join(""))
}

test "in any revision, the dialog names the first of the largest changes, if it's over 10.0 mm" {
  set_time_limit(120s)
  var rng = random.new(1), warned = 0
  before = random_drafts(edit rng, ["S", "M", "L"], [500, 500, 501])
  tab = walking_table(table_of(before))
  tab.click("Load pieces")
  for _ in 0..30 {
    sizes: List<Text> = rng.sample(["S", "M", "L", "XL"], 1 + rng.below(3))
    after = random_drafts(edit rng, sizes, [500, 500, 500, 500, 500, 400, 600, 601, 380, 620])
    var expected = List<Text>(), largest = 100
    for (piece, size), now in after {
      was = before.get((piece, size)) else continue
      for (span, from, to) in [("Start → a", was.0, now.0), ("a → End", was.1, now.1)] {
        if (to - from).abs() <= largest { continue }
        largest = (to - from).abs()
        expected = [goes("{piece}’s {span} in {size} goes from {mm(from)} to {mm(to)}")]
      }
    }

    tab.add_file("revision.csv", "text/csv", table_of(after).bytes)
    tab.drop_files(css(".drop-zone"), ["revision.csv"])
    expect warnings(tab) == expected and tab.is_enabled("Walk these pieces")
    warned += expected.size
  }

  expect 0 < warned < 30
}

fn regraded() -> Text {
  straight_lines([
    ("Cup", "l", "0 130"), ("Cup", "XL", "0 143"), ("Cup", "S", "0 104"),
    ("Band", "l", "0 120"), ("Band", "XL", "0 130"), ("Band", "S", "0 100"),
  ])
}

test "in a revision, amounts follow the sizes' names, and the dialog says that a new size has none" {
  tab = graded_seam(["4.0", "7.0", "10.0"])
  paste_table(tab, regraded())
  expect warnings(tab) == [
    "XL will have no amount where a span is by size, and will be “Not set” until you give one.",
    "M’s amounts by size won’t be kept, since the revision leaves it out.",
  ]
  tab.click("Keep the allowances, tolerances and locks")
  expect warnings(tab) == []
  tab.click("Keep the allowances, tolerances and locks")

  tab.click("Walk these pieces")
  expect amounts_in(tab, ["l", "XL", "S"]) == ["10.0", "", "4.0"]
  expect figures(tab) == ["0.0", "Not set", "0.0"] and verdicts(tab) == ["Not set"]
  enter(tab, "Amount for Start → End in XL", "13")
  expect summary(tab) == "Every span meets, in every size"

  paste_table(tab, straight_lines([("Cup", "xl", "0 143"), ("Band", "xl", "0 130")]))
  tab.click("Walk these pieces")
  expect amounts_in(tab, ["xl"]) == ["13.0"]
}

test "an amount that isn't by size goes to a revision's new size" {
  tab = graded_seam_gathered_by_7()
  paste_table(tab, regraded())
  expect warnings(tab) == []
  tab.click("Walk these pieces")
  expect figures(tab) == ["+3.0", "+6.0", "−3.0"]
}

fn small_alone() -> BrowserTab { walking("0 104", "0 100", size: "S") }

fn medium_alone() -> Text { cup_and_band("0 117", "0 110") }

test "a table's amount for the only size isn't used for the sizes that a revision adds" {
  tab = small_alone()
  use_allowances(tab, "S,Start,End,gather,Cup,4,mm")
  expect tab.is_checked("By size for Start → End") and figures(tab) == ["0.0"]
  expect revise(tab, graded_table()) == [
    "M, L will have no amount where a span is by size, and will be “Not set” until you give one.",
  ]
  expect figures(tab) == ["0.0", "Not set", "Not set"]
}

test "an amount that's typed for the only size, with By size off, holds for every size" {
  tab = small_alone()
  tab.type("Intent for Start → End", "Gather Cup")
  tab.type("Unit for Start → End", "mm")
  enter(tab, "Amount for Start → End", "4")
  expect revise(tab, graded_table()) == [] and figures(tab) == ["0.0", "+3.0", "+6.0"]
  expect revise(tab, medium_alone()) == []
}

test "the dialog names the sizes whose amounts a revision would lose" {
  tab = graded_seam(["4", "7", "10"])
  expect revise(tab, medium_alone())
    == ["S’s and L’s amounts by size won’t be kept, since the revision leaves them out."]
  expect figures(tab) == ["0.0"]
}

test "a size that a revision leaves out is named, though its amount is unused in a flat span" {
  tab = graded_seam(["4", "7", "10"])
  tab.type("Intent for Start → End", "Sew flat")
  expect revise(tab, cup_and_band("0 143", "0 130", size: "XL"))
    == ["S’s, M’s and L’s amounts by size won’t be kept, since the revision leaves them out."]
  expect figures(tab) == ["+13.0"]
  tab.type("Intent for Start → End", "Gather Cup")
  expect figures(tab) == ["Not set"]
}

test "whichever sizes a revision has, each amount by size is either kept or said to be lost" {
  set_time_limit(120s)
  (sizes, amounts) = (["S", "M", "L"], ["4.0", "", "0.0"])
  tab = graded_seam(amounts)
  for chosen in 1..8 {
    kept = List.filled_by(3, i => i).filter(i => (chosen >> i) & 1 == 1).reversed()
    names = kept.map(i => sizes[i].lower_ascii())
    rows =
      names.map(size => straight_rows("Cup", size, "0 99") + straight_rows("Band", size, "0 99"))
    said = revise(tab, point_table(rows.join(""))).filter(it => it.contains("won’t be kept"))
    expect amounts_in(tab, names.map(name => name[..])) == kept.map(i => Text(amounts[i]))
    for i, size in sizes {
      expect said.any(it => it.contains("{size}’s")) == (amounts[i] != "" and not kept.has(i))
    }

    tab.click("Undo")
  }
}
