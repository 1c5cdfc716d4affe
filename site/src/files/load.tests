import ./point_tables { cup_and_band, point_table, straight_rows }

fn source(rows: Str) -> Source { Source { name: "a.csv", text: point_table(rows) } }

fn pair(cup: Str, band: Str) -> Source {
  Source { name: "a.csv", text: cup_and_band(cup, band, size: "S") }
}

fn band_lengths(loaded: Loaded) -> List<Int> { loaded.seam.walk(0).map(span => span.second / 1000) }

fn refusal(sources: [Source]) -> Text {
  _ = load(sources) catch problem { return problem.message }
  "It was loaded."
}

test "each piece can come from its own file, with its sizes in any order" {
  cup = source(straight_rows("Cup", "S", "0 30:a 100") + straight_rows("Cup", "M", "0 35:a 110"))
  band = source(straight_rows("Band", "M", "0 36:A 110") + straight_rows("Band", "S", "0 32:A 100"))
  seam = load([cup, band]).seam
  expect seam.sizes == ["S", "M"] and seam.mark_names == ["Start", "a", "End"]
  expect seam.walk(0).map(span => span.miss()) == [-2, 2]
  expect seam.walk(1).map(span => span.miss()) == [-1, 1]
}

test "a piece that was digitized from the other end is turned round by its names" (turns: Bool) {
  options = Options { turns_second: turns }
  by_notches = load([pair("0 10:a 30:b 100", "0 70:b 90:a 100")], options)
  expect band_lengths(by_notches) == [10, 20, 70] and by_notches.is_direction_known

  by_ends = load([pair("0:front 10:a 100:back", "0:back 90:a 100:front")], options)
  expect band_lengths(by_ends) == [10, 90] and by_ends.is_direction_known
}

test "one named end is enough to turn a piece round, but not if the other end disagrees" {
  one_end = load([pair("0:front 10:x 100:back", "0 90:x 100:front")])
  expect band_lengths(one_end) == [10, 90] and one_end.is_direction_known
  expect not load([pair("0:1 10:x 100:25", "0:1 90:x 100:31")]).is_direction_known
  expect not load([pair("0:front 10:x 100", "0:CF 10:x 100")]).is_direction_known
}

test "ends meet by name even if the first size doesn't name its own" {
  named = straight_rows("Cup", "M", "0:front 10:x 100:back")
    + straight_rows("Band", "M", "0:back 90:x 100:front")
    + straight_rows("Cup", "L", "0:back 90:x 100:front")
    + straight_rows("Band", "L", "0:front 10:x 100:back")
  loaded = load([pair("0 10:x 100", "0 10:x 100"), source(named)])
  expect not loaded.is_direction_known
  for size in 0..3 {
    expect loaded.seam.walk(size).map(span => (span.first, span.second))
      == [(10_000, 10_000), (90_000, 90_000)]
  }
}

test "if only the second piece names its ends, its sizes all turn the same way" (turns: Bool) {
  small = pair("0 10:x 100", "0:front 10:x 100:back")
  medium = source(
    straight_rows("Cup", "M", "0 10:x 100") + straight_rows("Band", "M", "0:back 90:x 100:front")
  )
  loaded = load([small, medium], Options { turns_second: turns })
  expect not loaded.is_direction_known
  for size in 0..2 {
    expect loaded.seam.walk(size)[0].second == if turns { 90_000 } else { 10_000 }
  }
}

test "the notches' names decide, when the ends are only named for how each line was drawn" {
  loaded = load([pair("0:start 10:a 30:b 100:end", "0:start 70:b 90:a 100:end")])
  expect band_lengths(loaded) == [10, 20, 70]
}

test "a closed line's one name for both of its ends draws no warning" {
  expect load([pair("0:back 10:a 30:b 100:back", "0 70:b 90:a 100:back")]).warning is none
}

test "where the names don't tell, the technician says which way it runs" {
  unnamed = pair("0 10:x 30:x 100", "0 70:x 90:x 100")
  expect not load([unnamed]).is_direction_known
  expect load([unnamed]).seam.mark_names == ["Start", "Notch 1", "Notch 2", "End"]
  expect band_lengths(load([unnamed])) == [70, 20, 10]
  expect band_lengths(load([unnamed], Options { turns_second: true })) == [10, 20, 70]
}

test "notches that can't be paired one to one, in order, are refused" {
  rule = "Notches must pair one to one, in order."
  expect refusal([pair("0 10:a 100", "0 100")])
    == "{rule} Cup in size S has 1 (a), but Band in size S has none."
  expect refusal([pair("0 1:a 2:b 3:c 9", "0 1:a 2:c 3:b 9")])
    == "{rule} Cup in size S has 3 (a, b, c), but Band in size S has 3 (a, c, b)."
}

test "what isn't two pieces in every size is refused" {
  good = pair("0 100", "0 100")
  expect refusal([source(straight_rows("Cup", "S", "0 9"))])
    == "A seam needs two pieces, and this has 1: Cup."
  expect refusal([good, source(straight_rows("Wing", "S", "0 9"))])
    .ends_with("has 3: Cup, Band, Wing.")
  expect refusal([good, source(straight_rows("Cup", "M", "0 9"))])
    == "Band has no points in size M."
  expect refusal([good, good]) == "Cup in size S is given twice."
  expect refusal([pair("0", "0 100")]) == "Cup in size S has only one point."
  expect refusal([pair("5 5", "0 100")]).ends_with("has two notches or ends in the same place.")
  expect refusal([source("")]) == "a.csv: There are no points under the first row."
}

test "a notch that's numbered 0 is walked like any other" {
  seam = load([pair("0 30:0 60:1 80:2 100", "0 34:0 60:1 80:2 100")]).seam
  expect seam.mark_names == ["Start", "Notch 0", "Notch 1", "Notch 2", "End"]
  expect seam.walk(0).map(span => span.miss()) == [-4, 4, 0, 0]
}

test "a point whose cell says that it has no notch doesn't divide a span" {
  (no, yes) = each(("N", "Y"), ("-", "Apex"), ("0.0", "1.0"))
  cup = "0:{no} 25:{no} 50:{no} 75:{no} 100:{yes} 150:{no}"
  band = "0:{no} 26:{no} 52:{no} 78:{no} 104:{yes} 154:{no}"
  expect load([pair(cup, band)]).seam.walk(0).map(span => span.miss()) == [-4, 0]
}

test "rows that are pasted twice into one table aren't walked as one long line" {
  once = straight_rows("Cup", "S", "0 30:a 100") + straight_rows("Band", "S", "0 30:a 103")
  expect refusal([source(once + once)]) == "Cup in size S is given twice."
}

test "an overruled piece's unnamed marks are counted from the point that it lists first" {
  overruling = Options { overrules_names: true }
  turned = load([pair("0:front 10:x 30:x 100:back", "0:front 70:x 90:x 100:back")], overruling)
  expect band_lengths(turned) == [10, 20, 70]
  expect turned.seam.names_on(:second).join("|") == "back|Notch 2|Notch 1|front"

  // Here the names turn the band, and overruling them turns it back.
  as_listed = load([pair("0 10:1 30:2 100", "0 10:2 30:1 100")], overruling)
  expect band_lengths(as_listed) == [10, 20, 70]
  expect as_listed.seam.names_on(:second).join("|") == "Start|Notch 2|Notch 1|End"
}

test "there's nothing to overrule unless the names tell in every size" {
  sources = [
    pair("0:front 10:x 100", "0:front 10:x 100"),
    source(straight_rows("Cup", "M", "0 10:x 100") + straight_rows("Band", "M", "0 10:x 100")),
  ]
  expect load(sources, Options { overrules_names: true }) == load(sources)
}
