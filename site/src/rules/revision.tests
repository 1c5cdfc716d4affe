// Loads patterns and then their revisions, to see where a lock or an allowance ends up.
import csv
import json
import random
import ../files/export { points_table }
import ../files/point_tables { cup_and_band, seam_in }
import ../files/patterns { Pattern, random_pattern, table_from }
import ./edge { Edge }
import ./fixtures { gathered_by, straight_edge, straight_seam, two_sizes }
import ./graded { GradedAllowance }
import ./seam { Piece }

test "a revision with another notch keeps its locks, but not the allowances of other spans" {
  var earlier = two_sizes()
  earlier.set_locked(:second, true)
  earlier.set_allowance(1, GradedAllowance { handling: :gathered, amounts: :shared(10) })

  renotched = inherited(straight_seam([[50, 30, 30]], [[50, 30, 30]]), earlier)
  expect renotched.second.is_locked and not renotched.first.is_locked
  expect renotched.allowances == List.filled(3, GradedAllowance {})
}

test "two pieces whose names differ only in case don't get each other's settings" {
  edges: List<Edge> = [straight_edge([50])]
  (small, capital) = (Piece { name: "band", edges }, Piece { name: "BAND", edges })
  var earlier = Seam(["M"], ["Start", "End"], small, capital)
  earlier.set_locked(:first, true)
  earlier.set_allowance(0, GradedAllowance { handling: :gathered, amounts: :shared(10) })

  swapped = inherited(Seam(["M"], ["Start", "End"], capital, small), earlier)
  expect swapped.second.is_locked and not swapped.first.is_locked
  expect not swapped.has_settings()
}

fn in_sizes(sizes: List<Text>) -> Seam {
  edges = List.filled(sizes.size, straight_edge([50]))
  Seam(sizes, ["Start", "End"], Piece { name: "Cup", edges }, Piece { name: "Band", edges })
}

test "in a revision, amounts follow the sizes' names, whose case only counts to tell two apart" {
  var earlier = in_sizes(["S", "M", "xl", "XL"])
  earlier.set_allowance(0, gathered_by([1, 2, 3, 4]))
  expect inherited(in_sizes(["XL", "m", "L", "xl"]), earlier).allowances
    == [gathered_by([4, 2, none, 3])]
  expect inherited(in_sizes(["s", "S", "Xl"]), earlier).allowances == [gathered_by([none, 1, none])]
}

// Most of these give a mark a made-up name, which is the same from either end.
fn random_labels(edit rng: random.Rng, count: Size) -> List<Text> {
  notches: List<Text> = rng.sample(["x", "X", "Y", "yes", "2", "3", "a", "b", "End"], 2)
  ends: List<Text> = ["", "", "1", "3", "x", "Y", "a", "Start", "End"]
  List.filled_by(count, mark => {
    if 0 < mark < count - 1 { notches[rng.below(2)] } else { ends[rng.below(ends.size)] }
  })
}

// One line has the ends' labels, and each of the others may leave them off.
fn random_table(edit rng: random.Rng, pattern: Pattern, labels: [Text], is_reversed: Bool) -> Text {
  bare = [Text("")] + labels[1..labels.size - 1] + [Text("")]
  chosen = (rng.below(2), rng.below(pattern.sizes.size))
  var rows = List<List<Text>>()
  for piece in 0..2 {
    for size in 0..pattern.sizes.size {
      has_ends = (piece, size) == chosen or rng.below(3) == 0
      line = pattern.rows(piece, size, if has_ends { labels } else { bare })
      rows += if is_reversed { line.reversed() } else { line }
    }
  }

  table_from(rows)
}

fn labels_in(table: Str) -> List<Text> {
  csv.rows(table, ',').map(row => row[4]).filter(label => label != "")
}

fn gathered_and_saved(take seam: Seam) -> Seam {
  seam.set_allowance(0, GradedAllowance { handling: :gathered, amounts: :shared(6), unit: :mm })
  json.try_decode<Seam>(json.encode(seam)) else panic("the saved seam can't be read")
}

test "a revision from the other end takes no allowance, if any line's labels show that" (
  seed: u32,
  goes_by_export: Bool,
) {
  var rng = random.new(seed)
  pattern = random_pattern(edit rng)
  labels = random_labels(edit rng, pattern.marks.size)
  var seam =
    gathered_and_saved(seam_in(random_table(edit rng, pattern, labels, is_reversed: false)))
  if goes_by_export { seam = inherited(seam_in(points_table(seam)), seam) }
  expect seam.has_settings()

  table = random_table(edit rng, pattern, labels, is_reversed: true)
  revision = seam_in(table)
  lower = labels.map(label => label.lower_ascii())

  // A table that's labeled just as the exported points are can't be told from them.
  is_kept = (lower == lower.reversed() and revision.mark_names == seam.mark_names)
    or labels_in(table) == labels_in(points_table(seam))
  expect inherited(revision, seam).has_settings() == is_kept
}

test "a revision from the same end keeps its allowances, whichever lines label their ends" (
  seed: u32,
) {
  var rng = random.new(seed)
  pattern = random_pattern(edit rng)
  labels = random_labels(edit rng, pattern.marks.size)
  var seam =
    gathered_and_saved(seam_in(random_table(edit rng, pattern, labels, is_reversed: false)))
  for _ in 0..3 {
    revision = seam_in(random_table(edit rng, pattern, labels, is_reversed: false))
    if revision.mark_names != seam.mark_names { continue }
    seam = inherited(revision, seam)
    expect seam.has_settings()
  }
}

fn straight(cup: Str, band: Str) -> Seam { seam_in(cup_and_band(cup, band)) }

test "a label that moves along the seam stops the allowances, and one that's new doesn't" {
  (before, after, is_kept) = each(
    ("0:1 30:x 100:2", "0:2 30:x 100:3", false),
    ("0 20:X 40:Y 60:yes 100", "0 20:Y 40:X 60:yes 100", false),
    ("0 20:x 40:x 100", "0 20:x 40:2 100", true),
    ("0:1 30:x 100:25", "0:1 30:X 100:31", true),
  )
  expect is_revision(straight(after, after), straight(before, before)) == is_kept
}

test "ends that are labeled for how a line was drawn don't outweigh the notches or the first piece" {
  (forward, backward) = ("0:1 10:a 30:b 100:2", "0:2 10:a 30:b 100:1")
  expect is_revision(straight(backward, backward), straight(forward, forward))

  cup = "0:1 10:x 100:2"
  expect is_revision(straight(cup, "0:8 10:x 100:7"), straight(cup, "0:7 10:x 100:8"))
}

test "labels stay on their marks when a notch is added" {
  var seam = straight("0:1 100:2", "0:1 100:2")
  seam.add_notch(0)
  (forward, backward) = ("0:1 50:m 100:2", "100:2 50:m 0:1")
  revisions =
    [forward, backward].map(it => seam_in(cup_and_band(it, it).replace(",m\n", ",Mid 1\n")))
  expect revisions.map(revision => is_revision(revision, seam)) == [true, false]
}

test "a seam that was saved without its labels takes its own table as a revision" {
  seam = straight("0:1 46:2 106:3", "0:1 40:2 100:3")
  older = json.encode(seam).replace(`"labels":`, `"unknown":`)
  opened = json.try_decode<Seam>(older) else panic("the saved seam can't be read")
  expect opened.labels == [] and opened.mark_names == seam.mark_names
  expect opened.walk(0) == seam.walk(0) and inherited(seam, opened) == seam
}
