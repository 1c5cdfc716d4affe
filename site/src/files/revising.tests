// Loads random patterns and then their revisions, to see where an allowance ends up.
import json
import random
import ../rules/graded { GradedAllowance }
import ../rules/seam { Seam, inherited }
import ./export { points_table }
import ./load { Source, load }
import ./patterns { Pattern, random_pattern, table_from }

fn loaded(text: Str) -> Seam { load([Source { name: "a.csv", text }]).seam }

// Most of these give a mark a made-up name, which is the same from either end.
fn random_labels(edit rng: random.Rng, count: Size) -> List<Text> {
  notches: List<Text> = rng.sample(["x", "X", "Y", "yes", "2", "3", "a", "b", "End"], 2)
  ends: List<Text> = ["", "", "1", "3", "x", "Y", "a", "Start", "End"]
  List.filled_by(count, mark => {
    if 0 < mark < count - 1 { notches[rng.below(2)] } else { ends[rng.below(ends.size)] }
  })
}

// One line has the ends' labels, and each of the others may leave them off.
fn random_table(edit rng: random.Rng, pattern: Pattern, labels: [Text], is_reversed: Bool) -> Text {
  bare = [Text("")] + labels[1..labels.size - 1] + [Text("")]
  chosen = (rng.below(2), rng.below(pattern.sizes.size))
  var rows = List<List<Text>>()
  for piece in 0..2 {
    for size in 0..pattern.sizes.size {
      has_ends = (piece, size) == chosen or rng.below(3) == 0
      line = pattern.rows(piece, size, if has_ends { labels } else { bare })
      rows += if is_reversed { line.reversed() } else { line }
    }
  }

  table_from(rows)
}

fn gathered_and_saved(take seam: Seam) -> Seam {
  seam.set_allowance(0, GradedAllowance { handling: :gathered, amounts: :shared(6), unit: :mm })
  json.try_decode<Seam>(json.encode(seam)) else panic("the saved seam can't be read")
}

test "a revision from the other end takes no allowance, if any line's labels show that" (
  seed: u32,
  goes_by_export: Bool,
) {
  var rng = random.new(seed)
  pattern = random_pattern(edit rng)
  labels = random_labels(edit rng, pattern.marks.size)
  var seam = gathered_and_saved(loaded(random_table(edit rng, pattern, labels, is_reversed: false)))
  if goes_by_export { seam = inherited(loaded(points_table(seam)), seam) }
  expect seam.has_settings()

  revision = loaded(random_table(edit rng, pattern, labels, is_reversed: true))
  lower = labels.map(label => label.lower_ascii())
  is_kept = lower == lower.reversed() and revision.mark_names == seam.mark_names
  expect inherited(revision, seam).has_settings() == is_kept
}

test "a revision from the same end keeps its allowances, whichever lines label their ends" (
  seed: u32,
) {
  var rng = random.new(seed)
  pattern = random_pattern(edit rng)
  labels = random_labels(edit rng, pattern.marks.size)
  var seam = gathered_and_saved(loaded(random_table(edit rng, pattern, labels, is_reversed: false)))
  for _ in 0..3 {
    revision = loaded(random_table(edit rng, pattern, labels, is_reversed: false))
    if revision.mark_names != seam.mark_names { continue }
    seam = inherited(revision, seam)
    expect seam.has_settings()
  }
}
