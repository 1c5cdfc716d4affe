import random
import ../rules/edge { Edge }
import ./load { Options, Source, load }
import ./patterns { Drawn, Pattern, mm, random_pattern, table_from }

type Naming = every_mark | notches_alone | ends_alone | one_end | nothing

fn labels_for(pattern: Pattern, naming: Naming) -> List<Text> {
  last = pattern.marks.size - 1
  List.filled_by(pattern.marks.size, mark => {
    is_end = mark == 0 or mark == last
    is_named = match naming {
      :every_mark => true
      :notches_alone => not is_end
      :ends_alone => is_end
      :one_end => mark == last
      :nothing => false
    }

    if is_named { pattern.marks[mark] } else if is_end { "" } else { "x" }
  })
}

// Deals the lines' rows into one list at random, keeping each line's in order and the very first
// row first.
fn interleaved(edit rng: random.Rng, lines: [List<List<Text>>]) -> List<List<Text>> {
  var turns = List<Int>(), dealt = List.filled(lines.size, 0), rows = List<List<Text>>()
  for i, line in lines { turns.grow_by(line.size, i) }
  rng.shuffle(edit turns[1..])
  for i in turns {
    rows.push(lines[i][dealt[i]])
    dealt[i] += 1
  }

  rows
}

fn expect_drawn(edge: Edge, drawn: Drawn) {
  expect edge.points == drawn.points and edge.marks.size == drawn.marked.size
  for mark, index in drawn.marked {
    expect (mm(edge.marks[mark].position()) - drawn.distance(index)).abs() < 0.0015
  }
}

test "any pattern loads with each mark on its own point, however its lines are listed" (
  seed: u32,
  naming: Naming,
  turns_second: Bool,
) {
  var rng = random.new(seed)
  pattern = random_pattern(edit rng)
  names_tell = naming != :nothing and (naming != :notches_alone or pattern.marks.size >= 4)

  var lines = List<List<List<Text>>>()
  for piece in 0..2 {
    for size in 0..pattern.sizes.size {
      labels = labels_for(pattern, naming)
      is_shouted = rng.below(2) == 0 and not lines.is_empty()
      rows = pattern.rows(
        piece,
        size,
        if is_shouted { labels.map(it => it.upper_ascii()) } else { labels },
      )
      is_turned = if names_tell { rng.below(2) == 0 } else { piece == 1 and turns_second }
      lines.push(if is_turned and not lines.is_empty() { rows.reversed() } else { rows })
    }
  }

  source = Source { name: "a.csv", text: table_from(interleaved(edit rng, lines)) }
  loaded = load([source], Options { turns_second })
  seam = loaded.seam
  expect loaded.is_direction_known == names_tell
  expect [seam.first.name, seam.second.name] == pattern.pieces
  expect seam.sizes.sorted() == pattern.sizes.sorted()
  for mark, label in labels_for(pattern, naming) {
    if label == pattern.marks[mark] { expect seam.mark_names[mark] == label }
  }

  for i, piece in [seam.first, seam.second] {
    for size, drawn in pattern.lines[i] {
      edge = piece.edges[seam.sizes.find(pattern.sizes[size]) else panic("the sizes match")]
      expect_drawn(edge, drawn)
    }
  }
}

type Slip = renamed | dropped | swapped

test "one notch that's renamed, dropped or out of order, in any size, is refused" (
  seed: u32,
  slip: Slip,
) {
  var rng = random.new(seed), pattern = random_pattern(edit rng)

  // With fewer than three notches, swapping two is the same as listing the line from its other end.
  while pattern.marks.size < 5 { pattern = random_pattern(edit rng) }

  var slipped = copy pattern.marks
  notch = 1 + rng.below(pattern.marks.size - 3)
  match slip {
    :renamed => slipped[notch] = "Stray"
    :dropped => slipped[notch] = ""
    :swapped => slipped.swap(notch, notch + 1)
  }

  faulty = (rng.below(2), rng.below(pattern.sizes.size))
  var rows = List<List<Text>>()
  for piece in 0..2 {
    for size in 0..pattern.sizes.size {
      line =
        pattern.rows(piece, size, if (piece, size) == faulty { slipped } else { pattern.marks })
      rows += if rng.below(2) == 0 { line.reversed() } else { line }
    }
  }

  _ = load([Source { name: "a.csv", text: table_from(rows) }]) catch problem {
    expect problem.message.starts_with("Notches must pair one to one, in order.")
    return
  }

  panic("it was loaded")
}

// The ways that tables tell a notch from a plain point. `marks` are written in turn along a line.
table Notation   | plain: Str | marks: Str {
  from_zero      | ""         | "0 1 2 3 4 5"
  ticked_n       | ""         | "N N N N N N"
  lettered       | ""         | "M N O X Y Z"
  one_or_zero    | "0"        | "1 1 1 1 1 1"
  as_decimals    | "0.0"      | "1.0 1.0 1.0 1.0 1.0 1.0"
  from_one       | "0"        | "1 2 3 4 5 6"
  y_or_n         | "N"        | "Y Y Y Y Y Y"
  yes_or_no      | "No"       | "Yes Yes Yes Yes Yes Yes"
  true_or_false  | "FALSE"    | "TRUE TRUE TRUE TRUE TRUE TRUE"
  dashed         | "-"        | "a b c d e f"
  long_dashed    | "–"        | "a b c d e f"
  not_applicable | "N/A"      | "a b c d e f"
  nulled         | "NULL"     | "a b c d e f"
  fixed_spaces   | "\u{a0}"   | "a b c d e f"
}

test "in any notation, the marks that are loaded are those that were drawn, and no others" (
  seed: u32,
  notation: Notation,
  labels_ends: Bool,
) {
  var rng = random.new(seed), rows = List<List<Text>>()
  pattern = random_pattern(edit rng)
  words = notation.marks.words().list()
  labels: List<Text> = List.filled_by(pattern.marks.size, mark => {
    if labels_ends {
      words[mark]
    } else if 0 < mark < pattern.marks.size - 1 {
      words[mark - 1]
    } else {
      ""
    }
  })

  for piece in 0..2 {
    for size in 0..pattern.sizes.size { rows += pattern.rows(piece, size, labels) }
  }

  for edit row in rows {
    if row[4].is_empty() { row[4] = notation.plain }
  }

  seam = load([Source { name: "a.csv", text: table_from(rows) }]).seam
  for i, piece in [seam.first, seam.second] {
    for size, drawn in pattern.lines[i] { expect_drawn(piece.edges[size], drawn) }
  }
}

test "there's a warning just when one name is given to both ends of the seam" (seed: u32) {
  var rng = random.new(seed), pattern = random_pattern(edit rng)

  // It takes two notches to set a line's direction whatever its ends say.
  while pattern.marks.size < 4 { pattern = random_pattern(edit rng) }

  last = pattern.marks.size - 1
  (start, end) = (rng.sample(["Front", "Start"], 1)[0], rng.sample(["Side", "End"], 1)[0])
  var rows = List<List<Text>>(), at_start = Set<Text>(), at_end = Set<Text>()
  for piece in 0..2 {
    for size in 0..pattern.sizes.size {
      var labels = List.filled_by(last + 1, mark => "n{mark}")
      (labels[0], labels[last]) = if rng.below(8) == 0 { (end, start) } else { (start, end) }
      for mark in [0, last] {
        if rng.below(3) == 0 { labels[mark] = "" }
        if rng.below(3) == 0 { labels[mark] = labels[mark].upper_ascii() }
      }

      at_start.add(labels[0].lower_ascii())
      at_end.add(labels[last].lower_ascii())
      line = pattern.rows(piece, size, labels)
      rows += if not rows.is_empty() and rng.below(2) == 0 { line.reversed() } else { line }
    }
  }

  // The names that the page makes up count too, since the exports use them.
  loaded = load([Source { name: "a.csv", text: table_from(rows) }])
  at_start.add(loaded.seam.mark_names[0].lower_ascii())
  at_end.add(loaded.seam.mark_names[last].lower_ascii())
  expect (loaded.warning is not none) == at_start.any(name => name != "" and at_end.has(name))
}

test "lines that are given again are refused, wherever their rows are" (
  seed: u32,
  naming: Naming,
  in_own_file: Bool,
) {
  var rng = random.new(seed), lines = List<List<List<Text>>>(), copies = List<List<List<Text>>>()
  pattern = random_pattern(edit rng)
  times = 1 + rng.below(3)
  for piece in 0..2 {
    for size in 0..pattern.sizes.size {
      line = pattern.rows(piece, size, labels_for(pattern, naming))
      lines.push(line)
      if copies.is_empty() or rng.below(4) > 0 { copies.push(line) }
    }
  }

  var tables: List<List<List<Text>>> = [interleaved(edit rng, lines)]
  for _ in 0..times {
    again = interleaved(edit rng, copies)
    if in_own_file { tables.push(again) } else { tables[0] += again }
  }

  _ = load(tables.map(rows => Source { name: "a.csv", text: table_from(rows) })) catch problem {
    expect problem.message.ends_with("is given twice.")
    return
  }

  panic("it was loaded")
}
