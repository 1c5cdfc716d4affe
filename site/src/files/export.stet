// Writes out the corrections that have been applied. Coordinates are in millimeters, on the axes
// of the table that was loaded.
import csv
import ../drawing/curve { Curve, Spot, in_mm }
import ../rules/allowance { Side }
import ../rules/edge { Edge, Mark }
import ../rules/seam { Seam }
import ../rules/units { Mm }
import ../words
import ./tables { for_spreadsheet }
import ./traces { column_names }

// One mark that's no longer where it was drafted, or a new notch, which has no move.
pub data Change { side: Side, mark: Size, move: Mm? }

spec fn is_listed(changes: [Change], side: Side, index: Size, mark: Mark) -> Bool {
  if mark.added_at is not none { return changes.has(Change { side, mark: index, move: none }) }
  mark.moved == 0 or changes.has(Change { side, mark: index, move: mark.moved })
}

spec fn Change.is_true_of(self, mark: Mark) -> Bool {
  if mark.added_at is not none { @move is none } else { mark.moved != 0 and @move == mark.moved }
}

pub fn changes_in(seam: Seam, size: Size) -> List<Change> {
  require size < seam.sizes.size

  // Every added notch is listed once, as is every other mark that has moved, with its whole move.
  // Nothing else is.
  claim every side: Side {
    every i, mark in seam.piece(side).edges[size].marks { is_listed(result, side, i, mark) }
  }

  claim every change in result {
    marks = seam.piece(change.side).edges[size].marks
    change.mark < marks.size and change.is_true_of(marks[change.mark])
  }

  claim every i in 0..result.size {
    every j in 0..i { result[j] != result[i] }
  }

  changes_to(seam.first.edges[size], :first) + changes_to(seam.second.edges[size], :second)
}

fn changes_to(edge: Edge, side: Side) -> List<Change> {
  var changes = List<Change>()
  for i, mark in edge.marks {
    invariant every change in changes {
      change.side == side and change.mark < i and change.is_true_of(edge.marks[change.mark])
    }

    invariant every k in 0..i { is_listed(changes, side, k, edge.marks[k]) }

    if mark.is_added() {
      changes.push(Change { side, mark: i, move: none })
    } else if mark.moved != 0 {
      changes.push(Change { side, mark: i, move: mark.moved })
    }
  }

  changes
}

const correction_columns: List<Text> = [
  "size", "piece", "mark", "move_mm", "direction", "old_x_mm", "old_y_mm", "new_x_mm", "new_y_mm",
  "recheck",
]

// A size with nothing to change gets a row too, so that it's plain that it wasn't forgotten.
pub fn corrections_table(seam: Seam, sizes: [Size]) -> Text {
  var out = csv.Writer.for_people(',', [:words, :words, :words])
  out.write_row(correction_columns)
  for size in sizes {
    recheck = words.standing(seam.standing(size))
    changes = changes_in(seam, size)
    if changes.is_empty() {
      out.write_row([seam.sizes[size], "", "", "", "no change", "", "", "", "", recheck])
    }

    for change in changes { out.write_row(describe(seam, size, change) + [recheck]) }
  }

  for_spreadsheet(out.take_text())
}

fn describe(seam: Seam, size: Size, change: Change) -> List<Text> {
  piece = seam.piece(change.side)
  curve = Curve(piece.edges[size].points)
  mark = piece.edges[size].marks[change.mark]
  own_names = seam.names_on(change.side)
  names: List<Text> = [seam.sizes[size], piece.name, own_names[change.mark]]
  history: List<Text> = if change.move is some(move) {
    ["{move.abs()}", words.direction(own_names, change.mark, move)]
      + cells_of(curve.at(in_mm(mark.drafted)))
  } else {
    ["", words.new_notch, "", ""]
  }

  names + history + cells_of(curve.at(in_mm(mark.position())))
}

fn cells_of(spot: Spot) -> List<Text> {
  // Adding zero turns -0.0 into 0.0.
  [spot.x, spot.y].map(value => (value.round_to(3) + 0.0).to_fixed(3))
}

// Both stitching lines in every size, as a table that this page can load again. Both have the
// seam's names for their marks, since the second piece's own may pair them the other way round.
pub fn points_table(seam: Seam) -> Text {
  var out = csv.Writer.for_programs(',')
  out.write_row(column_names)
  for side in Side.all {
    for size, edge in seam.piece(side).edges {
      for (spot, label) in labeled_spots(edge, seam.mark_names) {
        out.write_row([seam.piece(side).name, seam.sizes[size]] + cells_of(spot) + [label])
      }
    }
  }

  out.take_text()
}

// The line from its start to its end as they are now, with a point at each mark.
fn labeled_spots(edge: Edge, names: [Text]) -> List<(Spot, Text)> {
  curve = Curve(edge.points)
  marks = edge.marks.map(mark => in_mm(mark.position()))
  var spots: List<(Spot, Text)> = [(curve.at(marks[0]), names[0])]
  for i in 1..marks.size {
    part = curve.part(marks[i - 1], marks[i])
    for spot in part[1..part.size - 1] { spots.push((spot, "")) }
    spots.push((part[part.size - 1], names[i]))
  }

  spots
}
