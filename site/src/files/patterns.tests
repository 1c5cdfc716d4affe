// Random patterns for the tests of loading and exporting, and a plain way to measure them that
// shares no code with the page's.
import csv
import random
import ../rules/line { Point }

// One piece in one size, from the seam's start to its end. `marked` has the index of each mark.
pub data Drawn { points: List<Point>, marked: List<Int> }

// `lines` has each piece's line in each size.
pub data Pattern {
  pieces: List<Text>,
  sizes: List<Text>,
  marks: List<Text>,
  lines: List<List<Drawn>>,
}

// These are awkward for a table, or for a spreadsheet.
const names: List<Text> = [
  "Apex", "34B", "Cup, left", "2\" hem", "a;b;c;d;e;f", "කප්", "End", "Start", "Notch 1", "it's",
]

// Half of the steps are whole millimeters along an axis, so that a moved mark can land exactly on
// a corner. Any other is from 1 to 20 mm in any direction, and a few points are recorded twice.
fn draw(edit rng: random.Rng, mark_count: Int) -> Drawn {
  var at = Point { x: rng.below(400_000) - 200_000, y: rng.below(400_000) - 200_000 }
  var drawn = Drawn { points: [at], marked: [0] }
  for _ in 1..mark_count {
    for _ in 0..2 + rng.below(4) {
      (length, degrees) = if rng.below(2) == 0 {
        (F64(2 + rng.below(19)) * 1000.0, F64(rng.below(4) * 90))
      } else {
        (F64(1010 + rng.below(19_000)), rng.float() * 360.0)
      }

      if rng.below(8) == 0 { drawn.points.push(at) }
      at = Point {
        x: at.x + whole(length * degrees.to_radians().cos()),
        y: at.y + whole(length * degrees.to_radians().sin()),
      }

      drawn.points.push(at)
    }

    drawn.marked.push(drawn.points.size - 1)
  }

  drawn
}

fn whole(number: F64) -> Int { number.round().to_int() else panic("the steps are short") }

pub fn random_pattern(edit rng: random.Rng) -> Pattern {
  sizes = rng.sample(names, 1 + rng.below(4))
  marks = rng.sample(names, 2 + rng.below(5))
  var lines = List.filled(2, List<Drawn>())
  for edit piece in lines {
    for _ in sizes { piece.push(draw(edit rng, marks.size)) }
  }

  Pattern { pieces: rng.sample(names, 2), sizes, marks, lines }
}

pub fn mm(microns: Int) -> F64 { F64(microns) / 1000.0 }

// The table's rows for one line, with the given label at each mark.
pub fn Pattern.rows(self, piece: Int, size: Int, labels: [Text]) -> List<List<Text>> {
  drawn = @lines[piece][size]
  List.filled_by(drawn.points.size, i => {
    point = drawn.points[i]
    label: Text = if drawn.marked.find(i) is some(mark) { labels[mark] } else { "" }
    [@pieces[piece], @sizes[size], mm(point.x).to_fixed(3), mm(point.y).to_fixed(3), label]
  })
}

pub fn table_from(rows: [List<Text>]) -> Text {
  var out = csv.Writer.for_programs(',')
  out.write_row(["piece", "size", "x", "y", "notch"])
  for row in rows { out.write_row(row) }
  out.take_text()
}

// How far it is along the line to a point, in millimeters.
pub fn Drawn.distance(self, index: Int) -> F64 {
  var total = 0.0
  for i in 0..index {
    total += mm(@points[i + 1].x - @points[i].x).hypot(mm(@points[i + 1].y - @points[i].y))
  }

  total
}

// The place that's `distance` millimeters along the line. Past an end, its step there carries on.
pub fn Drawn.place(self, distance: F64) -> (F64, F64) {
  steps = List.filled_by(@points.size - 1, i => i).filter(i => @points[i] != @points[i + 1])
  step = steps.last_where(i => @distance(i) <= distance) else steps[0]
  (from, to) = (@points[step], @points[step + 1])
  share = (distance - @distance(step)) / (@distance(step + 1) - @distance(step))
  (mm(from.x) + mm(to.x - from.x) * share, mm(from.y) + mm(to.y - from.y) * share)
}
