// Draws the samples' stitching lines, as the table that a pattern system would export.
import csv
import ./traces { column_names }

const steps_per_span = 12

// A line that turns to the left by `turn` degrees from end to end. With a `tightness` of 0 it's an
// arc of a circle, and toward 1 it does more of its turning in the middle. `lengths` has each
// span's length in each size.
pub data Sketch { name: Text, turn: F64, tightness: F64, lengths: List<List<F64>> }

pub fn table_of(sketches: [Sketch], sizes: [Text], marks: [Text]) -> Text {
  var out = csv.Writer.for_programs(',')
  out.write_row(column_names)
  for sketch in sketches {
    for i, size in sizes {
      for (x, y, label) in sketch.points(sketch.lengths[i], marks) {
        out.write_row([sketch.name, size, x.to_fixed(3), y.to_fixed(3), label])
      }
    }
  }

  out.take_text()
}

fn Sketch.points(self, lengths: [F64], marks: [Text]) -> List<(F64, F64, Text)> {
  var points: List<(F64, F64, Text)> = [(0.0, 0.0, marks[0])]
  var x = 0.0, y = 0.0, walked = 0.0
  for span, length in lengths {
    step = length / F64(steps_per_span)
    for count in 1..=steps_per_span {
      heading = @heading((walked + step / 2.0) / lengths.sum())
      x += step * heading.cos()
      y += step * heading.sin()
      walked += step
      points.push((x, y, if count == steps_per_span { marks[span + 1] } else { "" }))
    }
  }

  points
}

// `share` is how much of the line has been drawn, from 0 to 1.
fn Sketch.heading(self, share: F64) -> F64 {
  eased = share * share * (3.0 - 2.0 * share)
  (@turn * (share + (eased - share) * @tightness - 0.5)).to_radians()
}
