import ../rules/plan { Plan }
import ../rules/seam { Correction }
import ./load { Source, load }
import ./samples { Sample }

fn loaded(text: Str) -> Seam { load([Source { name: "a.csv", text }]).seam }

// The wing turns a corner at its notch, and the band is straight.
fn corrected_wing() -> Seam {
  var seam = loaded("""
    piece,size,x,y,notch
    Wing,S,0,0,
    Wing,S,30,40,Peak
    Wing,S,60,0,
    Wing,M,0,0,
    Wing,M,30,40,Peak
    Wing,M,60,0,
    Band,S,0,0,
    Band,S,50,0,Peak
    Band,S,110,0,
    Band,M,0,0,
    Band,M,53,0,Peak
    Band,M,103,0,
    """)
  seam.correct(Correction { side: :first, moves: [[5, 5, 15], [0, 0, 0]] })
  seam
}

test "each move is written with its direction and its old and new places" {
  expect csv.rows(corrections_table(corrected_wing(), [0, 1]), ',').map(row => row.join("|")) == [
    "size|piece|mark|move_mm|direction|old_x_mm|old_y_mm|new_x_mm|new_y_mm|recheck",
    "S|Wing|Start|5.0|trims the edge|0.000|0.000|3.000|4.000|meets",
    "S|Wing|Peak|5.0|toward End|30.000|40.000|33.000|36.000|meets",
    "S|Wing|End|15.0|extends the edge|60.000|0.000|69.000|-12.000|meets",
    "M||||no change|||||1 span off",
  ]
}

test "the corrected line keeps its corner when the notch slides off it" {
  expect points_table(corrected_wing()).lines()[1..6] == [
    "Wing,S,3.000,4.000,Start",
    "Wing,S,30.000,40.000,",
    "Wing,S,33.000,36.000,Peak",
    "Wing,S,60.000,0.000,",
    "Wing,S,69.000,-12.000,End",
  ]
}

test "corrected points load again with the same lengths" (
  sample: Sample,
  side: Side,
  holds_end: Bool,
) {
  var seam = sample.seam()
  seam.set_locked(side, false)
  seam.correct(
    Plan { side, hold: :mark(if holds_end { seam.span_count() } else { 0 }) }.correction(seam)
  )

  var again = loaded(points_table(seam))
  again.inherit(seam)
  for size in 0..seam.sizes.size {
    expect again.count_off(size) == 0
    for i, span in again.walk(size) {
      expect (span.length(side) - seam.walk(size)[i].length(side)).abs() <= 3
      expect span.length(side.other()) == seam.walk(size)[i].length(side.other())
    }
  }
}
