// Tables of points for the tests, whose lengths can be read off at a glance.
import ../rules/seam { Seam }
import ./load { Source, load }

// Writes one line's rows from stops such as "0 30:a 100", which has the notch "a" at 30 mm.
pub fn straight_rows(piece: Str, size: Str, stops: Str) -> Text {
  var rows = ""
  for stop in stops.words() {
    (x, label) = stop.cut(':')
    rows.add("{piece},{size},{x},0,{label else ""}\n")
  }

  rows
}

pub fn point_table(rows: Str) -> Text { "piece,size,x,y,notch\n{rows}" }

// Each line is a piece, a size and its stops.
pub fn straight_lines(lines: [(Str, Str, Str)]) -> Text {
  point_table(lines.map(((piece, size, stops)) => straight_rows(piece, size, stops)).join(""))
}

pub fn cup_and_band(cup: Str, band: Str, size: Str = "M") -> Text {
  straight_lines([("Cup", size, cup), ("Band", size, band)])
}

// The wing goes round a corner in steps of 50 mm, so it's 100 mm long and only 60 mm across.
pub const wing_rows = "Wing,M,0,0,\nWing,M,30,40,x\nWing,M,60,0,\n"
pub const band_rows = "Band,M,0,0,\nBand,M,47,0,x\nBand,M,97,0,\n"

pub fn seam_in(table: Str) -> Seam { load([Source { name: "a.csv", text: table }]).seam }
