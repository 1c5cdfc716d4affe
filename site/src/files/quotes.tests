// Reads tables whose notes are typed by hand, with quote marks anywhere.
import random
import ../rules/fixtures { straight_seam }
import ./tech_pack { read_allowances }
import ./traces { read_traces }

const plain_notes: List<Text> = ["", "", "", "same", `3/8" elastic`, `2"`, `a "b"`, ` "`, ` "b"`]
const quoted_notes: List<Text> = [`"`, `"`, `""`, `"a|b"`, `"a""b"`, `"same" again`, "\"a\nb\""]

// Puts a column of notes before, among or after the others, once or twice. Rows have "|" between
// their cells.
fn with_notes(seed: u32, lines: [Text], notes: [Text]) -> Text {
  var rng = random.new(seed), rows = lines.map(line => line.split('|').list().map(it => Text(it)))
  for heading in ["note", `width 1/4"`][..1 + rng.below(2)] {
    column = rng.below(rows[0].size + 1)
    rows[0].insert(column, heading)
    for edit row in rows[1..] { row.insert(column, notes[rng.below(notes.size)]) }
  }

  rows
    .map(row => row.join("|"))
    .join(["\n", "\r\n", "\r"][rng.below(3)])
    .replace("|", [",", "\t", ";"][rng.below(3)])
}

fn notes(may_be_quoted: Bool) -> List<Text> {
  if may_be_quoted { plain_notes + quoted_notes } else { plain_notes }
}

test "every point is read, or else a note that starts with a quote mark refuses the table" (
  seed: u32,
  may_be_quoted: Bool,
) {
  lines = [Text("piece|size|x|y|notch")] + List.filled_by(4, x => "Cup|S|{x}|0|")
  traces = read_traces(with_notes(seed, lines, notes(may_be_quoted)), :mm) catch _ {
    expect may_be_quoted
    return
  }

  expect traces.map(trace => trace.points.map(point => point.x / 1000)) == [[0, 1, 2, 3]]
}

test "every allowance is read, or else a note that starts with a quote mark refuses the table" (
  seed: u32,
  may_be_quoted: Bool,
) {
  seam = straight_seam([[50, 50, 50, 50]], [[50, 50, 50, 50]])
  lines = [Text("size|from|to|intent|piece|amount|unit")]
    + List.filled_by(4, span => "Size 0|Mark {span}|Mark {span + 1}|gather|Cup|{span}|mm")
  allowances = read_allowances(with_notes(seed, lines, notes(may_be_quoted)), seam) catch _ {
    expect may_be_quoted
    return
  }

  expect allowances.map((_, allowance) => allowance.amount_in(0)) == [0, 1, 2, 3]
}
