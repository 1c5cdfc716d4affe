fn refusal(text: Str) -> Text {
  _ = read_traces(text, :mm) catch problem { return problem.message }
  "It was read."
}

test "rows are gathered by piece and size, even when the sizes are interleaved" {
  traces = read_traces("piece,size,x,y,notch\nCup,S,0,0,\nCup,M,1,1,0\nCup,S,2.5,-3,apex\n", :mm)
  expect traces.map(trace => trace.title()) == ["Cup in size S", "Cup in size M"]
  expect traces[0].points == [Point { x: 0, y: 0 }, Point { x: 2500, y: -3000 }]
  expect traces[0].labels == ["", "apex"] and traces[1].labels == [""]
}

test "a spreadsheet's own habits are understood" {
  european = "\u{feff}Notch;X; Y ;Size;Piece;Note\r\n;1,5;2;S;Cup;hello\r\n;;;;;\r\n"
  expect read_traces(european, :cm)[0].points == [Point { x: 15_000, y: 20_000 }]

  pasted = "piece\tsize\tx\ty\tnotch\nCup\tS\t0.5\t-1\t\n"
  expect read_traces(pasted, :inch)[0].points == [Point { x: 12_700, y: -25_400 }]
}

test "a mistake is explained, with its line" {
  header = "piece,size,x,y,notch\n"
  expect refusal("piece,size,x,notch\n").starts_with("There's no “y” column.")
  expect refusal(header) == "There are no points under the first row."
  expect refusal("{header}Cup,,0,0,\n") == "Line 2 doesn't name its size."
  expect refusal("{header}Cup,S,0,0,\nCup,S,1O,0,\n")
    == "Line 3: x should be a number, but is “1O”."
  expect refusal("{header}Cup,S,0,1e99,\n") == "Line 2: y is over 10 m from zero. Check the unit."
  expect refusal("{header}Cup,S,NaN,0,\n").starts_with("Line 2: x ")
  expect refusal("{header}Cup,S,0\n").starts_with("Line 2: ")
}

test "no text makes the reader panic" (text: Text, has_header: Bool) {
  _ = refusal(if has_header { "piece,size,x,y,notch\n{text}" } else { text })
}

fn noted(first: Str, repeat: Str) -> Text {
  """
    piece|size|x|y|notch|note
    Cup|S|0|0||{first}
    Cup|S|30|40||{repeat}
    Cup|S|60|40||{repeat}
    Cup|S|90|0||
    Band|S|0|0||
    Band|S|130|0||
    """
}

test "two ditto marks refuse the table, where they would swallow a point" {
  expect refusal(noted("curve", `"`).replace("|", each(",", "\t", ";"))).starts_with("Line 3: ")
}

test "an inch mark is plain text, and a quoted note may run over two lines" {
  (first, repeat) =
    each(("curve", `3/8" elastic`), ("curve", ` "`), ("\"clip\nhere\"", "same"), (`"a|""b"""`, ""))
  cup = read_traces(noted(first, repeat).replace("|", each(",", "\t", ";")), :mm)[0]
  expect cup.points.map(point => point.x / 1000) == [0, 30, 60, 90]
}

test "the line that's named is the one where the quoted cell starts" {
  table = "note,piece,size,x,y,notch\n\n\"a\nb\",Cup,S,0,0,\"\n,Cup,S,9,0,3/8\" tape\n"
  expect refusal(table.replace("\n", each("\n", "\r\n", "\r"))).starts_with("Line 4: ")
}
