import random
import ../rules/fixtures { straight_edge }
import ../rules/seam { Piece }
import ./sheet { sheet_table }

const header = "size,from,to,intent,piece,amount,unit\n"

fn seam_of(sizes: List<Text>, marks: List<Text>, pieces: List<Text>) -> Seam {
  edges = List.filled(sizes.size, straight_edge(List.filled(marks.size - 1, 50.0)))
  Seam(sizes, marks, Piece { name: pieces[0], edges }, Piece { name: pieces[1], edges })
}

fn read(text: Str) -> List<(Size, GradedAllowance)> {
  read_allowances(text, seam_of(["S", "M"], ["Start", "a", "End"], ["Cup", "Band"]))
    .map((span, allowance) => (span, allowance))
}

fn refusal(text: Str) -> Text {
  _ = read(text) catch Unusable(problem) { return problem.message }
  "taken"
}

test "a span is by size unless every size has the same amount, and sizes left out are blank" {
  pulled = GradedAllowance { handling: :pulled, side: :second, unit: :reduction }
  (small, medium) = ("S,a,End,pull,Band,15,% of longer\n", "m,A,end,PULL,band,15.00,% Of Longer\n")
  expect read(header + small + medium) == [(1, GradedAllowance { ..pulled, amounts: :shared(15) })]
  expect read(header + medium) == [(1, GradedAllowance { ..pulled, amounts: :by_size([none, 15]) })]
  expect read(header + small + medium.replace("15.00", "0"))
    == [(1, GradedAllowance { ..pulled, amounts: :by_size([15, 0]) })]
  expect read((header + small + medium).replace("15.00", "").replace("15", ""))
    == [(1, GradedAllowance { ..pulled, amounts: :by_size([none, none]) })]
}

test "one flat row makes a span flat in every size" {
  expect read(header + each("S,Start,a,flat,,,", "S,Start,a,flat", "S,Start,a,flat,Band,4,mm"))
    == [(0, GradedAllowance {})]
}

test "the columns come in any order, and other columns, blank rows and whole seams are ignored" {
  (separator, amount) = each((",", "4.5"), ("\t", "4.5"), (";", "4,5"))
  table =
    "Note| Unit|amount|note|piece|intent|to|from|size\n\nx|mm| {amount} |y|Cup|gather|a|Start|M\n"
      + "z||||||||\n|||||Whole seam|End|Start|XL\n"
  expect read(table.replace("|", separator))
    == [(0, GradedAllowance { handling: :gathered, amounts: :by_size([none, 4.5]), unit: :mm })]
}

test "a row that can't be used is refused by its line" {
  (row, reason) = each(
    ("XL,Start,a,gather,Cup,4,mm", "no size “XL”"),
    (",Start,a,gather,Cup,4,mm", "no size “”"),
    ("M,Start,End,gather,Cup,4,mm", "no span from “Start” to “End”"),
    ("M,a,Start,gather,Cup,4,mm", "no span from “a” to “Start”"),
    ("M,End,b,gather,Cup,4,mm", "no span from “End” to “b”"),
    ("M,a,End,ease,Cup,4,mm", "the intent should be"),
    ("M,a,End,gather,Wing,4,mm", "the piece should be Cup or Band"),
    ("M,a,End,gather,,4,mm", "the piece should be Cup or Band"),
    ("M,a,End,flat,Wing,,", "the piece should be Cup or Band"),
    ("M,a,End,gather,Cup,4,%", "the unit should be"),
    ("M,a,End,gather,Cup,4,", "the unit should be"),
    ("M,a,End,gather,Cup,70.1,% of longer", "the amount should be from 0 to 70.0"),
    ("M,a,End,gather,Cup,4,5,mm", "more cells"),
    ("s,start,A,gather,Cup,4,mm", "Start → a in S was already given on line 2"),
    ("M,Start,a,pull,Cup,4,mm", "another intent, piece or unit on line 2"),
    ("M,Start,a,flat,,,", "another intent, piece or unit on line 2"),
    ("M,Start,a,gather,Band,4,mm", "another intent, piece or unit on line 2"),
    ("M,Start,a,gather,Cup,4,% of shorter", "another intent, piece or unit on line 2"),
    ("M,a,End,\"gather", "quot"),
  )
  message = refusal("{header}S,Start,a,gather,Cup,4,mm\n\n{row}\n")
  expect message.starts_with("Line 4: ") and message.contains(reason)
}

test "an amount is a plain number in range, to one decimal place" {
  amount = each("200.1", "-1", "4.25", "1e1", "\"4,5\"", "4 mm", "-", ".", "99999999999999999999")
  expect refusal("{header}S,Start,a,gather,Cup,{amount},mm")
    .starts_with("Line 2: the amount should be")
}

test "a table needs each of the seven columns once, and a span" {
  expect refusal("size,from,to,intent,piece,amount\n")
    .starts_with("Line 1: there’s no “unit” column.")
  expect refusal("").starts_with("Line 1: there’s no “size” column.")
  expect refusal("Amount,{header}") == "Line 1: there’s more than one “amount” column."
  expect refusal(header) == "There are no spans under the first row."
}

// These are awkward for a table or a spreadsheet, or are only told apart by their case.
const odd_names: List<Text> = [
  "end", "End", "END", "007", "'007", "''007", "=A1", "'=A1", "-", "+2", "@a", "3-4", "1E5", "true",
  "Cup, left", "a,=b", "2\" hem", "a;b;c;d;e;f;g;h;i;j;k;l;m;n;o", "a|b", "a\tb", "a\nb", "කප්",
  "whole seam", "'", "size",
]

fn random_allowance(edit rng: random.Rng, size_count: Size) -> GradedAllowance {
  unit = Unit.all[rng.below(3)]
  most = [1, unit.limit.units][rng.below(2)]
  var amounts = List<Amount?>()
  for _ in 0..size_count {
    amounts.push(if rng.below(4) == 0 { none } else { Amount.units(rng.below(most + 1)) })
  }

  by_size = GradedAllowance {
    handling: Handling.all[rng.below(3)],
    side: Side.all[rng.below(2)],
    amounts: :by_size(amounts),
    unit,
  }

  if rng.below(3) == 0 { by_size.shared_from(0) else by_size } else { by_size }
}

test "any exported sheet loads onto its own pieces, and gives the same figures" (seed: u32) {
  var rng = random.new(seed)
  var seam = seam_of(
    rng.sample(odd_names, 1 + rng.below(4)),
    rng.sample(odd_names, 2 + rng.below(3)),
    rng.sample(odd_names, 2),
  )
  var other = copy seam
  for span in 0..seam.span_count() {
    seam.set_allowance(span, random_allowance(edit rng, seam.sizes.size))
    other.set_allowance(span, random_allowance(edit rng, seam.sizes.size))
  }

  for span, allowance in read_allowances(sheet_table(seam), copy other) {
    other.set_allowance(span, allowance)
  }

  expect sheet_table(other) == sheet_table(seam)
  for size in 0..seam.sizes.size {
    expect other.walk(size).map(span => span.miss()) == seam.walk(size).map(span => span.miss())
  }
}

test "an inch mark in a note is plain text, but ditto marks refuse the table" {
  table =
    header.replace("\n", ",note\n") + "S,Start,a,gather,Cup,4,mm,#\nM,Start,a,gather,Cup,7,mm,#\n"
  expect read(table.replace("#", `3/8" elastic`))
    == [(0, GradedAllowance { handling: :gathered, amounts: :by_size([4, 7]), unit: :mm })]
  expect refusal(table.replace("#", `"`)).starts_with("Line 2: ")
}

test "two ditto marks in one row refuse the table, unless all seven columns come before them" {
  (columns, first, second) = each(
    (
      "note,size,from,to,intent,piece,amount,unit,by",
      "a,S,a,End,flat,,,,b",
      `",M,Start,a,flat,,,,"`,
    ),
    (
      "size,from,to,intent,piece,unit,note,amount,by",
      "S,a,End,flat",
      `M,Start,a,pull,Cup,mm,",4,"`,
    ),
  )
  expect refusal("{columns}\n{first}\n{second}\n").starts_with("Line 3: ")
  expect read(header.replace("\n", ",note,by\n") + `S,a,End,flat,,,,","`).size == 1
}

test "a ditto mark that ends one short row and another that starts the next refuse the table" {
  columns = "note,size,from,to,intent,piece,amount,unit,a,b,c,d,e\n"
  expect refusal("{columns},S,Start,a,flat,,,,\"\n\",S,a,End,flat\n").starts_with("Line 2: ")
  expect read("{columns}\"a\nb\",S,Start,a,flat,,,,\"\n\",1,2,3,4\n").size == 1
}
