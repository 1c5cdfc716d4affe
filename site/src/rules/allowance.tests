import ./units { to_microns }

fn span(first_mm: Mm, second_mm: Mm, allowance: Allowance) -> Span {
  Span { first: to_microns(first_mm), second: to_microns(second_mm), allowance }
}

test "a flat span is off by the plain difference, once that's past the tolerance" {
  expect span(102.4, 100, Allowance {}).miss() == 2.4
  expect span(100, 102.4, Allowance {}).miss() == -2.4
  expect not span(101, 100, Allowance {}).is_off(1.0)
  expect span(101.1, 100, Allowance {}).is_off(1.0)
  expect span(100, 101.1, Allowance {}).is_off(1.0)
}

test "a flat span ignores an amount that was left over from gathering" {
  expect span(100, 100, Allowance { amount: 10 }).miss() == 0
}

test "intended gathering isn't an error, but missing or misplaced gathering is" {
  gathered = Allowance { handling: :gathered, side: :second, amount: 25 }
  expect span(80, 100, gathered).miss() == 0
  expect span(80, 80, gathered).miss() == 20
  expect span(100, 80, gathered).miss() == 45
}

test "elastic is cut short by its pull" {
  pulled = Allowance { handling: :pulled, side: :second, amount: 10 }
  expect span(110, 100, pulled).miss() == 0
  expect span(100, 90, pulled).miss() == 1
}

test "an allowance in millimeters is the same however long the span is" {
  eased = Allowance { handling: :gathered, side: :first, amount: 3, unit: :mm }
  expect span(53, 50, eased).miss() == 0
  expect span(503, 500, eased).miss() == 0
}

test "a reduction is a share of the piece that's meant to be longer, even if it isn't" {
  pulled = Allowance { handling: :pulled, side: :first, amount: 15, unit: :reduction }
  expect span(425, 500, pulled).miss() == 0 and span(428, 500, pulled).miss() == 3
  expect span(500, 400, pulled).miss() == 160

  gathered = Allowance { ..pulled, handling: :gathered }
  expect span(500, 425, gathered).miss() == 0 and span(500, 428, gathered).miss() == -3
}

test "working back from the longer piece gives the shorter" (allowance: Allowance, length: u16) {
  shorter = Int(length) * 100 + 1
  expect (allowance.shorter_for(allowance.longer_for(shorter)) - shorter).abs() <= 1
}

test "a blank isn't zero, and leaves its span and the whole seam with no figure" {
  blank = Span { first: 110_000, second: 100_000, allowance: none }
  expect blank.miss() is none and blank.intended() is none and not blank.is_off(1.0)

  spans = [blank, span(105, 100, Allowance {})]
  expect whole_miss(spans) is none and not is_whole_off(spans, 2.0)
}
