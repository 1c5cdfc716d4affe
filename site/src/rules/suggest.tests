import ./allowance { Allowance }
import ./fixtures { straight_seam }

fn spans(first: List<Mm>, second: List<Mm>) -> List<Span> {
  straight_seam([first], [second]).walk(0)
}

test "a misplaced notch is the only mark that moves" {
  misplaced = spans([52.4, 57.8, 70.3], [50, 60, 70])
  expect suggest(misplaced, :first, 1.0, :mark(0)) == [0, -2.4, 0, 0]
  expect suggest(misplaced, :second, 1.0, :mark(0)) == [0, 2.4, 0, 0]
  expect suggest(misplaced, :first, 1.0, :both_ends) == [0, -2.4, 0, 0]
}

test "extra length is pushed away from whichever mark is held" {
  long = spans([50, 63, 70], [50, 60, 70])
  expect suggest(long, :first, 1.0, :mark(0)) == [0, 0, -3, -3]
  expect suggest(long, :first, 1.0, :mark(2)) == [3, 3, 0, 0]
  expect suggest(long, :first, 1.0, :mark(3)) == [3, 3, 0, 0]
}

test "with both ends held, extra length is shared among the spans" {
  expect suggest(spans([50, 63, 70], [50, 60, 70]), :first, 1.0, :both_ends) == [0, 1, -1, 0]
  expect suggest(spans([55], [50]), :first, 1.0, :both_ends) == [0, 0]
}

test "either piece can yield to a gathered span, and the gathering is kept" {
  gathered = Allowance { handling: :gathered, side: :first, amount: 25 }
  span = Span { first: 105_000, second: 80_000, allowance: gathered }
  expect suggest([span], :first, 1.0, :mark(0)) == [0, -5]
  expect suggest([span], :second, 1.0, :mark(0)) == [0, 4]
}
