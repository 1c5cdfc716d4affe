import ./allowance { Allowance }
import ./fixtures { straight_seam }

fn spans(first: List<Mm>, second: List<Mm>) -> List<Span> {
  straight_seam([first], [second]).walk(0)
}

test "a misplaced notch is the only mark that moves" {
  misplaced = spans([52.4, 57.8, 70.3], [50, 60, 70])
  expect suggest(misplaced, :first, 1.0, 2.0, :mark(0)) == [0, -2.4, 0, 0]
  expect suggest(misplaced, :second, 1.0, 2.0, :mark(0)) == [0, 2.4, 0, 0]
  expect suggest(misplaced, :first, 1.0, 2.0, :both_ends) == [0, -2.4, 0, 0]
}

test "extra length is pushed away from whichever mark is held" {
  long = spans([50, 63, 70], [50, 60, 70])
  expect suggest(long, :first, 1.0, 2.0, :mark(0)) == [0, 0, -3, -3]
  expect suggest(long, :first, 1.0, 2.0, :mark(2)) == [3, 3, 0, 0]
  expect suggest(long, :first, 1.0, 2.0, :mark(3)) == [3, 3, 0, 0]
}

test "with both ends held, extra length is shared among the spans" {
  expect suggest(spans([50, 63, 70], [50, 60, 70]), :first, 1.0, 2.0, :both_ends) == [0, 1, -1, 0]
  expect suggest(spans([55], [50]), :first, 1.0, 2.0, :both_ends) == [0, 0]
}

// With these, every span is from 37.2 to 62.7 mm long.
type Errors = List<i8> where 1 <= it.size <= 6

test "with both ends held, no span is left with more than its share" (tenths: Errors, side: Side) {
  uneven =
    spans(tenths.map(error => Mm.units(500 + Int(error))), List.filled(tenths.size, Mm.units(500)))
  moves = suggest(uneven, side, 0.2, 2.0, :both_ends)
  share = tenths.sum(error => Int(error)).abs().ceil_div(tenths.size)
  for i, error in tenths {
    growth = moves[i + 1].units - moves[i].units
    left = if side == :first { Int(error) + growth } else { Int(error) - growth }
    expect left.abs() <= max(share, 2)
  }
}

test "either piece can yield to a gathered span, and the gathering is kept" {
  gathered = Allowance { handling: :gathered, side: :first, amount: 25 }
  span = Span { first: 105_000, second: 80_000, allowance: gathered }
  expect suggest([span], :first, 1.0, 2.0, :mark(0)) == [0, -5]
  expect suggest([span], :second, 1.0, 2.0, :mark(0)) == [0, 4]
}

test "every span gets its intended length, but only if fewer moves would leave the whole seam off" {
  cup: List<Mm> = [40, 40, 40, 40]
  expect suggest(spans(cup, [41, 41, 41, 41]), :second, 1.0, 2.0, :mark(0)) == [0, -1, -2, -3, -4]
  expect suggest(spans(cup, [41, 41, 41, 41]), :second, 1.0, 2.0, :mark(1)) == [1, 0, -1, -2, -3]
  expect suggest(spans(cup, [41, 41, 41, 41]), :second, 1.0, 4.0, :mark(0)) == [0, 0, 0, 0, 0]
  expect suggest(spans(cup, [41, 41, 41, 43]), :second, 1.0, 2.0, :mark(0)) == [0, -1, -2, -3, -6]
  expect suggest(spans(cup, [41, 41, 41, 43]), :second, 1.0, 3.0, :mark(0)) == [0, 0, 0, 0, -3]
  expect suggest(spans(cup, [43, 37, 40, 40.5]), :second, 1.0, 2.0, :mark(0)) == [0, -3, 0, 0, 0]
}

test "no move is suggested beside a blank, even for a span that's off" (side: Side) {
  var walk = spans([55, 53, 47], [50, 50, 50])
  walk[0].allowance = none
  expect suggest(walk, side, 1.0, 2.0, each(Hold.mark(0), :mark(3), :both_ends)) == [0, 0, 0, 0]
}
