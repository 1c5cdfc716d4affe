import ./allowance { Allowance, Tolerance, WholeTolerance }
import ./fixtures { straight_seam }
import ./graded { GradedAllowance }
import ./preview { Preview }

fn three_sizes() -> Seam {
  straight_seam([[52, 60], [60, 70], [75, 80]], [[50, 60], [60, 70], [70, 80]])
}

test "the scope says whose moves each size takes" {
  expect Plan { side: :first }.correction(three_sizes()).moves
    == [[0, -2, -2], [0, 0, 0], [0, -5, -5]]
  expect Plan { side: :first, scope: :graded_from(2) }.correction(three_sizes()).moves
    == [[0, -5, -5], [0, -5, -5], [0, -5, -5]]
  expect Plan { side: :first, scope: :only(2) }.correction(three_sizes()).moves
    == [[0, 0, 0], [0, 0, 0], [0, -5, -5]]
}

test "a move that's typed by hand replaces just that one, and follows the grade" {
  var plan = Plan { side: :first }
  plan.by_hand[(0, 2)] = -1.5
  expect plan.correction(three_sizes()).moves == [[0, -2, -1.5], [0, 0, 0], [0, -5, -5]]

  plan.scope = :graded_from(0)
  expect plan.correction(three_sizes()).moves[2] == [0, -2, -1.5]
}

test "a move that's typed for a kept mark, or for a size that's left alone, moves nothing" {
  for plan in [Plan { side: :first }, Plan { side: :first, hold: :both_ends }] {
    expect plan.with_typed(0, 0, 3).correction(three_sizes()) == plan.correction(three_sizes())
  }

  only_last = Plan { side: :first, scope: :only(2) }
  expect only_last.with_typed(0, 1, 3) == only_last
}

// These are longer than any allowance in millimeters, and too short to need a move of a meter.
type SpanLength = Mm where 205 <= it <= 230

test "a suggestion round any held mark is accepted, and settles the seam" (
  spans: [(SpanLength, SpanLength, Allowance); 2],
  side: Side,
  tolerance: Tolerance,
  whole_tolerance: WholeTolerance,
  held: u8,
) {
  var seam = straight_seam([[spans[0].0, spans[1].0]], [[spans[0].1, spans[1].1]])
  seam.tolerance = tolerance
  seam.whole_tolerance = whole_tolerance
  for i, span in spans { seam.set_allowance(i, GradedAllowance.uniform(span.2)) }

  plan = Plan { side, hold: :mark(Int(held) % 3) }
  corrected = Preview(seam, plan.correction(seam)).corrected
  expect corrected.meets(0)
  expect plan.correction(corrected).is_empty()
}
