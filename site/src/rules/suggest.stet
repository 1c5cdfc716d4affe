// Works out how to slide the yielding piece's marks in one size, so that its spans match.
import ./allowance {
  Length, Side, Span, Tolerance, WholeTolerance, are_set, is_whole_off, wanted_lengths_meet,
}
import ./units { Microns, Mm, to_microns, to_mm }

// This is in tenths of a millimeter. No span is longer, so none can change by more.
const max_change = 10_000_000

// What stays in place on the piece that yields.
pub type Hold = both_ends | mark(Size)

// What the piece on `side` should measure, given its partner. A blank asks for no change.
fn wanted_length(span: Span, side: Side) -> Microns {
  allowance = span.allowance else return span.length(side)
  partner = span.length(side.other())
  if side == allowance.longer_side() {
    allowance.longer_for(partner)
  } else {
    allowance.shorter_for(partner)
  }
}

fn exact_change(span: Span, side: Side) -> Mm {
  to_mm(wanted_length(span, side) - span.length(side))
}

// Returns the span as it would be if one piece grew by `change`, or none if that can't be.
fn resized(span: Span, side: Side, change: Mm) -> Span? {
  if not (-max_change <= change.units <= max_change) { return none }
  length = try Length.of(span.length(side) + to_microns(change))
  if side == :first { Span { ..span, first: length } } else { Span { ..span, second: length } }
}

// Whether the span would be within tolerance. A change that would leave nothing of it is refused
// when the correction is made, so it's passed over here.
spec fn is_settled_by(span: Span, side: Side, change: Int, tolerance: Tolerance) -> Bool {
  if not (-max_change <= change <= max_change) { return true }
  changed = resized(span, side, Mm.units(change)) else return true
  not changed.is_off(tolerance)
}

// Returns the move of a span's far mark, given that of its near one. A mark is left alone if it can
// be, so that one misplaced notch doesn't disturb the rest.
fn next_move(span: Span, side: Side, tolerance: Tolerance, near_move: Mm) -> Mm {
  claim is_settled_by(span, side, result.units - near_move.units, tolerance)
  claim if near_move == 0 and not span.is_off(tolerance) { result == 0 }

  if resized(span, side, -near_move) is some(left_alone) and not left_alone.is_off(tolerance) {
    return 0
  }

  proof exact_change_settles(span, side, tolerance)
  near_move + exact_change(span, side)
}

// Walks outward from the mark that's held, toward each end.
pub fn moves_around(spans: [Span], side: Side, tolerance: Tolerance, held: Size) -> List<Mm> {
  require held <= spans.size
  claim result.size == spans.size + 1 and result[held] == 0
  claim every i, span in spans {
    is_settled_by(span, side, result[i + 1].units - result[i].units, tolerance)
  }

  claim if spans.all(span => not span.is_off(tolerance)) {
    every move in result { move == 0 }
  }

  var moves = List.filled(spans.size + 1, Mm.units(0))
  for i in held..spans.size {
    moves[i + 1] = next_move(spans[i], side, tolerance, moves[i])
  }

  // Toward the start, a span grows when its far mark moves backward, so the signs are turned over.
  for i in reverse 0..held {
    moves[i] = -next_move(spans[i], side, tolerance, -moves[i + 1])
  }

  moves
}

// Whether the moves give every span its intended length, to the nearest tenth of a millimeter.
pub spec fn are_exact(spans: [Span], side: Side, moves: [Mm]) -> Bool {
  every i, span in spans {
    moves[i + 1].units - moves[i].units == exact_change(span, side).units
  }
}

proof fn exact_change_settles(span: Span, side: Side, tolerance: Tolerance) {
  claim is_settled_by(span, side, exact_change(span, side).units, tolerance)

  allowance = span.allowance else return
  if resized(span, side, exact_change(span, side)) is some(changed) {
    wanted_lengths_meet(changed, allowance, tolerance)
  }
}

fn exact_moves(spans: [Span], side: Side, held: Size) -> List<Mm> {
  require held <= spans.size
  claim result.size == spans.size + 1 and result[held] == 0 and are_exact(spans, side, result)

  var moves = List.filled(spans.size + 1, Mm.units(0))
  for i in held..spans.size { moves[i + 1] = moves[i] + exact_change(spans[i], side) }
  for i in reverse 0..held { moves[i] = moves[i + 1] - exact_change(spans[i], side) }
  moves
}

fn moved_span(span: Span, side: Side, near_move: Mm, far_move: Mm) -> Span? {
  resized(span, side, try far_move.checked_sub(near_move))
}

// Returns the spans as the moves would leave them, or none if they'd leave nothing of one.
pub fn moved(spans: [Span], side: Side, moves: [Mm]) -> List<Span>? {
  require moves.size == spans.size + 1
  claim match result {
    some(after) => after.size == spans.size
      and every i, span in spans { moved_span(span, side, moves[i], moves[i + 1]) == after[i] }
    none => any i, span in spans { moved_span(span, side, moves[i], moves[i + 1]) is none }
  }

  var after = List<Span>()
  for i, span in spans {
    after.push(try moved_span(span, side, moves[i], moves[i + 1]))
  }

  after
}

// Moves that would leave nothing of a span don't count, since they're refused when they're made.
fn leaves_whole_off(spans: [Span], side: Side, moves: [Mm], tolerance: WholeTolerance) -> Bool {
  require moves.size == spans.size + 1
  claim if every move in moves { move == 0 } { result == is_whole_off(spans, tolerance) }

  moved(spans, side, moves) is some(after) and is_whole_off(after, tolerance)
}

// With both ends held, the piece's whole length can't change. So whatever is left over is shared
// evenly among the spans, which may or may not bring them within tolerance.
fn moves_that_share(spans: [Span], side: Side) -> List<Mm> {
  claim result.size == spans.size + 1 and result[0] == 0 and result[spans.size] == 0

  left_over = spans.sum(span => exact_change(span, side).units)
  var moves = List.filled(spans.size + 1, Mm.units(0)), change = 0
  for i in 1..spans.size {
    change += exact_change(spans[i - 1], side).units
    moves[i] =
      to_mm(to_microns(Mm.units(change)) - to_microns(Mm.units(left_over)) * i / spans.size)
  }

  moves
}

// Returns a move for each mark of the piece on `side`.
pub fn suggest(
  spans: [Span],
  side: Side,
  tolerance: Tolerance,
  whole_tolerance: WholeTolerance,
  hold: Hold,
) -> List<Mm> {
  require if hold is :mark(held) { held <= spans.size }
  claim result.size == spans.size + 1
  claim match hold {
    :both_ends => result[0] == 0 and result[spans.size] == 0
    :mark(held) => result[held] == 0
      and if are_set(spans) {
        every i, span in spans {
          is_settled_by(span, side, result[i + 1].units - result[i].units, tolerance)
        }
      }
  }

  claim if hold is :mark(_) and leaves_whole_off(spans, side, result, whole_tolerance) {
    are_exact(spans, side, result)
  }

  // A size that already matches is left alone, so its gathering is never "corrected" away.
  claim if spans.all(span => not span.is_off(tolerance))
      and (hold == :both_ends or not is_whole_off(spans, whole_tolerance)) {
    every move in result { move == 0 }
  }

  // So is one with a blank, whatever is off in its other spans.
  claim if not are_set(spans) {
    every move in result { move == 0 }
  }

  if not are_set(spans) { return List.filled(spans.size + 1, Mm.units(0)) }
  if hold is :mark(held) {
    fewest = moves_around(spans, side, tolerance, held)
    if not leaves_whole_off(spans, side, fewest, whole_tolerance) { return fewest }

    prove every span in spans {
      is_settled_by(span, side, exact_change(span, side).units, tolerance)
    } by {
      exact_change_settles(span, side, tolerance)
    }

    return exact_moves(spans, side, held)
  }

  from_start = moves_around(spans, side, tolerance, 0)
  if from_start[spans.size] == 0 { return from_start }

  from_end = moves_around(spans, side, tolerance, spans.size)
  if from_end[0] == 0 { return from_end }

  moves_that_share(spans, side)
}
