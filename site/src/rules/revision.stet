// What a revision would change or lose, for the dialog to say before it's loaded.
import ./allowance { Side }
import ./names { find_namesake }
import ./seam { Seam }
import ./units { Mm, to_mm }

// A span that changes by more than this may have been read in the wrong unit or direction.
const max_quiet_change: Mm = 10

// `size` is one of the revision's. The lengths are rounded as they're shown.
pub data LengthChange { side: Side, size: Size, span: Size, was: Mm, now: Mm }

fn LengthChange.amount(self) -> Mm { (@now - @was).abs() }

fn shown_length(seam: Seam, side: Side, size: Size, span: Size) -> Mm {
  to_mm(seam.piece(side).edges[size].span_length(span))
}

// Returns the largest change that calls for a warning. A tie goes to the first by piece, then by
// size and then by span.
pub fn largest_change(seam: Seam, earlier: Seam) -> LengthChange? {
  if not seam.has_spans_of(earlier) { return none }

  var largest: LengthChange? = none
  for side in Side.all {
    for size in 0..seam.sizes.size {
      from = find_namesake(seam.sizes, size, earlier.sizes) else continue
      for span in 0..seam.span_count() {
        (was, now) = (shown_length(earlier, side, from, span), shown_length(seam, side, size, span))
        change = LengthChange { side, size, span, was, now }
        if change.amount() > (largest?.amount() else max_quiet_change) { largest = change }
      }
    }
  }

  largest
}
