// Finds the span whose length a revision would change the most, for the dialog to warn of.
import ./allowance { Side }
import ./revision { earlier_size, likeness }
import ./seam { Seam }
import ./units { Mm, to_mm }

// A span that changes by more than this may have been read in the wrong unit or direction.
const max_quiet_change: Mm = 10

// `size` is one of the revision's. The lengths are rounded as they're shown.
pub data LengthChange { side: Side, size: Size, span: Size, was: Mm, now: Mm }

fn LengthChange.amount(self) -> Mm { (@now - @was).abs() }

fn shown_length(seam: Seam, side: Side, size: Size, span: Size) -> Mm {
  to_mm(seam.piece(side).edges[size].span_length(span))
}

spec fn LengthChange.is_true_of(self, loaded: Seam, earlier: Seam) -> Bool {
  earlier_size(loaded, @size, earlier) is some(from)
    and @was == shown_length(earlier, @side, from, @span)
    and @now == shown_length(loaded, @side, @size, @span)
}

// Whether none of one edge's first `count` spans changes by more than `limit`.
spec fn changes_within(
  loaded: Seam,
  earlier: Seam,
  side: Side,
  size: Size,
  count: Size,
  limit: Mm,
) -> Bool {
  if earlier_size(loaded, size, earlier) is some(from) {
    every span in 0..count {
      -limit.units
        <= shown_length(loaded, side, size, span).units
          - shown_length(earlier, side, from, span).units
        <= limit.units
    }
  }
}

// Returns the largest change that calls for a warning. A tie goes to the first by piece, then by
// size and then by span.
pub fn largest_change(loaded: Seam, earlier: Seam) -> LengthChange? {
  claim if result is some(change) {
    likeness(loaded, earlier) != :unlike
      and change.is_true_of(loaded, earlier)
      and change.amount() > 10
  }

  claim if likeness(loaded, earlier) != :unlike {
    every side: Side {
      every size in 0..loaded.sizes.size {
        changes_within(loaded, earlier, side, size, loaded.span_count(), result?.amount() else 10)
      }
    }
  }

  if likeness(loaded, earlier) == :unlike { return none }

  var largest: LengthChange? = none
  for done, side in Side.all {
    invariant every other in Side.all[..done] {
      every size in 0..loaded.sizes.size {
        changes_within(loaded, earlier, other, size, loaded.span_count(), to_beat(largest))
      }
    }

    spec before_piece = to_beat(largest)
    for size in 0..loaded.sizes.size {
      invariant to_beat(largest) >= before_piece and every other in 0..size {
        changes_within(loaded, earlier, side, other, loaded.span_count(), to_beat(largest))
      }

      spec before_size = to_beat(largest)
      from = earlier_size(loaded, size, earlier) else continue
      for span in 0..loaded.span_count() {
        invariant to_beat(largest) >= before_size
          and changes_within(loaded, earlier, side, size, span, to_beat(largest))

        (was, now) =
          (shown_length(earlier, side, from, span), shown_length(loaded, side, size, span))
        change = LengthChange { side, size, span, was, now }
        if change.amount() > to_beat(largest) { largest = change }
      }
    }
  }

  largest
}

// What a change has to exceed to be named in place of this one.
fn to_beat(largest: LengthChange?) -> Mm { largest?.amount() else max_quiet_change }
