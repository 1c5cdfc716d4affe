// What a revision would change or lose, for the dialog to say before it's loaded.
import ./allowance { Side }
import ./names { find_namesake }
import ./seam { Seam }
import ./units { Mm, to_mm }

// A span that changes by more than this may have been read in the wrong unit or direction.
const max_quiet_change: Mm = 10

// `size` is one of the revision's. The lengths are rounded as they're shown.
pub data LengthChange { side: Side, size: Size, span: Size, was: Mm, now: Mm }

fn LengthChange.amount(self) -> Mm { (@now - @was).abs() }

fn shown_length(seam: Seam, side: Side, size: Size, span: Size) -> Mm {
  to_mm(seam.piece(side).edges[size].span_length(span))
}

spec fn LengthChange.is_true_of(self, seam: Seam, earlier: Seam) -> Bool {
  find_namesake(seam.sizes, @size, earlier.sizes) is some(from)
    and @was == shown_length(earlier, @side, from, @span)
    and @now == shown_length(seam, @side, @size, @span)
}

// Whether none of one edge's first `count` spans changes by more than `limit`.
spec fn changes_within(
  seam: Seam,
  earlier: Seam,
  side: Side,
  size: Size,
  count: Size,
  limit: Mm,
) -> Bool {
  if find_namesake(seam.sizes, size, earlier.sizes) is some(from) {
    every span in 0..count {
      -limit.units
        <= shown_length(seam, side, size, span).units
          - shown_length(earlier, side, from, span).units
        <= limit.units
    }
  }
}

// Returns the largest change that calls for a warning. A tie goes to the first by piece, then by
// size and then by span.
pub fn largest_change(seam: Seam, earlier: Seam) -> LengthChange? {
  claim if result is some(change) {
    seam.has_spans_of(earlier) and change.is_true_of(seam, earlier) and change.amount() > 10
  }

  claim if seam.has_spans_of(earlier) {
    every side: Side {
      every size in 0..seam.sizes.size {
        changes_within(seam, earlier, side, size, seam.span_count(), result?.amount() else 10)
      }
    }
  }

  if not seam.has_spans_of(earlier) { return none }

  var largest: LengthChange? = none
  for done, side in Side.all {
    invariant every other in Side.all[..done] {
      every size in 0..seam.sizes.size {
        changes_within(seam, earlier, other, size, seam.span_count(), to_beat(largest))
      }
    }

    spec before_piece = to_beat(largest)
    for size in 0..seam.sizes.size {
      invariant to_beat(largest) >= before_piece and every other in 0..size {
        changes_within(seam, earlier, side, other, seam.span_count(), to_beat(largest))
      }

      spec before_size = to_beat(largest)
      from = find_namesake(seam.sizes, size, earlier.sizes) else continue
      for span in 0..seam.span_count() {
        invariant to_beat(largest) >= before_size
          and changes_within(seam, earlier, side, size, span, to_beat(largest))

        (was, now) = (shown_length(earlier, side, from, span), shown_length(seam, side, size, span))
        change = LengthChange { side, size, span, was, now }
        if change.amount() > to_beat(largest) { largest = change }
      }
    }
  }

  largest
}

// What a change has to exceed to be named in place of this one.
fn to_beat(largest: LengthChange?) -> Mm { largest?.amount() else max_quiet_change }

// Whether a size has an amount of its own in any span, even in one that's flat for now.
fn has_own_amount(seam: Seam, size: Size) -> Bool {
  seam.allowances.any(it => it.amounts is :by_size(amounts) and amounts[size] is not none)
}

// Returns the earlier seam's sizes whose own amounts the revision has no size for.
pub fn sizes_left_out(seam: Seam, earlier: Seam) -> List<Size> {
  claim every from in 0..earlier.sizes.size {
    result.has(from)
      == (seam.is_revision_of(earlier)
        and has_own_amount(earlier, from)
        and every size in 0..seam.sizes.size {
          find_namesake(seam.sizes, size, earlier.sizes) != from
        })
  }

  if not seam.is_revision_of(earlier) { return [] }

  sources = List.filled_by(seam.sizes.size, size => find_namesake(seam.sizes, size, earlier.sizes))
  List
    .filled_by(earlier.sizes.size, from => Size(from))
    .filter(from => has_own_amount(earlier, from) and not sources.has(from))
}
