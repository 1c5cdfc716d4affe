// The technician's choices, and the correction that follows from them.
import ./allowance { Side }
import ./seam { Correction, Seam }
import ./suggest { Hold, suggest }
import ./units { Mm }

// `graded_from` gives every size the moves of one, which keeps the grade between sizes as it is.
pub type Scope = each_size | graded_from(Size) | only(Size)

// Returns the size whose moves `size` takes, or none if it's left alone.
pub fn Scope.source_for(self, size: Size) -> Size? {
  match self {
    :each_size => size
    :graded_from(base) => base
    :only(chosen) => if chosen == size { size } else { none }
  }
}

// `by_hand` has the moves that were typed over the suggested ones, by size and mark.
pub data Plan {
  side: Side,
  hold: Hold = :mark(0),
  scope: Scope = :each_size,
  by_hand: Map<(Int, Int), Mm> = Map(),
}

pub fn Plan.fits(self, seam: Seam) -> Bool {
  if @hold is :mark(held) and held > seam.span_count() { return false }
  match @scope {
    :each_size => true
    :graded_from(size) | :only(size) => size < seam.sizes.size
  }
}

pub fn Plan.holds(self, mark: Size, seam: Seam) -> Bool {
  match @hold {
    :both_ends => mark == 0 or mark == seam.span_count()
    :mark(held) => mark == held
  }
}

fn Plan.moves_in(self, seam: Seam, size: Size) -> List<Mm> {
  require @fits(seam) and size < seam.sizes.size
  claim result.size == seam.mark_names.size

  source = @scope.source_for(size) else return List.filled(seam.mark_names.size, Mm.units(0))
  suggested = suggest(seam.walk(source), @side, seam.tolerance, @hold)
  List.filled_by(suggested.size, mark => @by_hand.get((source, mark)) else suggested[mark])
}

pub fn Plan.correction(self, seam: Seam) -> Correction {
  require @fits(seam)
  claim result.fits(seam) and result.side == @side

  Correction { side: @side, moves: List.filled_by(seam.sizes.size, size => @moves_in(seam, size)) }
}

// If the page's own suggestion for each size is accepted, no span is left out of tolerance. That
// needs an end that's free to move.
pub proof fn suggestion_settles(before: Seam, after: Seam, plan: Plan, size: Size, span: Size) {
  require plan.fits(before) and size < before.sizes.size and span < before.span_count()
  require plan.scope == :each_size and plan.hold is :mark(_) and plan.by_hand.is_empty()
  require after.is_corrected_from(before, plan.correction(before))
  claim not after.walk(size)[span].is_off(after.tolerance)
}
