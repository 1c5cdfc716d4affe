// The technician's choices, and the correction that follows from them.
import ./allowance { Side }
import ./seam { Correction, Seam }
import ./suggest { Hold, are_exact, moved, suggest }
import ./units { Mm }

// `graded_from` gives every size the moves of one, which keeps the grade between sizes as it is.
pub type Scope = each_size | graded_from(Size) | only(Size)

// Returns the size whose moves `size` takes, or none if it's left alone.
pub fn Scope.source_for(self, size: Size) -> Size? {
  match self {
    :each_size => size
    :graded_from(base) => base
    :only(chosen) => if chosen == size { size } else { none }
  }
}

// `by_hand` has the moves that were typed over the suggested ones, by size and mark.
pub data Plan {
  side: Side,
  hold: Hold = :mark(0),
  scope: Scope = :each_size,
  by_hand: Map<(Int, Int), Mm> = Map(),
}

pub fn Plan.fits(self, seam: Seam) -> Bool {
  if @hold is :mark(held) and held > seam.span_count() { return false }
  match @scope {
    :each_size => true
    :graded_from(size) | :only(size) => size < seam.sizes.size
  }
}

pub fn Plan.holds(self, mark: Size, seam: Seam) -> Bool {
  claim result == is_kept(@hold, mark, seam)

  match @hold {
    :both_ends => mark == 0 or mark == seam.span_count()
    :mark(held) => mark == held
  }
}

// Returns the plan with a move typed into one size's field. It goes to the size whose moves that
// one takes.
pub fn Plan.with_typed(self, size: Size, mark: Size, move: Mm) -> Plan {
  var typed = self
  if @scope.source_for(size) is some(source) { typed.by_hand[(source, mark)] = move }
  typed
}

fn Plan.moves_in(self, seam: Seam, size: Size) -> List<Mm> {
  require @fits(seam) and size < seam.sizes.size
  claim result.size == seam.mark_names.size

  source = @scope.source_for(size) else return List.filled(seam.mark_names.size, Mm.units(0))
  suggested = suggest(seam.walk(source), @side, seam.tolerance, seam.whole_tolerance, @hold)
  List.filled_by(suggested.size, mark => {
    if @holds(mark, seam) { return 0 }
    @by_hand.get((source, mark)) else suggested[mark]
  })
}

spec fn is_kept(hold: Hold, mark: Int, seam: Seam) -> Bool {
  hold == :mark(mark) or (hold == :both_ends and (mark == 0 or mark == seam.mark_names.size - 1))
}

// Whether a size has moves of its own, and isn't left alone or given another's.
spec fn has_own_moves(scope: Scope, size: Size) -> Bool {
  scope == :each_size or scope == :only(size) or scope == :graded_from(size)
}

pub fn Plan.correction(self, seam: Seam) -> Correction {
  require @fits(seam)
  claim result.fits(seam) and result.side == @side

  // "Only" one size moves nothing in the others, and "All by" one size gives them all its moves.
  claim if @scope is :only(chosen) {
    every size, row in result.moves {
      size == chosen or every move in row { move == 0 }
    }
  }

  claim if @scope is :graded_from(base) {
    every row in result.moves { row == result.moves[base] }
  }

  // A kept mark has no move, whatever was typed.
  claim every row in result.moves {
    every mark, move in row {
      if is_kept(@hold, mark, seam) { move == 0 }
    }
  }

  // Any other mark takes the move that was typed for it, or else the one that's suggested.
  claim every size, row in result.moves {
    if has_own_moves(@scope, size) {
      suggested = suggest(seam.walk(size), @side, seam.tolerance, seam.whole_tolerance, @hold)
      every mark, move in row {
        is_kept(@hold, mark, seam) or move == (@by_hand.get((size, mark)) else suggested[mark])
      }
    }
  }

  Correction { side: @side, moves: List.filled_by(seam.sizes.size, size => @moves_in(seam, size)) }
}

// Typing into an open field sets that mark's move, and no other mark's. It reaches the other sizes
// only if they all share one size's moves.
pub proof fn typing_sets_one_move(seam: Seam, plan: Plan, size: Size, mark: Size, move: Mm) {
  require plan.fits(seam) and size < seam.sizes.size and mark < seam.mark_names.size
  require not is_kept(plan.hold, mark, seam) and if plan.scope is :only(chosen) { chosen == size }

  spec before = plan.correction(seam).moves
  claim every other_size, row in plan.with_typed(size, mark, move).correction(seam).moves {
    every other_mark, after in row {
      is_reached = other_mark == mark and (other_size == size or plan.scope is :graded_from(_))
      after == if is_reached { move } else { before[other_size][other_mark] }
    }
  }
}

// What a plan says will stay does stay, on both pieces, once its correction has been made.
pub proof fn what_is_kept_stays(before: Seam, after: Seam, plan: Plan, size: Size, mark: Size) {
  require plan.fits(before) and size < before.sizes.size and mark < before.mark_names.size
  require after.is_corrected_from(before, plan.correction(before))
  claim if is_kept(plan.hold, mark, before) or (plan.scope is :only(chosen) and chosen != size) {
    after.first.edges[size].marks[mark] == before.first.edges[size].marks[mark]
      and after.second.edges[size].marks[mark] == before.second.edges[size].marks[mark]
  }
}

// If the page's own suggestion for a size is accepted, none of its spans is left out of tolerance.
// That needs an end that's free to move, and an amount for each span.
pub proof fn suggestion_settles(before: Seam, after: Seam, plan: Plan, size: Size, span: Size) {
  require plan.fits(before) and size < before.sizes.size and span < before.span_count()
  require has_own_moves(plan.scope, size) and plan.hold is :mark(_)
  require every mark in 0..before.mark_names.size { not plan.by_hand.has((size, mark)) }
  require after.is_corrected_from(before, plan.correction(before))
  claim if before.is_set(size) { not after.walk(size)[span].is_off(after.tolerance) }
}

// Nor is its whole seam, unless that's all down to rounding each span to a tenth of a millimeter.
pub proof fn suggestion_settles_the_whole(before: Seam, after: Seam, plan: Plan, size: Size) {
  require plan.fits(before) and size < before.sizes.size
  require has_own_moves(plan.scope, size) and plan.hold is :mark(_)
  require every mark in 0..before.mark_names.size { not plan.by_hand.has((size, mark)) }
  require after.is_corrected_from(before, plan.correction(before))

  spec moves = plan.correction(before).moves[size]
  claim if after.is_whole_off(size) { are_exact(before.walk(size), plan.side, moves) }

  prove moves
    == suggest(before.walk(size), plan.side, before.tolerance, before.whole_tolerance, plan.hold)
  prove moved(before.walk(size), plan.side, moves) == some(after.walk(size))
}
