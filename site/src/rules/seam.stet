// Two pieces that are sewn together, in every size.
import json { Json }
import ./allowance {
  Side, Span, Tolerance, WholeTolerance, are_halves_of, are_set, halves_are_fair, is_shared_by,
  is_whole_off, whole_figure,
}
import ./edge { Edge, Obstacle }
import ./graded { GradedAllowance }
import ./labels { Label, labels_after_notch }
import ./names { has_one_like }
import ./naming { unused_mid_name }
import ./units { Mm, to_microns }

const usual_tolerance: Tolerance = 1.0
const usual_whole_tolerance: WholeTolerance = 2.0
pub const min_span_to_halve: Mm = 10

// `edges` has one edge for each of the seam's sizes.
pub data Piece { name: Text, edges: List<Edge>, is_locked: Bool = false }
Piece is Json

// Other files can't write the pieces, so the only ways to change one are in this file.
// `second_mark_names` has the second piece's own name for each mark, if it was paired against them.
// `labels` has those of the technician's labels that are known, which may be none.
pub type Seam {
  pub readonly sizes: List<Text>,
  pub readonly mark_names: List<Text>,
  pub readonly second_mark_names: List<Text>? = none,
  pub readonly labels: List<Label> = [],
  pub readonly first: Piece,
  pub readonly second: Piece,
  pub readonly allowances: List<GradedAllowance>,
  pub tolerance: Tolerance = usual_tolerance,
  pub whole_tolerance: WholeTolerance = usual_whole_tolerance,
}
  claim @sizes.size >= 1 and @mark_names.size >= 2 and @allowances.size == @mark_names.size - 1
  // Marks pair one to one: in every size, both pieces have exactly one for each name.
  claim @first.fits(@sizes.size, @mark_names.size) and @second.fits(@sizes.size, @mark_names.size)
  claim if @second_mark_names is some(names) { names.size == @mark_names.size }
  claim every allowance in @allowances { allowance.fits(@sizes.size) }
  // Only a correction, or putting a piece back, moves a mark. `add_notch` claims that for itself.
  claim every method except [correct, put_back, slide, add_notch] {
    @first.edges == old @first.edges and @second.edges == old @second.edges
  }
  // Whatever is done to a seam, what was drafted is kept, a locked piece isn't altered, and only
  // `set_locked` unlocks one.
  claim every method except [add_notch] {
    @first.is_drafted_as(old @first) and @second.is_drafted_as(old @second)
  }
  claim every method {
    respects_lock(old @first, @first) and respects_lock(old @second, @second)
  }
  claim every method except [set_locked] {
    (if old @first.is_locked { @first.is_locked })
      and if old @second.is_locked { @second.is_locked }
  }

pub Seam is Json { is_saved = true }

pub fn Piece.fits(self, size_count: Int, mark_count: Int) -> Bool {
  @edges.size == size_count and @edges.all(edge => edge.marks.size == mark_count)
}

// Whether two pieces are the same pattern, apart from their corrections and their locks.
pub spec fn Piece.is_drafted_as(self, other: Piece) -> Bool {
  @name == other.name and @edges.size == other.edges.size and every size, edge in @edges {
    twin = other.edges[size]
    edge.points == twin.points
      and edge.marks.size == twin.marks.size
      and every i, mark in edge.marks { mark.drafted == twin.marks[i].drafted }
  }
}

// Whether a piece that's locked before a change, or after it, has been left as it was. This reads
// the same backward, so it's as true of undoing the change as of making it.
pub spec fn respects_lock(before: Piece, after: Piece) -> Bool {
  if before.is_locked or after.is_locked { after.edges == before.edges }
}

// Makes a seam whose spans are all flat.
pub fn Seam.new(
  sizes: [Text],
  mark_names: [Text],
  first: Piece,
  second: Piece,
  second_mark_names: List<Text>? = none,
  labels: List<Label> = [],
) -> Seam {
  require sizes.size >= 1 and mark_names.size >= 2
  require first.fits(sizes.size, mark_names.size) and second.fits(sizes.size, mark_names.size)
  require if second_mark_names is some(names) { names.size == mark_names.size }

  allowances = List.filled(mark_names.size - 1, GradedAllowance {})
  Seam { sizes, mark_names, second_mark_names, labels, first, second, allowances }
}

pub fn Seam.piece(self, side: Side) -> read Piece {
  if side == :first { @first } else { @second }
}

// What one piece's own table calls each mark.
pub fn Seam.names_on(self, side: Side) -> [Text] {
  if side == :second and @second_mark_names is some(names) { names } else { @mark_names }
}

// A size is known by its place among `sizes`.
pub fn Seam.size_indexes(self) -> List<Size> { List.filled_by(@sizes.size, size => Size(size)) }

pub fn Seam.span_count(self) -> Size { @allowances.size }

pub fn Seam.span_name(self, span: Size) -> Text { "{@mark_names[span]} → {@mark_names[span + 1]}" }

// Returns each span of one size, from the start of the seam to its end.
pub fn Seam.walk(self, size: Size) -> List<Span> {
  require size < @sizes.size
  claim never panics
  claim result.size == @allowances.size
  claim every i, span in result {
    (first, second) = (@first.edges[size].marks, @second.edges[size].marks)
    span.first == first[i + 1].position() - first[i].position()
      and span.second == second[i + 1].position() - second[i].position()
      and span.allowance == @allowances[i].in_size(size)
  }

  List.filled_by(@span_count(), i => Span {
    first: @first.edges[size].span_length(i),
    second: @second.edges[size].span_length(i),
    allowance: @allowances[i].in_size(size),
  })
}

// How many of one size's spans are out of tolerance.
pub fn Seam.count_off(self, size: Size) -> Int {
  require size < @sizes.size
  claim (result == 0) == every span in @walk(size) { not span.is_off(@tolerance) }

  @walk(size).count(span => span.is_off(@tolerance))
}

pub fn Seam.is_whole_off(self, size: Size) -> Bool {
  require size < @sizes.size

  is_whole_off(@walk(size), @whole_tolerance)
}

// Whether each of one size's spans is flat or has an amount.
pub fn Seam.is_set(self, size: Size) -> Bool {
  require size < @sizes.size

  are_set(@walk(size))
}

pub fn Seam.sizes_not_set(self) -> List<Size> { @size_indexes().filter(size => not @is_set(size)) }

// Whether a span or the whole seam is out of tolerance. A size that isn't set may neither be off
// nor meet.
pub fn Seam.is_off(self, size: Size) -> Bool {
  require size < @sizes.size

  @count_off(size) > 0 or @is_whole_off(size)
}

// Whatever the page or an export says of a size as a whole, it goes by this.
pub fn Seam.meets(self, size: Size) -> Bool {
  require size < @sizes.size
  claim result
    == (not is_whole_off(@walk(size), @whole_tolerance)
      and every span in @walk(size) { span.allowance is not none and not span.is_off(@tolerance) })

  @is_set(size) and not @is_off(size)
}

// How a size has come out. One that's not set has no whole seam to judge, but its other spans can
// still be off.
pub type Standing = meets | off(spans: Int, is_whole_off: Bool) | not_set(spans_off: Int)

pub fn Seam.standing(self, size: Size) -> Standing {
  require size < @sizes.size
  claim (result == :meets) == @meets(size)

  spans = @count_off(size)
  match whole_figure(@walk(size), @whole_tolerance) {
    :not_set => :not_set(spans)
    :off(_) => :off(spans, true)
    :meets(_) => if spans == 0 { :meets } else { :off(spans, false) }
  }
}

// Returns the size and the span of the first error, going size by size.
pub fn Seam.first_off(self) -> (Size, Size)? {
  for size in 0..@sizes.size {
    if @walk(size).find_where(span => span.is_off(@tolerance)) is some(span) { return (size, span) }
  }

  none
}

pub fn Piece.has_moved_marks(self) -> Bool {
  claim result == any edge in @edges {
    any mark in edge.marks { mark.position() != mark.drafted }
  }

  @edges.any(edge => edge.marks.any(mark => mark.position() != mark.drafted))
}

// These are what the page lists and exports as corrections. Every edge gets an added notch, so one
// is enough to look at.
pub fn Seam.has_moved_or_added_marks(self) -> Bool {
  @first.has_moved_marks()
    or @second.has_moved_marks()
    or @first.edges[0].marks.any(mark => mark.is_added())
}

// Whether any span has an allowance, or a tolerance isn't the one that a new seam gets.
pub fn Seam.has_settings(self) -> Bool {
  @allowances.any(allowance => allowance.handling != :flat)
    or @tolerance != usual_tolerance
    or @whole_tolerance != usual_whole_tolerance
}

// What a revision keeps of the seam that it replaces, apart from the locks.
pub data Settings {
  allowances: List<GradedAllowance>,
  tolerance: Tolerance,
  whole_tolerance: WholeTolerance,
  labels: List<Label>,
}

// Takes over what revision.stet has found to be this seam's. It can lock a piece, and does nothing
// else to one.
pub fn Seam.inherit(edit self, locks: [Side], settings: Settings?) {
  require if settings is some(kept) {
    kept.allowances.size == @allowances.size and kept.allowances.all(it => it.fits(@sizes.size))
  }

  if locks.has(:first) { @first.is_locked = true }
  if locks.has(:second) { @second.is_locked = true }
  if settings is some(kept) {
    @allowances = kept.allowances
    @tolerance = kept.tolerance
    @whole_tolerance = kept.whole_tolerance
    @labels = kept.labels
  }
}

pub fn Seam.set_allowance(edit self, span: Size, allowance: GradedAllowance) {
  require span < @allowances.size and allowance.fits(@sizes.size)
  claim @first == old @first and @second == old @second
  claim every i, now in @allowances {
    now == if i == span { allowance } else { old @allowances[i] }
  }

  @allowances[span] = allowance
}

pub fn Seam.set_locked(edit self, side: Side, is_locked: Bool) {
  claim @piece(side) == Piece { ..old @piece(side), is_locked }
  claim @piece(side.other()) == old @piece(side.other())

  match side {
    :first => @first.is_locked = is_locked
    :second => @second.is_locked = is_locked
  }
}

// `moves` says, for each size, how far each mark of the piece on `side` slides toward the end.
pub data Correction { side: Side, moves: List<List<Mm>> }

pub type Refusal =
  | locked
  | not_set(size: Size, span: Size)
  | blocked(size: Size, obstacle: Obstacle)

pub fn Correction.fits(self, seam: Seam) -> Bool {
  @moves.size == seam.sizes.size and @moves.all(row => row.size == seam.mark_names.size)
}

pub fn Correction.is_empty(self) -> Bool { @moves.all(row => row.all(move => move == 0)) }

// Whether this is `before` with the correction made exactly, and with nothing else changed.
pub spec fn Seam.is_corrected_from(self, before: Seam, correction: Correction) -> Bool {
  (now, was) = (@piece(correction.side), before.piece(correction.side))
  @sizes == before.sizes
    and @mark_names == before.mark_names
    and @second_mark_names == before.second_mark_names
    and @labels == before.labels
    and @allowances == before.allowances
    and @tolerance == before.tolerance
    and @whole_tolerance == before.whole_tolerance
    and @piece(correction.side.other()) == before.piece(correction.side.other())
    and now.name == was.name
    and now.is_locked == was.is_locked
    and every size, edge in now.edges { edge.is_slid_from(was.edges[size], correction.moves[size]) }
}

pub spec fn Seam.accepts(self, correction: Correction) -> Bool {
  @has_room_for(correction) and every size, row in correction.moves {
    @is_set(size) or every move in row { move == 0 }
  }
}

spec fn Seam.has_room_for(self, correction: Correction) -> Bool {
  yielding = @piece(correction.side)
  not yielding.is_locked
    and every size, edge in yielding.edges { edge.has_room_for(correction.moves[size]) }
}

// Makes the correction in every size, or else in none.
pub fn Seam.correct(edit self, correction: Correction) {
  require correction.fits(self)
  claim succeeds == (old self).accepts(correction)
  claim if fails { identical(self, old self) } else { @is_corrected_from(old self, correction) }

  // Whatever is asked for, a locked piece stays as it is.
  claim if old @first.is_locked { @first == old @first }
  claim if old @second.is_locked { @second == old @second }

  for size, row in correction.moves {
    if row.all(move => move == 0) { continue }
    if @walk(size).find_where(span => span.allowance is none) is some(span) {
      fail Refusal.not_set(size, span)
    }
  }

  @slide(correction)
}

fn Seam.slide(edit self, correction: Correction) {
  require correction.fits(self)
  claim succeeds == (old self).has_room_for(correction)
  claim if fails { identical(self, old self) } else { @is_corrected_from(old self, correction) }

  if @piece(correction.side).is_locked { fail Refusal.locked }

  var edges = List<Edge>()
  for size, edge in @piece(correction.side).edges {
    edges.push(edge.slid(correction.moves[size]) catch obstacle {
      fail Refusal.blocked(size, obstacle)
    })
  }

  match correction.side {
    :first => @first.edges = edges
    :second => @second.edges = edges
  }
}

// A size with a blank in a span that's gathered or pulled is neither passed nor corrected.
pub proof fn blanks_are_never_guessed(
  before: Seam,
  correction: Correction,
  span: Size,
  size: Size,
) {
  require correction.fits(before) and span < before.span_count() and size < before.sizes.size
  require before.allowances[span].handling != :flat
  require before.allowances[span].amounts is :by_size(amounts) and amounts[size] is none

  claim not before.meets(size) and not before.is_whole_off(size)
  claim if before.accepts(correction) {
    every move in correction.moves[size] { move == 0 }
  }
}

// Takes back every correction that has been made to one piece. That rests on no amount, so a blank
// doesn't stop it.
pub fn Seam.put_back(edit self, side: Side) {
  spec was = old @piece(side)
  claim succeeds == not was.is_locked
  claim if fails { identical(self, old self) }
  claim @piece(side.other()) == old @piece(side.other())
  claim @allowances == old @allowances and @tolerance == old @tolerance
  claim @whole_tolerance == old @whole_tolerance
  claim if succeeds {
    every size, edge in @piece(side).edges {
      edge.points == was.edges[size].points
        and every i, mark in edge.marks { mark.position() == was.edges[size].marks[i].drafted }
    }
  }

  claim if succeeds { not @piece(side).has_moved_marks() }

  // An added notch is kept, and is still known to be new.
  claim @mark_names == old @mark_names
  claim every size, edge in @piece(side).edges {
    every i, mark in edge.marks { mark.is_added() == was.edges[size].marks[i].is_added() }
  }

  if @piece(side).is_locked { fail Refusal.locked }

  edges = @piece(side).edges.map(edge => edge.as_drafted())
  match side {
    :first => @first.edges = edges
    :second => @second.edges = edges
  }
}

pub type NotchRefusal =
  | locked(Side)
  | too_short(size: Size, side: Side)
  | drafted_too_short(size: Size, side: Side)

spec fn Piece.takes_notch(self, span: Size) -> Bool {
  not @is_locked and every edge in @edges { has_room_for_notch(edge, span) }
}

spec fn has_room_for_notch(edge: Edge, span: Size) -> Bool {
  (from, to) = (edge.marks[span], edge.marks[span + 1])
  to.position() - from.position() >= 10_000 and to.drafted - from.drafted >= 2
}

spec fn Piece.is_notched_from(self, before: Piece, span: Size) -> Bool {
  @name == before.name
    and @is_locked == before.is_locked
    and every size, edge in @edges { edge.is_notched_from(before.edges[size], span) }
}

// Whether `names` is `before` with a name put in the span, which is like none that it had.
spec fn has_new_name(names: [Text], before: [Text], span: Size, name: Str) -> Bool {
  names[span + 1] == name and not has_one_like(before, name) and every i, earlier in before {
    names[if i <= span { i } else { i + 1 }] == earlier
  }
}

// Whether this is `before` with a notch halfway along the span, and with nothing else changed.
pub spec fn Seam.is_notched_from(self, before: Seam, span: Size) -> Bool {
  @sizes == before.sizes
    and @tolerance == before.tolerance
    and @whole_tolerance == before.whole_tolerance
    and @mark_names.size == before.mark_names.size + 1
    and @first.is_notched_from(before.first, span)
    and @second.is_notched_from(before.second, span)
    and (every side: Side {
      has_new_name(@names_on(side), before.names_on(side), span, @mark_names[span + 1])
    })
    and (every i, allowance in before.allowances {
      i == span or @allowances[if i < span { i } else { i + 1 }] == allowance
    })
    and every size in 0..@sizes.size {
      is_shared_by(
        before.allowances[span].in_size(size),
        @allowances[span].in_size(size),
        @allowances[span + 1].in_size(size),
      )
    }
}

// Adds a notch halfway along a span, to both pieces in every size, or else to none.
pub fn Seam.add_notch(edit self, span: Size) {
  require span < @allowances.size
  claim succeeds == ((old @first).takes_notch(span) and (old @second).takes_notch(span))
  claim if fails { identical(self, old self) } else { @is_notched_from(old self, span) }

  if @first.is_locked { fail NotchRefusal.locked(:first) }
  if @second.is_locked { fail NotchRefusal.locked(:second) }

  var first_edges = List<Edge>(), second_edges = List<Edge>()
  for size in 0..@sizes.size {
    first_edges.push(@notched_edge(:first, size, span))
    second_edges.push(@notched_edge(:second, size, span))
  }

  name = unused_mid_name(@names_on(:first) + @names_on(:second))
  (first_half, second_half) = @allowances[span].halves()
  @first.edges = first_edges
  @second.edges = second_edges
  @mark_names.insert(span + 1, name)
  if edit @second_mark_names is some(names) { names.insert(span + 1, name) }
  @labels = labels_after_notch(@labels, span)
  @allowances[span] = first_half
  @allowances.insert(span + 1, second_half)
}

fn Seam.notched_edge(self, side: Side, size: Size, span: Size) -> Edge {
  require size < @sizes.size and span < @allowances.size
  claim succeeds == has_room_for_notch(@piece(side).edges[size], span)
  claim if succeeds { result.is_notched_from(@piece(side).edges[size], span) }

  edge = @piece(side).edges[size]
  if edge.span_length(span) < to_microns(min_span_to_halve) {
    fail NotchRefusal.too_short(size, side)
  }

  edge.notched(span) else fail NotchRefusal.drafted_too_short(size, side)
}

// A new notch leaves every other span just as it was, and makes no error in a span that met.
pub proof fn a_notch_spoils_no_span(before: Seam, after: Seam, span: Size, size: Size) {
  require span < before.span_count() and size < before.sizes.size
  require after.is_notched_from(before, span)

  spec was = before.walk(size)
  spec now = after.walk(size)
  claim every i, other in was {
    i == span or now[if i < span { i } else { i + 1 }] == other
  }

  claim are_halves_of(was[span], now[span], now[span + 1])
  claim if not was[span].is_off(before.tolerance) {
    not now[span].is_off(after.tolerance) and not now[span + 1].is_off(after.tolerance)
  }

  halves_are_fair(was[span], now[span], now[span + 1], before.tolerance)
}
