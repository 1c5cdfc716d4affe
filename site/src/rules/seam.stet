// Two pieces that are sewn together, in every size.
import ./allowance { Allowance, Side, Span, Tolerance }
import ./edge { Edge }

// `edges` has one edge for each of the seam's sizes.
pub data Piece { name: Text, edges: List<Edge>, is_locked: Bool = false }

// Other files can't write the pieces, so the only ways to change one are in this file.
pub type Seam {
  pub readonly sizes: List<Text>,
  pub readonly mark_names: List<Text>,
  pub readonly first: Piece,
  pub readonly second: Piece,
  pub readonly allowances: List<Allowance>,
  pub tolerance: Tolerance = 1.0,
}
  claim @sizes.size >= 1 and @mark_names.size >= 2 and @allowances.size == @mark_names.size - 1
  // Marks pair one to one: in every size, both pieces have exactly one for each name.
  claim @first.fits(@sizes.size, @mark_names.size) and @second.fits(@sizes.size, @mark_names.size)

pub fn Piece.fits(self, size_count: Int, mark_count: Int) -> Bool {
  @edges.size == size_count and @edges.all(edge => edge.marks.size == mark_count)
}

// Makes a seam whose spans are all flat.
pub fn Seam.new(sizes: [Text], mark_names: [Text], first: Piece, second: Piece) -> Seam {
  require sizes.size >= 1 and mark_names.size >= 2
  require first.fits(sizes.size, mark_names.size) and second.fits(sizes.size, mark_names.size)

  allowances = List.filled(mark_names.size - 1, Allowance {})
  Seam { sizes, mark_names, first, second, allowances }
}

pub fn Seam.piece(self, side: Side) -> read Piece {
  if side == :first { @first } else { @second }
}

pub fn Seam.span_count(self) -> Size { @allowances.size }

pub fn Seam.span_name(self, span: Size) -> Text { "{@mark_names[span]} → {@mark_names[span + 1]}" }

// Returns each span of one size, from the start of the seam to its end.
pub fn Seam.walk(self, size: Size) -> List<Span> {
  require size < @sizes.size
  claim result.size == @allowances.size
  claim every i, span in result {
    (first, second) = (@first.edges[size].marks, @second.edges[size].marks)
    span.first == first[i + 1].position() - first[i].position()
      and span.second == second[i + 1].position() - second[i].position()
      and span.allowance == @allowances[i]
  }

  List.filled_by(@span_count(), i => Span {
    first: @first.edges[size].span_length(i),
    second: @second.edges[size].span_length(i),
    allowance: @allowances[i],
  })
}

// How many of one size's spans are out of tolerance.
pub fn Seam.count_off(self, size: Size) -> Int {
  require size < @sizes.size

  @walk(size).count(span => span.is_off(@tolerance))
}

pub fn Seam.set_allowance(edit self, span: Size, allowance: Allowance) {
  require span < @allowances.size
  claim @first == old @first and @second == old @second

  @allowances[span] = allowance
}

pub fn Seam.set_locked(edit self, side: Side, is_locked: Bool) {
  claim @piece(side) == Piece { ..old @piece(side), is_locked }
  claim @piece(side.other()) == old @piece(side.other())

  match side {
    :first => @first.is_locked = is_locked
    :second => @second.is_locked = is_locked
  }
}
