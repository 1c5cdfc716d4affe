// One piece's edge in one size. Its stitching line never changes shape. A correction only slides
// its marks along that line, and an end that slides past the last point carries straight on.
import json { Json }
import ./allowance { Length }
import ./line { Point, distance_to, distances }
import ./units { Microns, Mm, to_microns }

pub const max_line_length = 100_000_000
pub const max_move: Mm = 1000

// A correction may not squeeze a span below this, since its two notches couldn't be cut apart.
pub const min_span = 1000

pub type Distance = Microns where 0 <= it <= max_line_length
pub type Move = Mm where -max_move <= it <= max_move

// A place on the line, or on where it's carried on past an end.
pub type Position = Microns
  where -to_microns(max_move) <= it <= max_line_length + to_microns(max_move)

// `drafted` is how far along the line the mark was when it was loaded, and `moved` is how far
// corrections have slid it since, toward the end. A notch that was added on the page has slid from
// `added_at` instead, and its `drafted` is where it would have been added had nothing been moved.
pub data Mark { drafted: Distance, moved: Move = 0, added_at: Position? = none }
Mark is Json

pub fn Mark.position(self) -> Microns { (@added_at else @drafted) + to_microns(@moved) }

pub fn Mark.is_added(self) -> Bool { @added_at is not none }

// The marks are the start, then each notch, and then the end.
pub type Edge { pub readonly points: List<Point>, pub readonly marks: List<Mark> }
  claim @points.size >= 2 and @marks.size >= 2
  // The marks are always in order, and no two are in the same place.
  claim every i in 1..@marks.size { @marks[i - 1].position() < @marks[i].position() }
  claim every i in 1..@marks.size { @marks[i - 1].drafted < @marks[i].drafted }

pub Edge is Json

// `mark` is the later of two marks that are in the same place.
pub type Unmeasurable = too_long | coincident(mark: Int)

// Measures an edge whose marks are at the given points.
pub fn Edge.measure(points: [Point], marked: [Size]) -> Edge {
  require points.size >= 2 and marked.size >= 2 and every index in marked { index < points.size }
  claim if succeeds { result.points == points and result.marks.size == marked.size }
  claim if succeeds {
    every i, index in marked { result.marks[i].position() == distance_to(points, index) }
  }

  claim if succeeds {
    every mark in result.marks { mark.moved == 0 and mark.added_at is none }
  }

  along = distances(points)
  var marks = List<Mark>()
  for i, index in marked {
    drafted = Distance.of(along[index]) else fail Unmeasurable.too_long
    if i > 0 and drafted <= marks[i - 1].drafted { fail Unmeasurable.coincident(i) }
    marks.push(Mark { drafted })
  }

  Edge { points, marks }
}

// The length of the stitching line from the mark `span` to the next.
pub fn Edge.span_length(self, span: Size) -> Length {
  require span + 1 < @marks.size

  @marks[span + 1].position() - @marks[span].position()
}

pub type Obstacle = too_far(mark: Int) | crowded(span: Int)

// Whether each mark can slide by its move. A span that was drafted under a millimeter may stay
// so, which lets any correction be taken back.
pub spec fn Edge.has_room_for(self, moves: [Mm]) -> Bool {
  (every i, mark in @marks { -10_000 <= mark.moved.units + moves[i].units <= 10_000 })
    and every i in 1..@marks.size {
      length = @marks[i].position() - @marks[i - 1].position()
      drafted = @marks[i].drafted - @marks[i - 1].drafted
      length + (moves[i].units - moves[i - 1].units) * 100 >= min(drafted, 1000)
    }
}

// Whether this is the same line as `before`, with each mark slid by exactly its move.
pub spec fn Edge.is_slid_from(self, before: Edge, moves: [Mm]) -> Bool {
  @points == before.points and @marks.size == before.marks.size and every i, mark in @marks {
    mark.drafted == before.marks[i].drafted
      and mark.added_at == before.marks[i].added_at
      and mark.moved.units == before.marks[i].moved.units + moves[i].units
  }
}

fn are_crowded(earlier: Mark, later: Mark) -> Bool {
  later.position() - earlier.position() < min(later.drafted - earlier.drafted, min_span)
}

// Returns this edge with each mark slid by its move.
pub fn Edge.slid(self, moves: [Mm]) -> Edge {
  require moves.size == @marks.size
  claim succeeds == @has_room_for(moves)
  claim if succeeds { result.is_slid_from(self, moves) }

  var marks = List<Mark>()
  for i, mark in @marks {
    if not (-max_move - mark.moved <= moves[i] <= max_move - mark.moved) {
      fail Obstacle.too_far(i)
    }

    marks.push(Mark { ..mark, moved: mark.moved + moves[i] })
    if i > 0 and are_crowded(marks[i - 1], marks[i]) { fail Obstacle.crowded(i - 1) }
  }

  Edge { points: @points, marks }
}

// Returns this edge with every mark where it was drafted. An added notch still counts as added.
pub fn Edge.as_drafted(self) -> Edge {
  marks = @marks.map(mark => Mark {
    drafted: mark.drafted,
    added_at: if mark.is_added() { mark.drafted } else { none },
  })

  Edge { points: @points, marks }
}

// Whether this is the same line as `before`, with the same marks and one more. That's halfway along
// the span to the micrometer, both as it is and as it was drafted.
pub spec fn Edge.is_notched_from(self, before: Edge, span: Size) -> Bool {
  (from, notch, to) = (before.marks[span], @marks[span + 1], before.marks[span + 1])
  @points == before.points
    and @marks.size == before.marks.size + 1
    and (every i, mark in before.marks {
      @marks[if i <= span { i } else { i + 1 }] == mark
    })
    and notch.added_at is not none
    and 0 <= from.position() + to.position() - 2 * notch.position() <= 1
    and 0 <= from.drafted + to.drafted - 2 * notch.drafted <= 1
}

// Returns this edge with a notch halfway along a span. It's none if the span was drafted too short
// to hold one, since the edge then couldn't be put back.
pub fn Edge.notched(self, span: Size) -> Edge? {
  require span + 1 < @marks.size and @span_length(span) >= 2
  claim (result is none) == (@marks[span + 1].drafted - @marks[span].drafted == 1)
  claim if result is some(edge) { edge.is_notched_from(self, span) }

  (from, to) = (@marks[span], @marks[span + 1])
  if to.drafted - from.drafted < 2 { return none }

  var marks = copy @marks
  marks.insert(span + 1, Mark {
    drafted: (from.drafted + to.drafted) / 2,
    added_at: from.position() + @span_length(span) / 2,
  })

  Edge { points: @points, marks }
}
