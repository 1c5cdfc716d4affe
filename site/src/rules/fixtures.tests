// Straight seams for the rules' tests, whose lengths can be read off at a glance.
import ./allowance { Amount }
import ./edge { Edge }
import ./graded { GradedAllowance }
import ./line { Point }
import ./seam { Piece, Seam }
import ./units { Mm, to_microns }

pub fn straight_edge(span_lengths: [Mm]) -> Edge {
  var points: List<Point> = [Point { x: 0, y: 0 }], x = 0
  for length in span_lengths {
    x += to_microns(length)
    points.push(Point { x, y: 0 })
  }

  Edge.measure(points, List.filled_by(points.size, i => i))
}

// Each list has the lengths of the spans in each size.
pub fn straight_seam(first: [List<Mm>], second: [List<Mm>]) -> Seam {
  Seam(
    List.filled_by(first.size, i => "Size {i}"),
    List.filled_by(first[0].size + 1, i => "Mark {i}"),
    Piece { name: "Cup", edges: first.map(lengths => straight_edge(lengths)) },
    Piece { name: "Band", edges: second.map(lengths => straight_edge(lengths)) },
  )
}

pub fn two_sizes() -> Seam { straight_seam([[52, 60], [62, 5]], [[50, 60], [60, 5]]) }

pub fn gathered_by(amounts: List<Amount?>) -> GradedAllowance {
  GradedAllowance { handling: :gathered, amounts: :by_size(amounts), unit: :mm }
}
