// A stitching line as a shape to draw. Everything here is in millimeters and radians.
import ../rules/line { Point, distances }
import ../rules/units { Microns, microns_per_mm }

const half_turn = 3.141592653589793

// A direction is taken over this much line on each side, so that a piece rolls smoothly over the
// corners between its steps.
const smoothing = 4.0

pub fn in_mm(length: Microns) -> F64 { F64(length) / F64(microns_per_mm) }

pub data Spot { x: F64, y: F64 }

pub fn Spot.toward(self, angle: F64, distance: F64) -> Spot {
  Spot { x: @x + distance * angle.cos(), y: @y + distance * angle.sin() }
}

pub fn Spot.turned(self, angle: F64) -> Spot {
  Spot { x: @x * angle.cos() - @y * angle.sin(), y: @x * angle.sin() + @y * angle.cos() }
}

fn Spot.distance_to(self, other: Spot) -> F64 { (other.x - @x).hypot(other.y - @y) }

pub fn Spot.angle_to(self, other: Spot) -> F64 { (other.y - @y).atan2(other.x - @x) }

// `along` has each spot's distance from the first. No two spots in a row are the same.
pub type Curve { spots: List<Spot>, along: List<F64> }

pub fn Curve.new(points: [Point]) -> Curve {
  var curve = Curve { spots: [], along: [] }
  for i, distance in distances(points) {
    if curve.along.last() == in_mm(distance) { continue }
    curve.spots.push(Spot { x: in_mm(points[i].x), y: in_mm(points[i].y) })
    curve.along.push(in_mm(distance))
  }

  curve
}

pub fn Curve.length(self) -> F64 { @along[@along.size - 1] }

// Past either end, the line carries straight on.
pub fn Curve.at(self, distance: F64) -> Spot {
  if distance < 0.0 { return past_end(@spots.reversed(), -distance) }
  if distance > @length() { return past_end(@spots, distance - @length()) }

  next = @along.partition_point(it => it < distance).clamp(1, @along.size - 1)
  (from, to) = (@spots[next - 1], @spots[next])
  share = (distance - @along[next - 1]) / (@along[next] - @along[next - 1])
  Spot { x: from.x + (to.x - from.x) * share, y: from.y + (to.y - from.y) * share }
}

// A digitizer often records an end twice, a hair apart, and that last step could point anywhere. So
// the direction is taken from a point that's at least a millimeter back.
fn past_end(spots: [Spot], distance: F64) -> Spot {
  end = spots[spots.size - 1]
  back = spots.last_where(spot => spot.distance_to(end) >= 1.0) else spots[spots.size - 2]
  share = distance / back.distance_to(end)
  Spot { x: end.x + (end.x - back.x) * share, y: end.y + (end.y - back.y) * share }
}

pub fn Curve.heading(self, distance: F64) -> F64 {
  @at(distance - smoothing).angle_to(@at(distance + smoothing))
}

// The spot that's `depth` to the side of the line, in the direction of growing angles.
pub fn Curve.beside(self, distance: F64, depth: F64) -> Spot {
  @at(distance).toward(@heading(distance) + half_turn / 2.0, depth)
}

// The part of the line between two distances, with all of its own points.
pub fn Curve.part(self, from: F64, to: F64) -> List<Spot> {
  var part: List<Spot> = [@at(from)]
  for i, spot in @spots {
    // A point within a micrometer of an end would only repeat it.
    if from + 0.0005 < @along[i] < to - 0.0005 { part.push(spot) }
  }

  part.push(@at(to))
  part
}

// How far the line turns from end to end. It may be more than half a turn.
pub fn Curve.turning(self) -> F64 {
  samples = 32
  headings = List.filled_by(samples + 1, i => @heading(@length() * F64(i) / F64(samples)))
  List
    .filled_by(samples, i => {
      (headings[i + 1] - headings[i] + half_turn).floor_mod(2.0 * half_turn) - half_turn
    })
    .sum()
}

// Turns the line about the origin, and then mirrors it top to bottom if asked.
pub fn Curve.laid(self, angle: F64, is_mirrored: Bool) -> Curve {
  spots = @spots.map(spot => {
    turned = spot.turned(angle)
    Spot { x: turned.x, y: if is_mirrored { -turned.y } else { turned.y } }
  })

  Curve { spots, along: @along }
}
