// A stitching line is a list of points, joined by straight steps.
import json { Json }
import ./units { Microns }

// Ten meters each way is far more than a marker is wide, and keeps a step's square within an Int.
pub const max_coordinate = 10_000_000

pub type Coordinate = Microns where -max_coordinate <= it <= max_coordinate

pub data Point { x: Coordinate, y: Coordinate }
Point is Json

// Steps are measured in hundredths of a micrometer, so that thousands of them can be added up
// before their rounding shows.
const fineness = 100

fn step_length(from: Point, to: Point) -> Int {
  spec squared = 10_000 * ((to.x - from.x) * (to.x - from.x) + (to.y - from.y) * (to.y - from.y))
  claim result >= 0 and result * result <= squared < (result + 1) * (result + 1)

  across = to.x - from.x
  up = to.y - from.y
  ((across * across + up * up) * fineness * fineness).isqrt()
}

// The sum of the steps from the first point to the one at `index`.
spec fn steps_up_to(points: [Point], index: Int) -> Int {
  if index <= 0 or index >= points.size { return 0 }
  steps_up_to(points, index - 1) + step_length(points[index - 1], points[index])
}

// How far it is to a point when the line is followed through every point before it.
pub spec fn distance_to(points: [Point], index: Int) -> Int { steps_up_to(points, index) / 100 }

// Returns how far along the line each point is.
pub fn distances(points: [Point]) -> List<Microns> {
  claim result.size == points.size
  claim every i in 0..points.size { result[i] == distance_to(points, i) }

  var found = List<Microns>(), walked = 0
  for i, point in points {
    invariant walked == steps_up_to(points, i - 1) and found.size == i

    if i > 0 { walked += step_length(points[i - 1], point) }
    found.push(walked / fineness)
  }

  found
}
