// An L of 30 mm and then 40 mm, with a notch at its corner.
fn corner() -> Edge {
  points = [Point { x: 0, y: 0 }, Point { x: 30_000, y: 0 }, Point { x: 30_000, y: 40_000 }]
  Edge.measure(points, [0, 1, 2])
}

test "an edge is measured from mark to mark" {
  expect corner().marks.map(mark => mark.position()) == [0, 30_000, 70_000]
  expect corner().span_length(1) == 40_000
}

test "two marks can't be in the same place" {
  points = [Point { x: 0, y: 0 }, Point { x: 5, y: 0 }, Point { x: 5, y: 0 }]
  expect Edge.measure(points, [0, 1, 2]) fails Unmeasurable.coincident(2)
}

test "marks slide along the line, and the ends can go past it" {
  slid = corner().slid([-2, 1.5, 3])
  expect slid.marks.map(mark => mark.position()) == [-2000, 31_500, 73_000]
  expect slid.points == corner().points
  expect slid.slid([2, -1.5, -3]) == corner()
}

test "a notch can't pass its neighbor, or come within a millimeter of it" {
  expect corner().slid([0, 39, 0]).span_length(1) == 1000
  expect corner().slid([0, 39.1, 0]) fails Obstacle.crowded(1)
  expect corner().slid([0, -35, 0]) fails Obstacle.crowded(0)
}

test "a span that was drafted very short can be widened, and then put back" {
  close = Edge.measure([Point { x: 0, y: 0 }, Point { x: 500, y: 0 }], [0, 1])
  expect close.slid([0, 5]).slid([0, -5]) == close
  expect close.slid([0, -0.1]) fails Obstacle.crowded(0)
}

test "a mark can't go more than a meter from where it was drafted" {
  expect corner().slid([0, 0, 1000]).slid([0, 0, 0.1]) fails Obstacle.too_far(2)
}
