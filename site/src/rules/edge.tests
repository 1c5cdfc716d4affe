// An L of 30 mm and then 40 mm, with a notch at its corner.
fn corner() -> Edge {
  points = [Point { x: 0, y: 0 }, Point { x: 30_000, y: 0 }, Point { x: 30_000, y: 40_000 }]
  Edge.measure(points, [0, 1, 2])
}

test "an edge is measured from mark to mark" {
  expect corner().marks.map(mark => mark.position()) == [0, 30_000, 70_000]
  expect corner().span_length(1) == 40_000
}

test "two marks can't be in the same place" {
  points = [Point { x: 0, y: 0 }, Point { x: 5, y: 0 }, Point { x: 5, y: 0 }]
  expect Edge.measure(points, [0, 1, 2]) fails Unmeasurable.coincident(2)
}

test "marks slide along the line, and the ends can go past it" {
  slid = corner().slid([-2, 1.5, 3])
  expect slid.marks.map(mark => mark.position()) == [-2000, 31_500, 73_000]
  expect slid.points == corner().points
  expect slid.slid([2, -1.5, -3]) == corner()
}

test "a notch can't pass its neighbor, or come within a millimeter of it" {
  expect corner().slid([0, 39, 0]).span_length(1) == 1000
  expect corner().slid([0, 39.1, 0]) fails Obstacle.crowded(1)
  expect corner().slid([0, -35, 0]) fails Obstacle.crowded(0)
}

test "a span that was drafted very short can be widened, and then put back" {
  close = Edge.measure([Point { x: 0, y: 0 }, Point { x: 500, y: 0 }], [0, 1])
  expect close.slid([0, 5]).slid([0, -5]) == close
  expect close.slid([0, -0.1]) fails Obstacle.crowded(0)
}

test "a mark can't go more than a meter from where it was drafted" {
  expect corner().slid([0, 0, 1000]).slid([0, 0, 0.1]) fails Obstacle.too_far(2)
}

fn with_notch(edge: Edge, span: Size) -> Edge { edge.notched(span) else panic("there's room") }

fn positions(edge: Edge) -> List<Microns> { edge.marks.map(mark => mark.position()) }

test "a notch goes halfway along a span, and nothing else changes" {
  edge = with_notch(corner(), 1)
  expect positions(edge) == [0, 30_000, 50_000, 70_000] and edge.points == corner().points
  expect edge.marks.map(mark => mark.is_added()) == [false, false, true, false]
}

test "a notch is halfway between moved marks, even by an odd tenth, and again once they're put back" {
  edge = with_notch(corner().slid([-40.1, 0, 0]), 0)
  expect positions(edge) == [-40_100, -5050, 30_000, 70_000]
  expect edge.as_drafted() == with_notch(corner(), 0)
}

test "a notch is put back between the marks that it was added between, and not its new neighbors" {
  edge = with_notch(with_notch(corner(), 1).slid([0, 0, 6, 2]), 1)
  expect positions(edge) == [0, 30_000, 43_000, 56_000, 72_000]
  expect positions(edge.as_drafted()) == [0, 30_000, 40_000, 50_000, 70_000]
}

test "a span that was drafted a micrometer long takes no notch, however far it's widened" {
  close = Edge.measure([Point { x: 0, y: 0 }, Point { x: 1, y: 0 }], [0, 1])
  expect close.slid([0, 20]).notched(0) is none
}
