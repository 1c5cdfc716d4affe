test "a line is measured round its corners, and not straight across" {
  points = [Point { x: 0, y: 0 }, Point { x: 3000, y: 4000 }, Point { x: 6000, y: 0 }]
  expect distances(points) == [0, 5000, 10_000]
}

test "a half circle of 5,000 points is within a twentieth of a millimeter of its true length" {
  points = List.filled_by(5000, i => {
    angle = (180.0 * F64(i) / 4999.0).to_radians()
    Point {
      x: (100_000.0 * angle.cos()).round().to_int_clamped(-100_000, 100_000),
      y: (100_000.0 * angle.sin()).round().to_int_clamped(-100_000, 100_000),
    }
  })

  expect (distances(points)[4999] - 314_159).abs() < 50
}

test "the longest possible step can be measured" {
  corners = [Point { x: -10_000_000, y: -10_000_000 }, Point { x: 10_000_000, y: 10_000_000 }]
  expect distances(corners) == [0, 28_284_271]
}

test "a line is as long from either end" (points: List<Point>) {
  expect distances(points).last() == distances(points.reversed()).last()
}
