// An L of 30 mm and then 40 mm, whose corner is given twice.
fn corner() -> Curve {
  turn = Point { x: 30_000, y: 0 }
  Curve([Point { x: 0, y: 0 }, turn, turn, Point { x: 30_000, y: 40_000 }])
}

test "a distance is followed round corners, and straight on past the ends" {
  expect corner().at(15.0) == Spot { x: 15.0, y: 0.0 }
  expect corner().at(40.0) == Spot { x: 30.0, y: 10.0 }
  expect corner().at(-3.0) == Spot { x: -3.0, y: 0.0 }
  expect corner().at(80.0) == Spot { x: 30.0, y: 50.0 }
}

test "an end that was recorded twice doesn't send an extension off sideways" {
  curve = Curve([Point { x: 0, y: 0 }, Point { x: 50_000, y: 0 }, Point { x: 50_000, y: 10 }])
  extended = curve.at(curve.length() + 3.0)
  expect extended.x.is_near(53.0, 0.001) and extended.y.abs() < 0.02
}

test "a part keeps the line's own points, once each" {
  expect corner().part(15.0, 40.0).map(spot => (spot.x, spot.y))
    == [(15.0, 0.0), (30.0, 0.0), (30.0, 10.0)]
  expect corner().part(30.0, 70.0).size == 2
}

test "mirroring a line reverses its turning" {
  expect corner().turning().to_degrees().is_near(90.0, 0.001)
  expect corner().laid(3.0, true).turning().to_degrees().is_near(-90.0, 0.001)
}
