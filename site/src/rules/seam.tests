import ./fixtures { straight_seam }

test "each size is walked with its own lengths and the seam's allowances" {
  var seam = straight_seam([[50, 66], [62, 77]], [[50, 60], [60, 70]])
  expect seam.walk(0).map(span => span.miss()) == [0, 6]
  expect seam.count_off(0) == 1 and seam.count_off(1) == 2

  seam.set_allowance(1, Allowance { handling: :gathered, side: :first, amount: 10 })
  expect seam.walk(1).map(span => span.miss()) == [2, 0]
  expect seam.count_off(0) == 0 and seam.count_off(1) == 1

  seam.tolerance = 2
  expect seam.count_off(1) == 0
}

test "errors that cancel out over the whole seam are still found" {
  expect straight_seam([[53, 47]], [[50, 50]]).count_off(0) == 2
}
