import ./rules/fixtures { gathered_by, straight_seam }

// The last size's second span is off.
fn seam_gathered_by(amounts: List<Amount?>) -> Seam {
  var seam = straight_seam([[54, 50], [54, 50], [54, 53]], List.filled(3, [50, 50]))
  seam.set_allowance(0, gathered_by(amounts))
  seam
}

test "the headline tells of blanks, and doesn't count them as errors" {
  expect summary(seam_gathered_by([none, 4, 4]))
    == "1 span and 1 whole seam are off, in 1 of 3 sizes, and Size 0 is not set"
  expect summary(seam_gathered_by([4, none, none]))
    == "1 span is off, in 1 of 3 sizes, and 2 sizes are not set"

  var lenient = seam_gathered_by([4, 4, none])
  lenient.tolerance = 3
  expect summary(lenient) == "Size 2 is not set"
}

test "a size with a blank is not set, whether or not another span is off" {
  seam = seam_gathered_by([4, none, none])
  expect [0, 1, 2].map(size => standing(seam.standing(size)))
    == ["meets", "not set", "not set, and 1 span off"]
}
