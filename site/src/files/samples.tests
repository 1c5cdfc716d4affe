fn counts_off(sample: Sample) -> List<Int> {
  seam = sample.seam()
  List.filled_by(seam.sizes.size, size => seam.count_off(size))
}

test "each sample has the mistakes that it was drawn with, and no others" {
  expect counts_off(:cup_seam) == [0, 2, 3, 1, 1, 1]
  expect counts_off(:wire_line) == [1, 1, 1, 1]
  expect counts_off(:leg_elastic) == [0, 0, 0, 1, 2]
}
