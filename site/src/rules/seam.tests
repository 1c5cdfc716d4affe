import ./fixtures { gathered_by, straight_edge, straight_seam, two_sizes }

test "each size is walked with its own lengths and the seam's allowances" {
  var seam = straight_seam([[50, 66], [62, 77]], [[50, 60], [60, 70]])
  expect seam.walk(0).map(span => span.miss()) == [0, 6]
  expect seam.count_off(0) == 1 and seam.count_off(1) == 2

  seam.set_allowance(1, GradedAllowance { handling: :gathered, side: :first, amounts: :shared(10) })
  expect seam.walk(1).map(span => span.miss()) == [2, 0]
  expect seam.count_off(0) == 0 and seam.count_off(1) == 1

  seam.tolerance = 2
  expect seam.count_off(1) == 0
}

test "errors that cancel out over the whole seam are still found" {
  expect straight_seam([[53, 47]], [[50, 50]]).count_off(0) == 2
}

test "a correction slides one piece's marks, and they can be put back" {
  var seam = two_sizes()
  seam.correct(Correction { side: :first, moves: [[0, -2, -2], [2, 0, 0]] })
  expect seam.walk(0).map(span => span.first) == [50_000, 60_000]
  expect seam.walk(1).map(span => span.first) == [60_000, 5000]
  expect seam.second == two_sizes().second

  seam.put_back(:first)
  expect seam == two_sizes()
}

test "a locked piece refuses a correction, and its partner takes one" {
  var seam = two_sizes()
  seam.set_locked(:first, true)
  moves: List<List<Mm>> = [[0, 2, 2], [0, 2, 2]]
  expect seam.correct(Correction { side: :first, moves }) fails Refusal.locked

  seam.correct(Correction { side: :second, moves })
  expect seam.count_off(0) == 0 and seam.first.edges == two_sizes().first.edges
}

test "a correction that would reorder the notches of one size is made in none" {
  var seam = two_sizes()
  correction = Correction { side: :second, moves: [[0, 6, 0], [0, 6, 0]] }
  expect seam.correct(correction) fails Refusal.blocked(1, :crowded(1))
  expect seam == two_sizes()
}

test "putting a piece back takes back all of its corrections, and none of its partner's" {
  var seam = two_sizes()
  seam.correct(Correction { side: :first, moves: [[0, 1, 0], [0, 0, 4]] })
  with_first_corrected = copy seam
  seam.correct(Correction { side: :second, moves: [[-3, 0, 0], [0, 4, 0]] })
  seam.correct(Correction { side: :second, moves: [[-3, 0, 0], [0, 0, 0.1]] })
  seam.put_back(:second)
  expect seam == with_first_corrected

  seam.set_locked(:first, true)
  expect seam.put_back(:first) fails Refusal.locked
}

test "each size is walked with its own amount, and a blank counts unless the span is flat" {
  var seam = straight_seam([[104], [110], [130]], [[100], [110], [120]])
  seam.set_allowance(0, gathered_by([4, none, 8]))
  expect [0, 1, 2].map(size => seam.walk(size)[0].miss()) == [0, none, 2]
  expect [0, 1, 2].map(size => (seam.meets(size), seam.is_off(size)))
    == [(true, false), (false, false), (false, true)]

  seam.set_allowance(0, GradedAllowance { ..seam.allowances[0], handling: :flat })
  expect [0, 1, 2].map(size => seam.walk(size)[0].miss()) == [4, 0, 10] and seam.meets(1)
}

test "a blank stops a move of any of its size's marks, but not of another size's, nor putting back" {
  var seam = two_sizes()
  seam.correct(Correction { side: :first, moves: [[0, 1, 0], [0, 1, 0]] })
  seam.set_allowance(1, gathered_by([0, none]))
  expect seam.correct(Correction {
    side: :second,
    moves: [[0, 0, 0], [0.1, 0, 0]],
  }) fails Refusal.not_set(1, 1)

  seam.correct(Correction { side: :first, moves: [[0, 1, 0], [0, 0, 0]] })
  seam.put_back(:first)
  expect not seam.has_moved_or_added_marks()
}

fn misses(seam: Seam, size: Size) -> List<Mm?> { seam.walk(size).map(span => span.miss()) }

test "a notch halves one span on both pieces in every size, and each half keeps a percentage" {
  var seam = straight_seam([[20, 110, 31], [22, 132, 30]], [[20, 100, 30], [20, 120, 30]])
  gathered = GradedAllowance { handling: :gathered, amounts: :shared(10) }
  seam.set_allowance(1, gathered)
  seam.set_allowance(2, gathered_by([1, 3]))
  seam.add_notch(1)
  expect seam.mark_names == ["Mark 0", "Mark 1", "Mid 1", "Mark 2", "Mark 3"]
  expect seam.allowances == [GradedAllowance {}, gathered, gathered, gathered_by([1, 3])]
  expect seam.walk(1).map(span => span.first) == [22_000, 66_000, 66_000, 30_000]
  expect misses(seam, 0) == [0, 0, 0, 0] and misses(seam, 1) == [2, 0, 0, -3]
}

test "millimeters are shared between the halves, with no tenth lost, and a blank stays blank" {
  var seam = straight_seam([[104], [110], [124.5]], [[100], [110], [120]])
  seam.set_allowance(0, gathered_by([4, none, 4.5]))
  seam.add_notch(0)
  expect seam.allowances == [gathered_by([2, none, 2.3]), gathered_by([2, none, 2.2])]
  expect [0, 1, 2].map(size => seam.meets(size)) == [true, false, true]
}

test "a flat span's unused millimeters are shared too, in case it's gathered again" {
  var seam = two_sizes()
  seam.set_allowance(0, GradedAllowance { amounts: :shared(2), unit: :mm })
  seam.add_notch(0)
  expect seam.allowances[..2] == List.filled(2, GradedAllowance { amounts: :shared(1), unit: :mm })
}

test "a span that's under 10 mm on one piece in one size gets a notch in none" {
  short = straight_seam([[10], [10]], [[10], [9.9]])
  var seam = copy short
  expect seam.add_notch(0) fails NotchRefusal.too_short(1, :second)
  expect seam == short

  // It's the length as corrected that counts.
  seam.correct(Correction { side: :second, moves: [[0, -0.1], [0, 0.1]] })
  expect seam.add_notch(0) fails NotchRefusal.too_short(0, :second)
  seam.correct(Correction { side: :second, moves: [[0, 0.1], [0, 0]] })
  seam.add_notch(0)
  expect seam.walk(1).map(span => span.second) == [5000, 5000]
}

test "a lock on either piece keeps a notch off both" (side: Side) {
  var seam = two_sizes()
  seam.set_locked(side, true)
  locked = copy seam
  expect seam.add_notch(0) fails NotchRefusal.locked(_)
  expect seam == locked
}

test "a notch's name is new to both pieces, even if each has its own names" {
  edges: List<Edge> = [straight_edge([50, 50])]
  (cup, band) = (Piece { name: "Cup", edges }, Piece { name: "Band", edges })
  var seam =
    Seam(["M"], ["mid 1", "a", "End"], cup, band, second_mark_names: ["MID 2", "a", "Start"])
  seam.add_notch(0)
  expect seam.names_on(:first) == ["mid 1", "Mid 3", "a", "End"]
  expect seam.names_on(:second) == ["MID 2", "Mid 3", "a", "Start"]
}

test "a piece can be put back while only its added notch is out of place" {
  var seam = straight_seam([[100]], [[104]])
  seam.correct(Correction { side: :second, moves: [[0, -4]] })
  seam.add_notch(0)
  seam.correct(Correction { side: :second, moves: [[0, 0, 4]] })
  expect seam.second.has_moved_marks() and not seam.first.has_moved_marks()
  seam.put_back(:second)
  expect misses(seam, 0) == [-2, -2] and not seam.second.has_moved_marks()
}
