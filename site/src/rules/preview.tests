import ./fixtures { straight_seam }

test "moves that settle one size are found to spoil another, and to fall short in a third" {
  seam = straight_seam([[52, 60], [60, 70], [75, 80]], [[50, 60], [60, 70], [70, 80]])
  preview = Preview(seam, Correction { side: :first, moves: List.filled(3, [0, -2, -2]) })

  expect preview.rechecks.map(recheck => recheck.after[0].miss()) == [0, -2, 3]
  expect preview.rechecks.map(recheck => recheck.verdict()) == [:meets, :newly_off, :still_off]
}

test "a size in which nothing moves is checked too" {
  seam = straight_seam([[52], [64]], [[50], [60]])
  preview = Preview(seam, Correction { side: :second, moves: [[0, 2], [0, 0]] })
  expect preview.rechecks.map(recheck => recheck.verdict()) == [:meets, :still_off]
}

test "an error that's pushed into another span is new, though its size was already off" {
  seam = straight_seam([[53, 60]], [[50, 60]])
  preview = Preview(seam, Correction { side: :first, moves: [[0, -3, 0]] })
  expect preview.rechecks[0].verdict() == :newly_off
  expect Verdict.all.map(verdict => preview.count(verdict)) == [0, 0, 0, 0, 1]
}

fn verdict_of(cup: List<Mm>, band: List<Mm>, moves: List<Mm>) -> Verdict {
  seam = straight_seam([cup], [band])
  Preview(seam, Correction { side: :second, moves: [moves] }).rechecks[0].verdict()
}

test "an error is worse when its figure is larger, on whichever piece" {
  expect verdict_of([100], [103], [0, 0.1]) == :worse
  expect verdict_of([100], [103], [0, -6]) == :still_off
  expect verdict_of([100], [103], [0, -6.1]) == :worse
}

test "one figure that grows is enough, be it a lesser span's or the whole seam's" {
  expect verdict_of([50, 50], [59, 52], [0, -9, -8]) == :worse
  expect verdict_of([50, 50], [53, 50], [0, 0, 0.5]) == :worse

  // A span may drift within its tolerance, and a new error outranks a larger one.
  expect verdict_of([50, 50], [53, 50], [0, 0, -0.5]) == :still_off
  expect verdict_of([50, 50], [53, 50], [0, 1, 3]) == :newly_off
}

test "a size with a blank never meets, and its other spans are judged as usual" {
  blank = Span { first: 50_000, second: 50_000, allowance: none }
  for (band, verdict, figure) in [(50, Verdict.not_set, "0.0"), (53, :still_off, "3.0")] {
    spans = [blank] + straight_seam([[50]], [[Mm.units(band * 10)]]).walk(0)
    recheck = Recheck { before: spans, after: spans, tolerance: 1.0, whole_tolerance: 2.0 }
    expect recheck.verdict() == verdict and worst(spans) == Mm.read(figure)
  }

  expect worst([blank]) is none
}
