import random
import ../files/load { Source, load }
import ../files/patterns { random_pattern, table_from }
import ../files/samples { Sample }
import ../rules/seam { Correction }
import ../rules/units { Mm }

// Places each point of both edges as the stage does, with the walk at `progress`.
fn expect_in_view(scene: Scene, seam: Seam, size: Size, progress: F64) {
  pose = scene.pair.pose(contact_at(seam, size, Place.at(progress, seam.span_count())))
  for side in Side.all {
    marks = mark_distances(seam, side, size)
    for spot in scene.pair.curve(side).part(marks[0], marks[marks.size - 1]) {
      drawn = scene.in_pixels(if side == :first { pose.place(spot) } else { spot })
      expect 0.0 <= scene.origin.x + drawn.x <= width and 0.0 <= scene.origin.y + drawn.y <= height
    }
  }
}

test "both edges of a sample are in view throughout the walk, in every size" {
  seam = each(Sample.cup_seam, :wire_line, :leg_elastic).seam()
  for size in 0..seam.sizes.size {
    scene = Scene(seam, size)
    for stop in 0..=seam.span_count() * 100 { expect_in_view(scene, seam, size, F64(stop) / 100.0) }
  }
}

test "both edges of any pattern are in view throughout the walk, however far an end is carried on" (
  seed: u32,
  side: Side,
) {
  var rng = random.new(seed)
  pattern = random_pattern(edit rng)
  rows = pattern.rows(0, 0, pattern.marks) + pattern.rows(1, 0, pattern.marks)
  var seam = load([Source { name: "a.csv", text: table_from(rows) }]).seam
  var moves = List.filled(pattern.marks.size, Mm.units(0))
  moves[moves.size - 1] = Mm.units(rng.below(2) * rng.below(1000))
  seam.correct(Correction { side, moves: [moves] })

  scene = Scene(seam, 0)
  for _ in 0..200 {
    expect_in_view(scene, seam, 0, rng.float() * F64(seam.span_count()))
  }
}
