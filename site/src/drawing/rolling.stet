// Rolls the first piece along the second, as a technician walks paper patterns.
import ../rules/allowance { Side }
import ../rules/seam { Seam }
import ./curve { Curve, Spot, in_mm }

// How far the walk has come: `share` runs from 0 to 1 over a span.
pub data Place { span: Size, share: F64 }

// `progress` counts spans. At a whole number the walk has just arrived at a mark, and the pieces
// haven't yet been lined up there again.
pub fn Place.at(progress: F64, span_count: Size) -> Place {
  span = (progress.ceil() - 1.0).to_int_clamped(0, span_count - 1)
  Place { span, share: (progress - F64(span)).clamp(0.0, 1.0) }
}

// How far along each stitching line the two are touching.
pub data Contact { first: F64, second: F64 }

pub fn Contact.on(self, side: Side) -> F64 {
  if side == :first { @first } else { @second }
}

// The pieces are lined up at a span's first mark, and the longer is fed in at the intended rate. So
// when the shorter reaches its next mark, the longer is off its own by just the span's error. With
// no amount there's no such rate, and no error to show, so each piece is fed from mark to mark.
pub fn contact_at(seam: Seam, size: Size, place: Place) -> Contact {
  span = seam.walk(size)[place.span]
  (first_feed, second_feed) = match (span.allowance?.longer_side(), span.intended()) {
    (some(:first), some(intended)) => (span.second + intended, Int(span.second))
    (some(:second), some(intended)) => (Int(span.first), span.first - intended)
    else => (Int(span.first), Int(span.second))
  }

  Contact {
    first: mark_distances(seam, :first, size)[place.span] + in_mm(first_feed) * place.share,
    second: mark_distances(seam, :second, size)[place.span] + in_mm(second_feed) * place.share,
  }
}

pub fn mark_distances(seam: Seam, side: Side, size: Size) -> List<F64> {
  seam.piece(side).edges[size].marks.map(mark => in_mm(mark.position()))
}

// The two lines as they lie on a screen, where y runs downward. The second runs from left to
// right with its cloth below it, and the first has its cloth above.
pub data Pair { first: Curve, second: Curve }

pub fn Pair.new(seam: Seam, size: Size) -> Pair {
  first = Curve(seam.first.edges[size].points)
  second = Curve(seam.second.edges[size].points)

  // The points don't say which side the cloth is on, so it's put where the pieces curve apart.
  is_mirrored = first.turning() >= second.turning()
  tilt = second.at(0.0).angle_to(second.at(second.length()))
  Pair { first: first.laid(0.0, is_mirrored), second: second.laid(-tilt, is_mirrored) }
}

pub fn Pair.curve(self, side: Side) -> read Curve {
  if side == :first { @first } else { @second }
}

// Where the first piece lies: it's turned about the origin by `angle`, and then moved by `shift`.
pub data Pose { angle: F64, shift: Spot }

pub fn Pair.pose(self, contact: Contact) -> Pose {
  angle = @second.heading(contact.second) - @first.heading(contact.first)
  (from, to) = (@first.at(contact.first).turned(angle), @second.at(contact.second))
  Pose { angle, shift: Spot { x: to.x - from.x, y: to.y - from.y } }
}

pub fn Pose.place(self, spot: Spot) -> Spot {
  turned = spot.turned(@angle)
  Spot { x: turned.x + @shift.x, y: turned.y + @shift.y }
}
