// Lays out the picture of one size, in the pixels of its SVG. None of it changes during a walk,
// which only moves the first piece as a whole.
import ../rules/allowance { Handling, Side }
import ../rules/seam { Seam }
import ./curve { Curve, Spot }
import ./rolling { Contact, Pair, Place, contact_at, mark_distances }

pub const width = 760.0
pub const height = 380.0

// The margin leaves room for the cloth and the marks' names.
const margin = 70.0
const cloth_depth = 56.0
const name_width = 100.0
const name_height = 21.0

const walk_samples = 200

// `handling` is a path that shows gathers or elastic, and is empty if there's neither.
pub data SpanArt { stitches: Text, handling: Text, is_off: Bool }

// `heading` is in degrees.
pub data MarkArt { spot: Spot, heading: F64 }

pub data PieceArt { cloth: Text, spans: List<SpanArt>, marks: List<MarkArt> }

// `scale` is in pixels to the millimeter, and `origin` is where the pair's own origin is drawn.
pub data Scene { pair: Pair, scale: F64, origin: Spot }

// The view holds still while the piece rolls, so it has room for both edges at every point of the
// walk.
pub fn Scene.new(seam: Seam, size: Size) -> Scene {
  pair = Pair(seam, size)
  rolled = outline(pair.first, mark_distances(seam, :first, size))
  var swept = outline(pair.second, mark_distances(seam, :second, size))
  for contact in contacts_along(seam, size) {
    pose = pair.pose(contact)
    swept.append(rolled.map(spot => pose.place(spot)))
  }

  (left, right) = extent(swept.map(spot => spot.x))
  (top, bottom) = extent(swept.map(spot => spot.y))
  scale = min(
    (width - 2.0 * margin) / max(right - left, 1.0),
    (height - 2.0 * margin) / max(bottom - top, 1.0),
  )
  origin = Spot {
    x: (width - (left + right) * scale) / 2.0,
    y: (height - (top + bottom) * scale) / 2.0,
  }

  Scene { pair, scale, origin }
}

fn outline(curve: Curve, marks: [F64]) -> List<Spot> {
  evenly(marks[0], marks[marks.size - 1], 32).map(distance => curve.at(distance))
}

// Samples the whole walk, with more stops in the longer spans. The margin covers what's between.
fn contacts_along(seam: Seam, size: Size) -> List<Contact> {
  spans = seam.walk(size)
  length = spans.sum(span => span.first + span.second)
  var contacts = List<Contact>()
  for i, span in spans {
    from = contact_at(seam, size, Place { span: i, share: 0.0 })
    to = contact_at(seam, size, Place { span: i, share: 1.0 })
    steps = (walk_samples * (span.first + span.second)).ceil_div(length)
    (firsts, seconds) = (evenly(from.first, to.first, steps), evenly(from.second, to.second, steps))
    for step, first in firsts { contacts.push(Contact { first, second: seconds[step] }) }
  }

  contacts
}

fn extent(values: [F64]) -> (F64, F64) {
  var low = values[0], high = values[0]
  for value in values { (low, high) = (min(low, value), max(high, value)) }
  (low, high)
}

fn evenly(from: F64, to: F64, steps: Size) -> List<F64> {
  List.filled_by(steps + 1, i => from + (to - from) * F64(i) / F64(steps))
}

pub fn Scene.in_pixels(self, spot: Spot) -> Spot { Spot { x: spot.x * @scale, y: spot.y * @scale } }

// The spot that's `depth` pixels into a piece's cloth.
fn Scene.inside(self, side: Side, distance: F64, depth: F64) -> Spot {
  inward = if side == :first { -depth } else { depth }
  @in_pixels(@pair.curve(side).beside(distance, inward / @scale))
}

fn path_through(spots: [Spot]) -> Text {
  "M" + spots.map(spot => "{spot.x.to_fixed(1)} {spot.y.to_fixed(1)}").join("L")
}

fn Scene.stitches(self, side: Side, from: F64, to: F64) -> List<Spot> {
  @pair.curve(side).part(from, to).map(spot => @in_pixels(spot))
}

// Only the edge is known, so the cloth ends in a wavy line, as a part of a pattern is drawn.
fn Scene.cloth(self, side: Side, from: F64, to: F64) -> Text {
  torn = evenly(to, from, 160).map(distance => {
    @inside(side, distance, cloth_depth + 2.0 * ((distance - from) * @scale / 5.0).sin())
  })

  path_through(@stitches(side, from, to) + torn) + "Z"
}

// Gathers are drawn as short creases, and elastic as a zigzag.
fn Scene.handling(self, side: Side, from: F64, to: F64, handling: Handling) -> Text {
  stops = evenly(from, to, ((to - from) * @scale / 5.0).to_int_clamped(2, 200))
  inner = stops[1..stops.size - 1]
  match handling {
    :flat => ""
    :gathered => List
      .filled_by(inner.size, i => {
        depth = if i % 2 == 0 { 17.0 } else { 11.0 }
        path_through([@inside(side, inner[i], 4.0), @inside(side, inner[i], depth)])
      })
      .join("")
    :pulled => path_through(List.filled_by(inner.size, i => {
      @inside(side, inner[i], if i % 2 == 0 { 5.0 } else { 13.0 })
    }))
  }
}

pub fn Scene.mark(self, side: Side, distance: F64) -> MarkArt {
  MarkArt {
    spot: @inside(side, distance, 0.0),
    heading: @pair.curve(side).heading(distance).to_degrees(),
  }
}

// The marks are named on the piece that lies still. A name that would run into the one before it
// drops to a second line.
pub fn Scene.name_spots(self, seam: Seam, size: Size) -> List<Spot> {
  var spots = List<Spot>()
  for distance in mark_distances(seam, :second, size) {
    var spot = @inside(:second, distance, 35.0)
    if spots.last() is some(last)
        and (spot.x - last.x).abs() < name_width
        and (spot.y - last.y).abs() < name_height {
      spot.y = last.y + name_height
    }

    spots.push(spot)
  }

  spots
}

pub fn Scene.piece(self, seam: Seam, size: Size, side: Side) -> PieceArt {
  marks = mark_distances(seam, side, size)
  walk = seam.walk(size)
  spans = List.filled_by(walk.size, i => {
    allowance = seam.allowances[i]
    handling = if allowance.side == side { allowance.handling } else { :flat }
    SpanArt {
      stitches: path_through(@stitches(side, marks[i], marks[i + 1])),
      handling: @handling(side, marks[i], marks[i + 1], handling),
      is_off: walk[i].is_off(seam.tolerance),
    }
  })

  PieceArt {
    cloth: @cloth(side, marks[0], marks[marks.size - 1]),
    spans,
    marks: marks.map(distance => @mark(side, distance)),
  }
}
