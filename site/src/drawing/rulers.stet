// The close-up of where the pieces touch, with both edges laid straight like a pair of rulers.
// Positions are in pixels from the point of contact.

pub const half_width = 120.0

// How many pixels a millimeter takes. The view widens if that's needed to show a span's error.
pub fn magnification(miss: F64) -> F64 { (half_width - 25.0) / max(miss.abs(), 8.0) }

// A ruler's ticks, which count from `zero`. They're a millimeter apart if there's room, and every
// fifth is longer.
pub fn ticks(zero: F64, from: F64, to: F64, scale: F64) -> Text {
  var spacing = scale
  while spacing < 4.0 { spacing *= 10.0 }

  first = ((max(from, -half_width) - zero) / spacing).ceil().to_int_clamped()
  last = ((min(to, half_width) - zero) / spacing).floor().to_int_clamped()
  var path = ""
  for count in first..=last {
    path.add("M{(zero + F64(count) * spacing).to_fixed(1)} 0v{if count % 5 == 0 { 11 } else { 6 }}")
  }

  path
}

// An arrow that runs behind the notches, from where a mark was to where it's going.
pub fn arrow(from: F64, to: F64) -> Text {
  barb = (from - to).sign() * 5.0
  "M{from} 42H{to}m{barb} -4L{to} 42l{barb} 4"
}

expect ticks(5.0, -10.0, 20.0, 10.0) == "M-5.0 0v6M5.0 0v11M15.0 0v6"
expect ticks(0.0, 200.0, 300.0, 10.0) == ""
