// Lengths are kept as whole micrometers, so that adding them up is exact. People read and type
// tenths of a millimeter.
import unicode

pub type Microns = Int
pub type Mm = Decimal(1)

pub const microns_per_mm = 1000
pub const microns_per_tenth = 100

pub fn to_microns(length: Mm) -> Microns { length.units * microns_per_tenth }

// A half is rounded away from zero, so a length reads the same from either piece's side.
pub fn to_mm(length: Microns) -> Mm {
  claim -50 <= result.units * 100 - length <= 50

  half = if length < 0 { -microns_per_tenth / 2 } else { microns_per_tenth / 2 }
  Mm.units((length + half) / microns_per_tenth)
}

expect to_mm(1249) == 1.2 and to_mm(1250) == 1.3
expect to_mm(-1249) == -1.2 and to_mm(-1250) == -1.3
expect to_microns(-2.5) == -2500

// Reads a plain number: an optional sign, which may be the − that the page prints, and then digits
// to one decimal place at most. A comma or an exponent could be a slip, so it isn't guessed at.
pub fn read_mm(typed: Str) -> Mm? {
  text = unicode.trim(typed).replace("−", "-")
  if not text.bytes.all(byte => byte is '0'..='9' | '+' | '-' | '.') { return none }
  if text.cut('.').1 is some(places) and places.size > 1 { return none }
  Mm.read(text)
}

expect read_mm(" −3\t") == some(-3.0) and read_mm("+.5") == some(0.5)
expect read_mm(each("-2,5", "1e1", "1.25", "2-", "−", "")) is none
