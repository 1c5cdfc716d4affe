// Lengths are kept as whole micrometers, so that adding them up is exact. People read and type
// tenths of a millimeter.

pub type Microns = Int
pub type Mm = Decimal(1)

pub const microns_per_mm = 1000
pub const microns_per_tenth = 100

pub fn to_microns(length: Mm) -> Microns { length.units * microns_per_tenth }

// A half is rounded away from zero, so a length reads the same from either piece's side.
pub fn to_mm(length: Microns) -> Mm {
  claim -50 <= result.units * 100 - length <= 50

  half = if length < 0 { -microns_per_tenth / 2 } else { microns_per_tenth / 2 }
  Mm.units((length + half) / microns_per_tenth)
}

expect to_mm(1249) == 1.2 and to_mm(1250) == 1.3
expect to_mm(-1249) == -1.2 and to_mm(-1250) == -1.3
expect to_microns(-2.5) == -2500
