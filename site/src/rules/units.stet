// People enter sizes in hundredths of a millimeter, and positions are in whole microns. So every
// rule about what fits is decided in integers, with no rounding error.
import unicode

pub type Mm = Decimal(2)

pub type WireDiameter = Mm where 0.1 <= it <= 50
pub type Bore = Mm where 0.1 <= it <= 2000
pub type Thickness = Mm where 0 <= it <= 20

pub fn microns(length: Mm) -> Int { length.units * 10 }

pub fn radius_in_microns(diameter: Mm) -> Int { diameter.units * 5 }

// Reads a number with a point or a comma for its decimal mark. "1,200" could be either of two
// numbers, so it's refused.
pub fn read_decimal<D: Decimal>(text: Str) -> D? {
  number = unicode.trim(text)
  if number.cut(',') is (_, some(fraction)) and fraction.size == 3 { return none }
  D.read(number.replace(",", "."))
}

expect read_decimal<Mm>(each(" 0.5 ", "0,50", ".5")) == 0.5
expect read_decimal<Mm>(each("", "1,200", "1.234", "2 mm")) is none
