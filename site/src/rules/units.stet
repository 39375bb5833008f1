// People enter sizes in hundredths of a millimeter, and positions are in whole microns. So every
// rule about what fits is decided in integers, with no rounding error.

pub type Mm = Decimal(2)

pub type WireDiameter = Mm where 0.1 <= it <= 50, "Enter a diameter from 0.1 to 50 mm."
pub type Bore = Mm where 0.1 <= it <= 2000, "Enter a diameter from 0.1 to 2,000 mm."
pub type Thickness = Mm where 0 <= it <= 20, "Enter a thickness from 0 to 20 mm."

pub fn microns(length: Mm) -> Int { length.units * 10 }

pub fn radius_in_microns(diameter: Mm) -> Int { diameter.units * 5 }
