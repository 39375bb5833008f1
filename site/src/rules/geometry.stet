import ./units { Mm, WireDiameter, radius_in_microns }

const kilometer = 1_000_000_000

// A position in the cross-section, in microns from the bundle's center.
pub data Point { x: Int, y: Int }

pub data Wire { diameter: WireDiameter, at: Point }

// Two wires may touch, but their centers are never closer than their radii added together.
pub spec fn are_apart(a: Wire, b: Wire) -> Bool {
  (dx, dy, reach) = (a.at.x - b.at.x, a.at.y - b.at.y, 5 * (a.diameter.units + b.diameter.units))
  dx * dx + dy * dy >= reach * reach
}

pub spec fn none_overlap(wires: [Wire]) -> Bool {
  every later in 0..wires.size {
    every earlier in 0..later { are_apart(wires[earlier], wires[later]) }
  }
}

// All of the wire is within a circle of this diameter around the bundle's center.
pub spec fn is_enclosed(wire: Wire, diameter: Mm) -> Bool {
  slack = 5 * (diameter.units - wire.diameter.units)
  slack >= 0 and wire.at.x * wire.at.x + wire.at.y * wire.at.y <= slack * slack
}

pub fn Point.nearest(x: F64, y: F64) -> Point { Point { x: whole_microns(x), y: whole_microns(y) } }

// If a search goes astray, its layout should lose to a better one, and not overflow when measured.
fn whole_microns(length: F64) -> Int { length.round().to_int_clamped(-kilometer, kilometer) }

pub fn Wire.radius(self) -> Int { radius_in_microns(@diameter) }

pub fn Wire.overlaps(self, other: Wire) -> Bool {
  claim result == not are_apart(self, other)

  (dx, dy, reach) = (@at.x - other.at.x, @at.y - other.at.y, @radius() + other.radius())
  dx * dx + dy * dy < reach * reach
}

// Returns the diameter of the smallest circle around the bundle's center that has this wire in it.
pub fn Wire.enclosing_diameter(self) -> Mm {
  claim every diameter: Mm { is_enclosed(self, diameter) == (diameter >= result) }

  distance = hypotenuse(@at.x, @at.y)
  @diameter + Mm.units(distance.ceil_div(5))
}

// Returns the long side of a right triangle, rounded up.
pub fn hypotenuse(a: Int, b: Int) -> Int {
  claim result >= 0 and result * result >= a * a + b * b
  claim result == 0 or (result - 1) * (result - 1) < a * a + b * b

  square = a * a + b * b
  root = square.isqrt()
  if root * root == square { root } else { root + 1 }
}
