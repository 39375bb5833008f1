import ./geometry { Point, Wire, are_apart, is_enclosed, none_overlap }
import ./units { Mm, WireDiameter, radius_in_microns }

// A cross-section. Only this file can build or change one, so every Bundle keeps these claims.
pub type Bundle { pub readonly wires: List<Wire>, pub readonly diameter: Mm }
  claim none_overlap(@wires)
  claim every wire in @wires { is_enclosed(wire, @diameter) }
  // The diameter isn't overstated, which would turn away a sleeve that fits.
  claim @diameter == 0 or any wire in @wires { not is_enclosed(wire, @diameter - 0.01) }
  claim @diameter >= 0

pub fn Bundle.new() -> Bundle { Bundle { wires: [], diameter: 0 } }

// Adds a wire where it is, and widens the bundle if it has to. Returns false if another wire is in
// the way.
pub fn Bundle.add(edit self, wire: Wire) -> Bool {
  claim result == every other in old @wires { are_apart(other, wire) }
  claim if result { @wires == old @wires + [wire] } else { identical(self, old self) }
  claim if result { @diameter == max(old @diameter, wire.enclosing_diameter()) }

  if @wires.any(other => other.overlaps(wire)) { return false }
  @diameter = max(@diameter, wire.enclosing_diameter())
  @wires.push(wire)
  true
}

// This is in proportion to the area of all the wires.
pub fn Bundle.squared_diameters(self) -> Int {
  @wires.sum(wire => wire.diameter.units * wire.diameter.units)
}

// Returns how much of the bundle's circle is wire, to the nearest percent.
pub fn Bundle.density(self) -> Int {
  circle = @diameter.units * @diameter.units
  if circle == 0 { 0 } else { (@squared_diameters() * 100 + circle / 2) / circle }
}

// The bundle has one wire for each of these diameters, and no others.
pub spec fn Bundle.is_made_of(self, diameters: [WireDiameter]) -> Bool {
  @wires.map(wire => wire.diameter) == diameters
}

pub spec fn Bundle.count_of(self, diameter: WireDiameter) -> Int {
  @wires.map(wire => wire.diameter).count_of(diameter)
}

// Puts each wire at its center. Returns none if a center is missing, or if any two wires overlap.
pub fn Bundle.at_centers(diameters: [WireDiameter], centers: [Point]) -> Bundle? {
  claim if result is some(bundle) { bundle.is_made_of(diameters) }

  var bundle = Bundle()
  for index, diameter in diameters {
    if not bundle.add(Wire { diameter, at: try centers.get(index) }) { return none }
  }

  bundle
}

// Lays the wires side by side. That's always possible, and is the best there is for one or two.
pub fn Bundle.in_a_row(diameters: [WireDiameter]) -> Bundle {
  claim result.is_made_of(diameters)

  var bundle = Bundle()
  var edge = -diameters.sum(diameter => radius_in_microns(diameter))
  for diameter in diameters {
    // Every wire so far is left of the edge, so the next is never refused.
    invariant every wire in bundle.wires { wire.at.x + 5 * wire.diameter.units <= edge }

    radius = radius_in_microns(diameter)
    _ = bundle.add(Wire { diameter, at: Point { x: edge + radius, y: 0 } })
    edge += 2 * radius
  }

  bundle
}
