import ./bundle { Bundle }
import ./geometry { Point, Wire }
import ./sleeves { FillLimit, Sleeve, is_under_limit }
import ./units { Mm, WireDiameter }
import ../search/gaps

pub const max_spares = 300

// Why there isn't one more spare.
pub type Stop = no_gap | fill_limit | stopped_counting

// `filled` is the bundle with the spares in it, so its claims cover them too.
pub data Spares { wires: List<Wire>, filled: Bundle, stop: Stop }

// Adds spares without moving any wire, while the bundle stays within `room` across, and its sleeve
// stays under the fill limit.
pub fn find(
  bundle: Bundle,
  diameter: WireDiameter,
  room: Mm,
  sleeve: Sleeve?,
  limit: FillLimit,
) -> Spares {
  claim result.filled.wires == bundle.wires + result.wires
  claim every spare in result.wires { spare.diameter == diameter }
  claim bundle.diameter <= result.filled.diameter <= max(bundle.diameter, room)
  claim if sleeve is some(tube) and is_under_limit(bundle, tube.bore, limit) {
    is_under_limit(result.filled, tube.bore, limit)
  }

  var spares = Spares { wires: [], filled: bundle, stop: :no_gap }
  for at in places(bundle, diameter, room) {
    spare = Wire { diameter, at }
    var filled = spares.filled
    if not filled.add(spare) or filled.diameter > room { continue }
    if sleeve is some(tube) and tube.is_too_full(filled, limit) {
      return Spares { ..spares, stop: :fill_limit }
    }

    spares.filled = filled
    spares.wires.push(spare)
  }

  if spares.wires.size == max_spares { spares.stop = :stopped_counting }
  spares
}

// The gaps inside the bundle are used up first, so more room never gives fewer spares.
fn places(bundle: Bundle, diameter: WireDiameter, room: Mm) -> List<Point> {
  inside = gaps.find(bundle.wires, diameter, max_spares, wall: bundle.diameter)
  if room <= bundle.diameter { return inside }

  taken = bundle.wires + inside.map(at => Wire { diameter, at })
  inside + gaps.find(taken, diameter, max_spares - inside.size, wall: room)
}
