import ./bundle { Bundle }
import ./geometry { Point, Wire }
import ./sleeves { FillLimit, Sleeve, is_under_limit }
import ./units { Mm, WireDiameter }
import ./vacancy
import ../search/gaps

part proofs/spares

pub const max_spares = 300

// Why there isn't one more spare.
pub type Stop = no_gap | fill_limit | stopped_counting

// `filled` is the bundle with the spares in it, so its claims cover them too.
pub data Spares { wires: List<Wire>, filled: Bundle, stop: Stop }

// Adds spares without moving any wire, while the bundle stays within `room` across, and its sleeve
// stays under the fill limit.
pub fn find(
  bundle: Bundle,
  diameter: WireDiameter,
  room: Mm,
  sleeve: Sleeve?,
  limit: FillLimit,
) -> Spares {
  claim result.filled.wires == bundle.wires + result.wires
  claim every spare in result.wires { spare.diameter == diameter }
  claim bundle.diameter <= result.filled.diameter <= max(bundle.diameter, room)
  claim if sleeve is some(tube) and is_under_limit(bundle, tube.bore, limit) {
    is_under_limit(result.filled, tube.bore, limit)
  }

  // The reason for having no more is true.
  claim if result.stop is :no_gap { result.leave_no_gap(diameter, room) }
  claim if result.stop is :fill_limit {
    sleeve is some(tube) and result.one_more_reaches(limit, diameter, tube.bore)
  }

  claim result.wires.size <= max_spares
  claim if result.wires.size == max_spares { result.stop is :stopped_counting }

  centers = places(bundle, diameter, room)
  var spares = add_in_turn(bundle, centers, Wanted { diameter, sleeve, limit }, room)

  // If the search ever misses a gap, the page says "At least", and not that there's none.
  if spares.stop is :no_gap and vacancy.has_gap(spares.filled.wires, diameter + 0.01, room) {
    spares.stop = :stopped_counting
  }

  spares
}

// A place that fits only to the micron may be missed, so a gap has to have 0.01 mm to spare.
pub spec fn Spares.leave_no_gap(self, diameter: WireDiameter, room: Mm) -> Bool {
  every at: Point { not vacancy.is_gap(at, diameter + 0.01, @filled.wires, room) }
}

pub spec fn Spares.one_more_reaches(
  self,
  limit: FillLimit,
  diameter: WireDiameter,
  bore: Mm,
) -> Bool {
  so_far = @filled.wires.sum(wire => wire.diameter.units * wire.diameter.units)
  100 * (so_far + diameter.units * diameter.units) >= limit * (bore.units * bore.units)
}

pub proof fn more_room_never_gives_fewer(
  bundle: Bundle,
  diameter: WireDiameter,
  less: Mm,
  more: Mm,
  sleeve: Sleeve?,
  limit: FillLimit,
) {
  require less <= more
  require find(bundle, diameter, less, sleeve, limit) returns _
  require find(bundle, diameter, more, sleeve, limit) returns _
  claim find(bundle, diameter, less, sleeve, limit).wires.size
    <= find(bundle, diameter, more, sleeve, limit).wires.size

  places_only_grow(bundle, diameter, less, more)
  adds_no_fewer(
    bundle,
    places(bundle, diameter, less),
    places(bundle, diameter, more),
    Wanted { diameter, sleeve, limit },
    less,
    more,
  )
}

data Wanted { diameter: WireDiameter, sleeve: Sleeve?, limit: FillLimit }

// Puts a spare at each center, until one is refused.
fn add_in_turn(bundle: Bundle, centers: [Point], wanted: Wanted, room: Mm) -> Spares {
  claim result.wires.size <= centers.size

  var spares = Spares { wires: [], filled: bundle, stop: :no_gap }
  for at in centers {
    spare = Wire { diameter: wanted.diameter, at }
    var filled = spares.filled
    if not filled.add(spare) or filled.diameter > room { break }
    if wanted.sleeve is some(tube) and tube.is_too_full(filled, wanted.limit) {
      return Spares { ..spares, stop: :fill_limit }
    }

    spares.filled = filled
    spares.wires.push(spare)
  }

  if spares.wires.size == max_spares { spares.stop = :stopped_counting }
  spares
}

// The gaps inside the bundle come first. The room only decides where the list ends.
fn places(bundle: Bundle, diameter: WireDiameter, room: Mm) -> List<Point> {
  claim result.size <= max_spares

  inside = gaps.find(bundle.wires, diameter, max_spares, wall: bundle.diameter)
  if room <= bundle.diameter { return inside }

  taken = with_spares(bundle, inside, diameter)
  inside + gaps.outward(taken, diameter, max_spares - inside.size, room)
}

fn with_spares(bundle: Bundle, centers: [Point], diameter: WireDiameter) -> List<Wire> {
  bundle.wires + centers.map(at => Wire { diameter, at })
}
