// Packing a hundred wires takes about a tenth of a second, so a harness's packings are remembered.
// They're looked up by their wires alone, and so can't be out of date.
import ./branch { Branch }
import ./bundle { Bundle }
import ./routes
import ./units { WireDiameter }
import ./wires { WireRow }

type Packed { diameters: List<WireDiameter>, bundle: Bundle }
  claim some(@bundle) == afresh(@diameters)

// To a proof, this is none if the search doesn't finish.
fn afresh(diameters: [WireDiameter]) -> Bundle? { wires.pack_in_order(diameters) }

pub type Packings { known: List<Packed> }

pub fn Packings.new() -> Packings { Packings { known: [] } }

// Remembers just this one packing.
pub fn Packings.of(rows: [WireRow]) -> Packings {
  Packings { known: [Packings().find_or_pack(wires.thickest_first(rows))] }
}

// Packs the wires if they aren't remembered.
pub fn Packings.bundle(self, rows: [WireRow]) -> Bundle {
  claim if wires.pack(rows) returns fresh { result == fresh }

  @find_or_pack(wires.thickest_first(rows)).bundle
}

fn Packings.find_or_pack(self, diameters: [WireDiameter]) -> Packed {
  claim result.diameters == diameters

  if @known.first_where(it => it.diameters == diameters) is some(packed) { return packed }
  Packed { diameters, bundle: afresh(diameters) else panic("a search that finishes has a bundle") }
}

// Remembers the packing of each of these branches, and forgets all others.
pub fn Packings.follow(edit self, branches: [Branch]) {
  var kept = List<Packed>()
  for branch in branches {
    rows = routes.rows_of(routes.through(branches, branch.id))
    if not wires.can_pack(rows) { continue }

    diameters = wires.thickest_first(rows)
    if not kept.any(it => it.diameters == diameters) { kept.push(@find_or_pack(diameters)) }
  }

  @known = kept
}
