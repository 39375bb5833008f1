import ./bundle { Bundle }
import ./geometry { Point }
import ./units { WireDiameter }
import ../search/packer

// The packing is worked out while the person waits, which is what limits it.
pub const max_wires = 500

pub type WireCount = Int where 0 <= it <= max_wires

pub data WireRow { key id: Int, diameter: WireDiameter, count: WireCount }

pub fn total(rows: [WireRow]) -> Int { rows.sum(row => Int(row.count)) }

pub fn can_pack(rows: [WireRow]) -> Bool { 0 < total(rows) <= max_wires }

// Packs the wires into a round bundle.
pub fn pack(rows: [WireRow]) -> Bundle {
  // Of each diameter, the bundle has just as many wires as were entered.
  claim every diameter: WireDiameter { result.count_of(diameter) == entered(rows, diameter) }

  pack_in_order(thickest_first(rows))
}

pub fn pack_in_order(diameters: [WireDiameter]) -> Bundle {
  tightest(diameters, packer.propose(diameters))
}

// The packing depends on nothing but how many wires there are of each diameter.
pub proof fn same_wires_pack_alike(a: [WireRow], b: [WireRow]) {
  require every diameter: WireDiameter { entered(a, diameter) == entered(b, diameter) }
  claim if pack(a) returns first and pack(b) returns second { identical(first, second) }

  // The search sees only the sorted diameters, and those can be sorted in just one way.
  permutation_sorted(thickest_first(a), thickest_first(b), (x, y) => x > y)
}

pub spec fn entered(rows: [WireRow], diameter: WireDiameter) -> Int {
  rows.sum(row => if row.diameter == diameter { Int(row.count) } else { 0 })
}

pub fn thickest_first(rows: [WireRow]) -> List<WireDiameter> {
  one_by_one(rows).sorted_by(diameter => -diameter.units)
}

fn one_by_one(rows: [WireRow]) -> List<WireDiameter> {
  claim every diameter: WireDiameter { result.count_of(diameter) == entered(rows, diameter) }

  var diameters = List<WireDiameter>()
  for row in rows { diameters.grow_by(row.count, row.diameter) }

  diameters
}

// Nothing is taken on trust from the search. If no proposal is sound, the wires stay in a row.
fn tightest(diameters: [WireDiameter], proposals: [List<Point>]) -> Bundle {
  claim result.is_made_of(diameters)

  var best = Bundle.in_a_row(diameters)
  for centers in proposals {
    if Bundle.at_centers(diameters, centers) is some(bundle) and bundle.diameter < best.diameter {
      best = bundle
    }
  }

  best
}
