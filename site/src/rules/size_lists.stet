import ./grommets { Grommet }
import ./sleeves { Sleeve }

// The parts that the plant stocks, which all the branches choose from.
pub data SizeLists { sleeves: List<Sleeve>, grommets: List<Grommet> }

// A new part starts as small as can be, so that it doesn't displace a real one until it's measured.
pub fn SizeLists.add_sleeve(edit self) {
  @sleeves.push(Sleeve { id: id_after(@sleeves.map(row => row.id)), name: "", bore: 0.1, wall: 0 })
}

pub fn SizeLists.add_grommet(edit self) {
  id = id_after(@grommets.map(row => row.id))
  @grommets.push(Grommet { id, name: "", smallest: 0.1, largest: 0.1 })
}

pub fn id_after(ids: [Int]) -> Int { (ids.max() else 0) + 1 }
