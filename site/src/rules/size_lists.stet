import ./grommets { Grommet }
import ./sleeves { Sleeve }

// The parts that the plant stocks, which all the branches choose from.
pub data SizeLists { sleeves: List<Sleeve>, grommets: List<Grommet> }

// A row of either list. This is all that's needed to add, change or remove one.
// Without `terminates`, the proofs about a harness would have to assume that these return.
pub trait Listed: Owned + Copy {
  list_in(lists: SizeLists) -> [Self] uses nothing
    claim terminates

  change_list(edit lists: SizeLists, make_change: pure fn(edit List<Self>)) uses nothing
    claim terminates

  // A new part is as small as can be, so that it doesn't displace a real one until it's measured.
  unmeasured(id: Int) -> Self uses nothing
    claim terminates

  row_id(self) -> Int uses nothing
    claim terminates

  part_number(self) -> Str uses nothing
    claim terminates

  set_part_number(edit self, number: Str) uses nothing
    claim terminates
}

pub Sleeve is Listed {
  fn list_in(lists: SizeLists) -> [Sleeve] { lists.sleeves }

  fn change_list(edit lists: SizeLists, make_change: pure fn(edit List<Sleeve>)) {
    make_change(edit lists.sleeves)
  }

  fn unmeasured(id: Int) -> Sleeve { Sleeve { id, name: "", bore: 0.1, wall: 0 } }
  fn row_id(self) -> Int { @id }
  fn part_number(self) -> Str { @name }
  fn set_part_number(edit self, number: Str) { @name = number }
}

pub Grommet is Listed {
  fn list_in(lists: SizeLists) -> [Grommet] { lists.grommets }

  fn change_list(edit lists: SizeLists, make_change: pure fn(edit List<Grommet>)) {
    make_change(edit lists.grommets)
  }

  fn unmeasured(id: Int) -> Grommet { Grommet { id, name: "", smallest: 0.1, largest: 0.1 } }
  fn row_id(self) -> Int { @id }
  fn part_number(self) -> Str { @name }
  fn set_part_number(edit self, number: Str) { @name = number }
}

pub fn SizeLists.add<Part: Listed>(edit self) {
  id = id_after(Part.list_in(self).map(part => part.row_id()))
  Part.change_list(edit self, list => list.push(Part.unmeasured(id)))
}

// Does nothing if the row has gone, as it may have in another tab.
pub fn SizeLists.change<Part: Listed>(edit self, id: Int, make_change: pure fn(edit Part)) {
  at = Part.list_in(self).find_where(part => part.row_id() == id) else return
  Part.change_list(edit self, list => make_change(edit list[at]))
}

pub fn SizeLists.remove<Part: Listed>(edit self, id: Int) {
  Part.change_list(edit self, list => list.retain(part => part.row_id() != id))
}

pub fn id_after(ids: [Int]) -> Int { (ids.max() else 0) + 1 }
