// A pick is the id of a row in her list of sleeves, so it follows that row through any edit. It's
// none for "Automatic".
import ./branch { Branch }
import ./sleeves { Sleeve }

pub fn row(pick: Int?, sleeves: [Sleeve]) -> Sleeve? {
  sleeves.first_where(sleeve => pick == sleeve.id)
}

pub fn are_listed(branches: [Branch], sleeves: [Sleeve]) -> Bool {
  branches.all(branch => {
    pick = branch.settings.picked_sleeve
    pick is none or sleeves.any(sleeve => pick == sleeve.id)
  })
}

// Returns what a pick becomes when the list `to` takes the place of `from`. Their ids are
// unrelated.
pub fn passed_on(pick: Int?, from: [Sleeve], to: [Sleeve]) -> Int? {
  claim if row(pick, from) is some(was)
      and not was.name.is_blank()
      and any sleeve in to { sleeve.name == was.name } {
    any at in 0..to.size {
      result == to[at].id
        and to[at].name == was.name
        and every earlier in 0..at { to[earlier].name != was.name }
    }
  } else {
    result is none
  }

  was = try row(pick, from)
  if was.name.is_blank() { return none }
  to.first_where(sleeve => sleeve.name == was.name)?.id
}

// Returns whether two picks, each from its own list, are of the same part. A part goes by its
// number, and by its sizes too if that's blank or shared.
pub fn are_alike(a: Int?, in_a: [Sleeve], b: Int?, in_b: [Sleeve]) -> Bool {
  match (row(a, in_a), row(b, in_b)) {
    (none, none) => true
    (some(first), some(second)) if first.name == second.name => {
      (first.bore, first.wall) == (second.bore, second.wall)
        or (names_one(first.name, in_a) and names_one(first.name, in_b))
    }
    else => false
  }
}

fn names_one(name: Str, sleeves: [Sleeve]) -> Bool {
  not name.is_blank() and sleeves.count(sleeve => sleeve.name == name) == 1
}
