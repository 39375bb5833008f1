// A pick is the id of a row in her list of sleeves, so it follows that row through any edit. It's
// none for "Automatic".
import unicode
import ./branch { Branch }
import ./sleeves { Sleeve }

pub fn row(pick: Int?, sleeves: [Sleeve]) -> Sleeve? {
  sleeves.first_where(sleeve => pick == sleeve.id)
}

// A branch picks a row that isn't in the list.
pub data Unlisted {}

pub fn are_listed(branches: [Branch], sleeves: [Sleeve]) -> Bool {
  branches.all(branch => {
    pick = branch.settings.picked_sleeve
    pick is none or sleeves.any(sleeve => pick == sleeve.id)
  })
}

// Returns what a pick becomes when the list `to` takes the place of `from`. Their ids are
// unrelated.
pub fn passed_on(pick: Int?, from: [Sleeve], to: [Sleeve]) -> Int? {
  claim if row(pick, from) is some(was)
      and not number(was).is_blank()
      and any sleeve in to { number(sleeve) == number(was) } {
    any at in 0..to.size {
      result == to[at].id
        and number(to[at]) == number(was)
        and every earlier in 0..at { number(to[earlier]) != number(was) }
    }
  } else {
    result is none
  }

  was = try row(pick, from)
  if number(was).is_blank() { return none }
  to.first_where(sleeve => number(sleeve) == number(was))?.id
}

// A file, or a list that an older page kept, may have spaces around a part number.
fn number(sleeve: Sleeve) -> Str { unicode.trim(sleeve.name) }

// Returns whether two picks, each from its own list, are of the same part. A part goes by its
// number, and by its sizes too if that's blank or shared.
pub fn are_alike(a: Int?, in_a: [Sleeve], b: Int?, in_b: [Sleeve]) -> Bool {
  match (row(a, in_a), row(b, in_b)) {
    (none, none) => true
    (some(first), some(second)) if number(first) == number(second) => {
      (first.bore, first.wall) == (second.bore, second.wall)
        or (names_one(number(first), in_a) and names_one(number(first), in_b))
    }
    else => false
  }
}

fn names_one(name: Str, sleeves: [Sleeve]) -> Bool {
  not name.is_blank() and sleeves.count(sleeve => number(sleeve) == name) == 1
}
