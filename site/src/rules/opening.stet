// What becomes of her harness and her size lists when she opens a file.
import ./branch { Branch, RoutedRow }
import ./grommets { Grommet }
import ./harness { Harness }
import ./picks
import ./size_lists { SizeLists }
import ./sleeves { Sleeve }
import ../example

pub type Choice = my_lists | files_lists

// What she has answered. At first that's nothing.
pub data Consent { choice: Choice? = none, gives_up_harness: Bool = false }

// Returns her harness once the file is open, or none if she has to be asked first. `filed` is the
// harness that she last saved or opened as a file.
pub fn open(mine: Harness, filed: Harness, file: Harness, consent: Consent) -> Harness? {
  spec has_edited = not lists_agree(mine.lists, example.harness().lists)
  spec choice = consent.choice

  // Unless she agrees to lose them, her branches can still be found somewhere afterward.
  claim if result is not none and not consent.gives_up_harness {
    any other in [example.harness(), filed, file] { branches_agree(mine, other) }
  }

  // Lists that she has edited are never lost, unless she chooses that.
  claim if result is some(opened) and has_edited and choice != :files_lists {
    lists_agree(opened.lists, mine.lists)
  }

  claim (result is none)
    == (choice is none and has_edited and not lists_agree(mine.lists, file.lists))

  // Both lists go together, and all else comes from the file. Its picks only pass to other rows if
  // its lists are set aside for different ones.
  claim if result is some(opened) {
    if choice == :my_lists and not lists_agree(mine.lists, file.lists) {
      opened.lists == mine.lists and opened == file.with_lists(mine.lists)
    } else {
      opened == file
    }
  }

  match consent.choice {
    some(:my_lists) if not has_lists_of(mine, file) => file.with_lists(mine.lists)
    some(_) => file
    none if has_lists_of(mine, file) or has_lists_of(mine, example.harness()) => file
    none => none
  }
}

// The same part numbers and sizes, in the same order. A row's id is no part of that.
spec fn lists_agree(a: SizeLists, b: SizeLists) -> Bool {
  a.sleeves.size == b.sleeves.size
    and a.grommets.size == b.grommets.size
    and (every at, sleeve in a.sleeves { Sleeve { ..b.sleeves[at], id: sleeve.id } == sleeve })
    and (every at, grommet in a.grommets {
      Grommet { ..b.grommets[at], id: grommet.id } == grommet
    })
}

// All that was entered in the branches is the same. A file numbers its rows afresh, so their ids
// are no part of that.
spec fn branches_agree(a: Harness, b: Harness) -> Bool {
  a.branches.size == b.branches.size and every at, branch in a.branches {
    other = b.branches[at]
    (pick, others_pick) = (branch.settings.picked_sleeve, other.settings.picked_sleeve)
    Branch { ..other, wires: branch.wires }.with_pick(pick) == branch
      and picks.are_alike(pick, a.lists.sleeves, others_pick, b.lists.sleeves)
      and other.wires.size == branch.wires.size
      and every index, row in branch.wires { RoutedRow { ..other.wires[index], id: row.id } == row }
  }
}

fn has_lists_of(harness: Harness, other: Harness) -> Bool {
  (a, b) = (harness.lists, other.lists)
  a.sleeves.map(it => Sleeve { ..it, id: 0 }) == b.sleeves.map(it => Sleeve { ..it, id: 0 })
    and a.grommets.map(it => Grommet { ..it, id: 0 })
      == b.grommets.map(it => Grommet { ..it, id: 0 })
}
