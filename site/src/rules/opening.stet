// What becomes of her size lists when she opens a file.
import ./grommets { Grommet }
import ./job { Job }
import ./sleeves { Sleeve }
import ../example

pub type Choice = my_lists | files_lists

// Returns her job once the file is open, or none if she has to choose whose lists to use first.
pub fn open(mine: Job, file: Job, choice: Choice?) -> Job? {
  spec has_edited = not lists_agree(mine, example.branch())

  // Lists that she has edited are never lost, unless she chooses that.
  claim if result is some(opened) and has_edited and choice != :files_lists {
    lists_agree(opened, mine)
  }

  claim (result is none) == (choice is none and has_edited and not lists_agree(mine, file))

  // Both lists go together, and all else comes from the file.
  claim if result is some(opened) {
    source = if choice == :my_lists { mine } else { file }
    opened.sleeves == source.sleeves
      and opened.grommets == source.grommets
      and Job { ..opened, sleeves: file.sleeves, grommets: file.grommets } == file
  }

  match choice {
    some(:my_lists) => Job { ..file, sleeves: mine.sleeves, grommets: mine.grommets }
    some(:files_lists) => file
    none if has_lists_of(mine, file) or has_lists_of(mine, example.branch()) => file
    none => none
  }
}

// The same part numbers and sizes, in the same order. A row's id is no part of that.
spec fn lists_agree(a: Job, b: Job) -> Bool {
  a.sleeves.size == b.sleeves.size
    and a.grommets.size == b.grommets.size
    and (every at, sleeve in a.sleeves { Sleeve { ..b.sleeves[at], id: sleeve.id } == sleeve })
    and (every at, grommet in a.grommets {
      Grommet { ..b.grommets[at], id: grommet.id } == grommet
    })
}

fn has_lists_of(job: Job, other: Job) -> Bool {
  job.sleeves.map(it => Sleeve { ..it, id: 0 }) == other.sleeves.map(it => Sleeve { ..it, id: 0 })
    and job.grommets.map(it => Grommet { ..it, id: 0 })
      == other.grommets.map(it => Grommet { ..it, id: 0 })
}
