// What becomes of her size lists when she opens a file.
import ./grommets { Grommet }
import ./job { Job }
import ./sleeves { Sleeve }
import ../example

// Returns her job once the file is open.
pub fn open(mine: Job, file: Job) -> Job {
  // Lists that she has edited aren't lost.
  claim if not lists_agree(mine, example.branch()) { lists_agree(result, mine) }

  file
}

// The same part numbers and sizes, in the same order. A row's id is no part of that.
spec fn lists_agree(a: Job, b: Job) -> Bool {
  a.sleeves.size == b.sleeves.size
    and a.grommets.size == b.grommets.size
    and (every at, sleeve in a.sleeves { Sleeve { ..b.sleeves[at], id: sleeve.id } == sleeve })
    and (every at, grommet in a.grommets {
      Grommet { ..b.grommets[at], id: grommet.id } == grommet
    })
}
