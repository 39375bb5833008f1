// The answers for every branch of a harness.
import ./branch { Branch }
import ./harness { Harness }
import ./packings { Packings }
import ./routes { Run, routed }
import ./sizing { Sizing }
import ./units { WireDiameter }
import ./wires { WireRow, max_wires }

// `sizing` is none while the branch has no wires, or too many to pack.
pub data Surveyed { branch: Branch, runs: List<Run>, wire_count: Int, sizing: Sizing? }

pub fn of(harness: Harness, packings: Packings) -> List<Surveyed> {
  claim result.size == harness.branches.size
  claim every at, branch in harness.branches { is_right(result[at], harness, branch) }

  harness.branches.map(branch => of_branch(harness, branch, packings))
}

// The bundle has exactly the wires whose routes run through the branch, and it's packed and sized
// as those rows would be by themselves.
pub spec fn is_right(found: Surveyed, harness: Harness, branch: Branch) -> Bool {
  found.branch == branch
    and found.wire_count == found.runs.sum(run => Int(run.row.count))
    and (every diameter: WireDiameter {
      routes.carried(found.runs, diameter) == routed(harness.branches, branch.id, diameter)
    })
    and (found.sizing is none) == (found.wire_count == 0 or found.wire_count > max_wires)
    and if found.sizing is some(sizing) {
      sizing == Sizing.of(branch.settings, harness.lists, sizing.bundle)
        and (if wires.pack(routes.rows_of(found.runs)) returns alone { sizing.bundle == alone })
        and every diameter: WireDiameter {
          sizing.bundle.count_of(diameter) == routed(harness.branches, branch.id, diameter)
        }
    }
}

fn of_branch(harness: Harness, branch: Branch, packings: Packings) -> Surveyed {
  claim is_right(result, harness, branch)

  runs = routes.through(harness.branches, branch.id)
  rows = routes.rows_of(runs)
  sizing: Sizing? = if wires.can_pack(rows) {
    Sizing.of(branch.settings, harness.lists, packings.bundle(rows))
  } else {
    none
  }

  Surveyed { branch, runs, wire_count: wires.total(rows), sizing }
}
