// Which wires run through which branches.
import fields { Fields }
import ./branch { Branch, BranchId, RoutedRow, max_branches }
import ./tree { is_beyond }
import ./units { WireDiameter }
import ./wires { WireRow }

// A row of wires, and the branch where it was entered.
pub data Run { from: BranchId, row: RoutedRow }
pub Run is Fields

// A route passes through a branch when just one of its ends is beyond it. With both ends beyond it,
// the wires turn back at its far end or sooner, and don't enter it.
pub spec fn is_on_route(branches: [Branch], id: BranchId, from: BranchId, to: BranchId) -> Bool {
  id == from or id == to or is_beyond(branches, from, id) != is_beyond(branches, to, id)
}

// How many wires of this diameter run through the branch `id`, wherever they were entered.
pub spec fn routed(branches: [Branch], id: BranchId, diameter: WireDiameter) -> Int {
  branches.sum(branch => routed_from(branches, id, diameter, branch.id, branch.wires))
}

spec fn routed_from(
  branches: [Branch],
  id: BranchId,
  diameter: WireDiameter,
  from: BranchId,
  rows: [RoutedRow],
) -> Int {
  rows.sum(row => {
    is_counted = row.diameter == diameter and is_on_route(branches, id, from, row.goes_to)
    if is_counted { Int(row.count) } else { 0 }
  })
}

// Returns the rows that run through the branch `id`, in the harness's order.
pub fn through(branches: [Branch], id: BranchId) -> List<Run> {
  claim every diameter: WireDiameter { carried(result, diameter) == routed(branches, id, diameter) }

  beyond = List.filled_by(max_branches, at => tree.leads_back(branches, at + 1, id))
  var runs = List<Run>()
  for done, branch in branches {
    invariant every diameter: WireDiameter {
      carried(runs, diameter)
        == branches[..done].sum(it => routed_from(branches, id, diameter, it.id, it.wires))
    }

    spec before = runs
    for at, row in branch.wires {
      invariant every diameter: WireDiameter {
        carried(runs, diameter)
          == carried(before, diameter)
            + routed_from(branches, id, diameter, branch.id, branch.wires[..at])
      }

      (from, to) = (branch.id, row.goes_to)
      if id == from or id == to or beyond[from - 1] != beyond[to - 1] {
        runs.push(Run { from, row })
      }
    }
  }

  runs
}

pub spec fn carried(runs: [Run], diameter: WireDiameter) -> Int {
  runs.sum(run => if run.row.diameter == diameter { Int(run.row.count) } else { 0 })
}

pub fn rows_of(runs: [Run]) -> List<WireRow> {
  claim every diameter: WireDiameter { wires.entered(result, diameter) == carried(runs, diameter) }

  runs.map(run => run.row.wires())
}
