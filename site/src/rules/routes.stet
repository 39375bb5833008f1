// Which wires run through which branches.
import fields { Fields }
import ./branch { Branch, BranchId, RoutedRow, max_branches }
import ./tree { is_beyond }
import ./units { WireDiameter }
import ./wires { WireRow }

// A row of wires, and the branch where it was entered.
pub data Run { from: BranchId, row: RoutedRow }
pub Run is Fields

// A route passes through a branch when just one of its ends is beyond it. With both ends beyond it,
// the wires turn back at its far end or sooner, and don't enter it.
pub spec fn is_on_route(branches: [Branch], id: BranchId, from: BranchId, to: BranchId) -> Bool {
  id == from or id == to or is_beyond(branches, from, id) != is_beyond(branches, to, id)
}

// A wire is never cut short. If it comes out of a branch toward the trunk, it goes on in the branch
// that that one leaves from, or in another that leaves from there, and never in both.
pub proof fn a_route_is_unbroken(
  branches: [Branch],
  branch: Branch,
  parent: BranchId,
  from: BranchId,
  to: BranchId,
) {
  require tree.is_sound(branches) and tree.has(branches, from) and branches.has(branch)
  require branch.leaves_from == parent and from != parent and to != parent
  require is_beyond(branches, from, branch.id) and not is_beyond(branches, to, branch.id)
  require tree.has(branches, to)

  spec turns_off = any other in branches {
    other.id != branch.id
      and other.leaves_from == parent
      and is_on_route(branches, other.id, from, to)
  }

  claim is_on_route(branches, parent, from, to) != turns_off

  tree.beyond_one_fork(branches, from, branch, parent)
  if is_beyond(branches, to, parent) { tree.beyond_some_fork(branches, to, parent) }
  prove every other in branches {
    if other.leaves_from == parent and is_beyond(branches, to, other.id) {
      is_beyond(branches, to, parent)
    }
  } by {
    tree.beyond_one_fork(branches, to, other, parent)
  }
}

// How many wires of this diameter run through the branch `id`, wherever they were entered.
pub spec fn routed(branches: [Branch], id: BranchId, diameter: WireDiameter) -> Int {
  branches.sum(branch => routed_from(branches, id, diameter, branch.id, branch.wires))
}

spec fn routed_from(
  branches: [Branch],
  id: BranchId,
  diameter: WireDiameter,
  from: BranchId,
  rows: [RoutedRow],
) -> Int {
  rows.sum(row => {
    is_counted = row.diameter == diameter and is_on_route(branches, id, from, row.goes_to)
    if is_counted { Int(row.count) } else { 0 }
  })
}

// A branch's name and settings have no bearing on any route.
pub proof fn routed_alike(a: [Branch], b: [Branch], id: BranchId, diameter: WireDiameter) {
  require tree.join_alike(a, b) and every at, branch in a { b[at].wires == branch.wires }
  claim routed(a, id, diameter) == routed(b, id, diameter)

  tree.beyond_alike(a, b, id)
}

// Returns the rows that run through the branch `id`, in the harness's order.
pub fn through(branches: [Branch], id: BranchId) -> List<Run> {
  claim every diameter: WireDiameter { carried(result, diameter) == routed(branches, id, diameter) }

  beyond = List.filled_by(max_branches, at => tree.leads_back(branches, at + 1, id))
  var runs = List<Run>()
  for done, branch in branches {
    invariant every diameter: WireDiameter {
      carried(runs, diameter)
        == branches[..done].sum(it => routed_from(branches, id, diameter, it.id, it.wires))
    }

    spec before = runs
    for at, row in branch.wires {
      invariant every diameter: WireDiameter {
        carried(runs, diameter)
          == carried(before, diameter)
            + routed_from(branches, id, diameter, branch.id, branch.wires[..at])
      }

      (from, to) = (branch.id, row.goes_to)
      if id == from or id == to or beyond[from - 1] != beyond[to - 1] {
        runs.push(Run { from, row })
      }
    }
  }

  runs
}

pub spec fn carried(runs: [Run], diameter: WireDiameter) -> Int {
  runs.sum(run => if run.row.diameter == diameter { Int(run.row.count) } else { 0 })
}

pub fn rows_of(runs: [Run]) -> List<WireRow> {
  claim every diameter: WireDiameter { wires.entered(result, diameter) == carried(runs, diameter) }

  runs.map(run => run.row.wires())
}
