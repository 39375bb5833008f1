// The answers for every branch of a harness.
import ./branch { Branch }
import ./harness { Harness }
import ./packings { Packings }
import ./routes { Run, routed }
import ./sizing { Sizing }
import ./units { WireDiameter }
import ./wires { WireRow, max_wires }

pub type Surveyed {
  pub readonly branch: Branch,
  pub readonly runs: List<Run>,
  pub readonly wire_count: Int,
  pub readonly sizing: Sizing?,
}
  claim (@sizing is none) == (@wire_count == 0 or @wire_count > max_wires)

pub fn of(harness: Harness, packings: Packings) -> List<Surveyed> {
  claim result.size == harness.branches.size
  claim every at, branch in harness.branches { is_right(result[at], harness, branch) }

  harness.branches.map(branch => of_branch(harness, branch, packings))
}

// The bundle has exactly the wires whose routes run through the branch, and it's packed and sized
// as those rows would be by themselves.
pub spec fn is_right(found: Surveyed, harness: Harness, branch: Branch) -> Bool {
  found.branch == branch
    and found.wire_count == found.runs.sum(run => Int(run.row.count))
    and (every diameter: WireDiameter {
      routes.carried(found.runs, diameter) == routed(harness.branches, branch.id, diameter)
    })
    and if found.sizing is some(sizing) {
      sizing == Sizing.of(branch.settings, harness.lists, sizing.bundle)
        and (if wires.pack(routes.rows_of(found.runs)) returns alone { sizing.bundle == alone })
        and every diameter: WireDiameter {
          sizing.bundle.count_of(diameter) == routed(harness.branches, branch.id, diameter)
        }
    }
}

// Whatever is picked, no wire moves, and a branch whose own pick is the same has the same answers.
pub proof fn picks_move_no_wire(
  before: Harness,
  after: Harness,
  at: Int,
  was: Surveyed,
  now: Surveyed,
) {
  require after.lists == before.lists and after.branches.size == before.branches.size
  require every index, branch in after.branches {
    branch == before.branches[index].with_pick(branch.settings.picked_sleeve)
  }

  require 0 <= at < before.branches.size
  require is_right(was, before, before.branches[at]) and is_right(now, after, after.branches[at])
  claim if was.sizing is some(first)
      and now.sizing is some(second)
      and wires.pack(routes.rows_of(was.runs)) returns _
      and wires.pack(routes.rows_of(now.runs)) returns _ {
    first.bundle == second.bundle
      and (was.branch.settings.picked_sleeve != now.branch.settings.picked_sleeve
        or first == second)
  }

  prove every diameter: WireDiameter {
    routed(before.branches, was.branch.id, diameter)
      == routed(after.branches, was.branch.id, diameter)
  } by {
    routes.routed_alike(before.branches, after.branches, was.branch.id, diameter)
  }

  wires.same_wires_pack_alike(routes.rows_of(was.runs), routes.rows_of(now.runs))
}

fn of_branch(harness: Harness, branch: Branch, packings: Packings) -> Surveyed {
  claim is_right(result, harness, branch)

  runs = routes.through(harness.branches, branch.id)
  rows = routes.rows_of(runs)
  sizing: Sizing? = if wires.can_pack(rows) {
    Sizing.of(branch.settings, harness.lists, packings.bundle(rows))
  } else {
    none
  }

  Surveyed { branch, runs, wire_count: wires.total(rows), sizing }
}
