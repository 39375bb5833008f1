// How the branches join.
import ./branch { Branch, BranchId, max_branches }

part proofs/tree

pub type Flaw = no_trunk | too_many | same_id | loop_back | missing_branch

// The first branch is the trunk, every other leads back to it, and every row goes to a branch.
pub spec fn is_sound(branches: [Branch]) -> Bool {
  1 <= branches.size <= max_branches
    and branches[0].leaves_from is none
    and (every later in 0..branches.size {
      every earlier in 0..later { branches[earlier].id != branches[later].id }
    })
    and (every branch in branches {
      (every row in branch.wires {
        any other in branches { other.id == row.goes_to }
      })
        and (if branch.leaves_from is some(id) {
          any other in branches { other.id == id }
        })
    })
    and every branch in branches { leads_back(branches, branch.id, branches[0].id) }
}

// Going toward the trunk from the branch `id` comes to `top`, if that isn't the branch itself.
pub spec fn is_beyond(branches: [Branch], id: BranchId, top: BranchId) -> Bool {
  reaches(branches, id, top, max_branches)
}

spec fn parent_of(branches: [Branch], id: BranchId) -> BranchId? {
  (try branches.first_where(it => it.id == id)).leaves_from
}

spec fn reaches(branches: [Branch], id: BranchId, top: BranchId, steps: Int) -> Bool {
  id == top
    or (steps > 0
      and parent_of(branches, id) is some(next)
      and reaches(branches, next, top, steps - 1))
}

// A way that has more steps than there can be branches is going round a loop.
pub fn leads_back(branches: [Branch], id: BranchId, top: BranchId) -> Bool {
  claim result == is_beyond(branches, id, top)

  var here = id
  for step in 0..max_branches {
    invariant is_beyond(branches, id, top) == reaches(branches, here, top, max_branches - step)

    if here == top { return true }
    branch = branches.first_where(it => it.id == here) else return false
    here = branch.leaves_from else return false
  }

  here == top
}

// Whatever is beyond a branch is beyond the one that it leaves from, and beyond none of that one's
// other branches.
pub proof fn beyond_one_fork(branches: [Branch], id: BranchId, branch: Branch, parent: BranchId) {
  require is_sound(branches) and has(branches, id) and branches.has(branch)
  require branch.leaves_from == parent and is_beyond(branches, id, branch.id)
  claim is_beyond(branches, id, parent)
  claim every other in branches {
    if other.leaves_from == parent and other.id != branch.id {
      not is_beyond(branches, id, other.id)
    }
  }

  goes_on(branches, id, branch.id, parent, branches[0].id, max_branches)
  prove every other in branches {
    if other.leaves_from == parent and is_beyond(branches, id, other.id) { other.id == branch.id }
  } by {
    takes_one_fork(branches, id, branch.id, other.id, parent, branches[0].id, max_branches)
  }
}

// Whatever is beyond a branch's far end is beyond one of those that leave from it.
pub proof fn beyond_some_fork(branches: [Branch], id: BranchId, parent: BranchId) {
  require is_beyond(branches, id, parent) and id != parent
  claim any other in branches {
    other.leaves_from == parent and is_beyond(branches, id, other.id)
  }

  comes_by_a_fork(branches, id, parent, max_branches)
}

pub spec fn join_alike(a: [Branch], b: [Branch]) -> Bool {
  a.size == b.size and every at, branch in a {
    b[at].id == branch.id and b[at].leaves_from == branch.leaves_from
  }
}

// What's beyond a branch depends on nothing but how the branches join.
pub proof fn beyond_alike(a: [Branch], b: [Branch], top: BranchId) {
  require join_alike(a, b)
  claim every id: BranchId { is_beyond(a, id, top) == is_beyond(b, id, top) }

  prove every id: BranchId { is_beyond(a, id, top) == is_beyond(b, id, top) } by {
    reaches_alike(a, b, id, top, max_branches)
  }
}

pub fn check(branches: [Branch]) {
  claim succeeds == is_sound(branches)

  trunk = branches.first() else fail Flaw.no_trunk
  if branches.size > max_branches { fail Flaw.too_many }
  for at, branch in branches {
    if has(branches[..at], branch.id) { fail Flaw.same_id }
  }

  if branches.any(branch => is_cut_off(branch, branches)) { fail Flaw.missing_branch }
  if trunk.leaves_from is not none { fail Flaw.loop_back }
  if not branches.all(branch => leads_back(branches, branch.id, trunk.id)) { fail Flaw.loop_back }
}

fn is_cut_off(branch: Branch, branches: [Branch]) -> Bool {
  (branch.leaves_from is some(id) and not has(branches, id))
    or branch.wires.any(row => not has(branches, row.goes_to))
}

pub fn has(branches: [Branch], id: BranchId) -> Bool { branches.any(branch => branch.id == id) }
