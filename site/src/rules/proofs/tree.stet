// Why the way from a branch back to the trunk is one unbroken line.
part of tree

proof fn goes_on(
  branches: [Branch],
  id: BranchId,
  fork: BranchId,
  parent: BranchId,
  trunk: BranchId,
  steps: Int,
) {
  require parent_of(branches, trunk) is none and parent_of(branches, fork) == parent
  require reaches(branches, id, trunk, steps) and reaches(branches, id, fork, steps)
  claim reaches(branches, id, parent, steps)

  if id != fork and steps > 0 and parent_of(branches, id) is some(next) {
    goes_on(branches, next, fork, parent, trunk, steps - 1)
  }
}

// A way that ends at the trunk never comes back to a branch that it has left.
proof fn never_returns(
  branches: [Branch],
  id: BranchId,
  next: BranchId,
  trunk: BranchId,
  steps: Int,
  again: Int,
) {
  require parent_of(branches, trunk) is none and parent_of(branches, id) == next
  require reaches(branches, id, trunk, steps)
  claim not reaches(branches, next, id, again)

  if reaches(branches, next, id, again) and steps > 0 and parent_of(branches, next) is some(third) {
    if next != id { one_step_more(branches, third, id, next, again - 1) }
    never_returns(branches, next, third, trunk, steps - 1, again)
  }
}

proof fn one_step_more(
  branches: [Branch],
  id: BranchId,
  fork: BranchId,
  parent: BranchId,
  steps: Int,
) {
  require parent_of(branches, fork) == parent and reaches(branches, id, fork, steps) and steps >= 0
  claim reaches(branches, id, parent, steps + 1)

  if id != fork and steps > 0 and parent_of(branches, id) is some(next) {
    one_step_more(branches, next, fork, parent, steps - 1)
  }
}

proof fn takes_one_fork(
  branches: [Branch],
  id: BranchId,
  a: BranchId,
  b: BranchId,
  parent: BranchId,
  trunk: BranchId,
  steps: Int,
) {
  require parent_of(branches, trunk) is none and reaches(branches, id, trunk, steps)
  require parent_of(branches, a) == parent and parent_of(branches, b) == parent
  require reaches(branches, id, a, steps) and reaches(branches, id, b, steps)
  claim a == b

  if a != b and steps > 0 {
    if id == a or id == b {
      spec other = if id == a { b } else { a }
      never_returns(branches, other, parent, trunk, steps, steps - 1)
    } else if parent_of(branches, id) is some(next) {
      takes_one_fork(branches, next, a, b, parent, trunk, steps - 1)
    }
  }
}

proof fn comes_by_a_fork(branches: [Branch], id: BranchId, parent: BranchId, steps: Int) {
  require reaches(branches, id, parent, steps) and id != parent
  claim any other in branches {
    other.leaves_from == parent and reaches(branches, id, other.id, steps)
  }

  if steps > 0 and parent_of(branches, id) is some(next) and next != parent {
    comes_by_a_fork(branches, next, parent, steps - 1)
  }
}

proof fn reaches_alike(a: [Branch], b: [Branch], id: BranchId, top: BranchId, steps: Int) {
  require join_alike(a, b)
  claim reaches(a, id, top, steps) == reaches(b, id, top, steps)

  // Both ways take the same first step.
  prove parent_of(a, id) == parent_of(b, id)

  if steps > 0 and parent_of(a, id) is some(next) { reaches_alike(a, b, next, top, steps - 1) }
}
