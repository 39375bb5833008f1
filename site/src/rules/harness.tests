import ../example
import ../harnesses { Step, branch_of, doors, left, mirror, right, trunk }
import ./tree { Flaw }

test "a new branch has its parent's length and settings, but no name, wires or grommet" {
  var made = doors()
  made.change_branch(trunk, it => (it.settings.fill_limit, it.settings.seat) = (40, :on_tape))
  expect made.add_branch(trunk) == 5
  var expected = branch_of(5, "", trunk, 1200, [])
  (expected.settings.fill_limit, expected.settings.seat) = (40, :on_tape)
  expect made.branches[4] == expected
}

test "a harness takes 40 branches, even in one chain, and a removed one's number is free again" {
  var made = example.harness()
  for id in 2..=40 { expect made.add_branch(id - 1) == id }
  expect made.add_branch(trunk) is none and made.branches.size == 40
  expect not made.change_branch(2, it => it.leaves_from = 40)

  expect made.change_branch(8, it => it.leaves_from = 6) and made.remove_branch(7) is none
  expect made.add_branch(40) == 7
}

test "a branch can't leave from itself, from one beyond it, from nothing or from one that's gone" {
  var made = doors()
  from: BranchId? = each(some(left), some(mirror), some(9), none)
  expect not made.change_branch(left, it => it.leaves_from = from)
  expect not made.change_branch(trunk, it => it.leaves_from = right)
  expect made == doors()
  expect made.change_branch(mirror, it => it.leaves_from = right)
  expect made.change_branch(left, it => it.leaves_from = mirror)
}

test "a branch stays while another needs it, but its own rows don't keep it" {
  var made = doors()
  expect made.remove_branch(trunk) == Needed.as_trunk
  expect made.remove_branch(left) == Needed.by_branch(mirror)
  made.change_branch(trunk, it => it.wires[2].count = 0)
  expect made.remove_branch(mirror) == Needed.by_row_in(trunk)

  made.change_branch(trunk, it => it.wires[2].goes_to = left)
  made.change_branch(mirror, it => it.wires[0].goes_to = mirror)
  expect made.remove_branch(mirror) is none
  expect made.branches.map(it => it.name) == ["Trunk", "Left", "Right"]
}

test "branches that don't make a harness are refused for their flaw" {
  (first, lists) = (branch_of(1, "", none, 1, []), doors().lists)
  expect Harness([], lists) fails Flaw.no_trunk
  expect Harness(List.filled(41, first), lists) fails Flaw.too_many
  expect Harness([first, branch_of(1, "", 1, 1, [])], lists) fails Flaw.same_id
  expect Harness([first, branch_of(2, "", 2, 1, [])], lists) fails Flaw.loop_back
  expect Harness([first, branch_of(2, "", 3, 1, [])], lists) fails Flaw.missing_branch
  expect Harness([branch_of(1, "", none, 1, [(1, 1, 2)])], lists) fails Flaw.missing_branch
}

test "after any steps, growing outward from the trunk finds each branch once" (steps: List<Step>) {
  made = harnesses.after(steps)
  var found: List<BranchId> = [trunk], done = 0
  while found.get(done) is some(id) {
    found.append(made.branches.filter(it => it.leaves_from == id).map(it => it.id))
    done += 1
  }

  expect found.sorted() == made.branches.map(it => it.id).sorted()
}
