import ./pasted
import ./sleeves { Sleeve }
import ./tree { Flaw }
import ../example
import ../harnesses {
  Step, branch_of, doors, left, mirror, pick, picked_doors, picks_of, right, trunk,
}

test "a new branch has its parent's length and settings, but no name, wires or grommet" {
  var made = doors()
  made.change_branch(trunk, it => (it.settings.fill_limit, it.settings.seat) = (40, :on_tape))
  expect made.add_branch(trunk) == 5
  var expected = branch_of(5, "", trunk, 1200, [])
  (expected.settings.fill_limit, expected.settings.seat) = (40, :on_tape)
  expect made.branches[4] == expected
}

test "a harness takes 40 branches, even in one chain, and a removed one's number is free again" {
  var made = example.harness()
  for id in 2..=40 { expect made.add_branch(id - 1) == id }
  expect made.add_branch(trunk) is none and made.branches.size == 40
  expect not made.change_branch(2, it => it.leaves_from = 40)

  expect made.change_branch(8, it => it.leaves_from = 6) and made.remove_branch(7) is none
  expect made.add_branch(40) == 7
}

test "a branch can't leave from itself, from one beyond it, from nothing or from one that's gone" {
  var made = doors()
  from: BranchId? = each(some(left), some(mirror), some(9), none)
  expect not made.change_branch(left, it => it.leaves_from = from)
  expect not made.change_branch(trunk, it => it.leaves_from = right)
  expect made == doors()
  expect made.change_branch(mirror, it => it.leaves_from = right)
  expect made.change_branch(left, it => it.leaves_from = mirror)
}

test "a branch stays while another needs it, but its own rows don't keep it" {
  var made = doors()
  expect made.remove_branch(trunk) == Needed.as_trunk
  expect made.remove_branch(left) == Needed.by_branch(mirror)
  made.change_branch(trunk, it => it.wires[2].count = 0)
  expect made.remove_branch(mirror) == Needed.by_row_in(trunk)

  made.change_branch(trunk, it => it.wires[2].goes_to = left)
  made.change_branch(mirror, it => it.wires[0].goes_to = mirror)
  expect made.remove_branch(mirror) is none
  expect made.branches.map(it => it.name) == ["Trunk", "Left", "Right"]
}

test "branches that don't make a harness are refused for their flaw" {
  (first, lists) = (branch_of(1, "", none, 1, []), doors().lists)
  expect Harness([], lists) fails Flaw.no_trunk
  expect Harness(List.filled(41, first), lists) fails Flaw.too_many
  expect Harness([first, branch_of(1, "", 1, 1, [])], lists) fails Flaw.same_id
  expect Harness([first, branch_of(2, "", 2, 1, [])], lists) fails Flaw.loop_back
  expect Harness([first, branch_of(2, "", 3, 1, [])], lists) fails Flaw.missing_branch
  expect Harness([branch_of(1, "", none, 1, [(1, 1, 2)])], lists) fails Flaw.missing_branch
  expect Harness([first.with_pick(8)], lists) fails picks.Unlisted {}
}

test "after any steps, growing outward from the trunk finds each branch once" (steps: List<Step>) {
  made = harnesses.after(steps)
  var found: List<BranchId> = [trunk], done = 0
  while found.get(done) is some(id) {
    found.append(made.branches.filter(it => it.leaves_from == id).map(it => it.id))
    done += 1
  }

  expect found.sorted() == made.branches.map(it => it.id).sorted()
}

test "a new branch is on Automatic, whatever its parent's pick" {
  var made = picked_doors()
  expect made.add_branch(left) == 5 and picks_of(made) == [none, 5, 6, none, none]
}

test "a row that isn't in the list can't be picked" {
  var made = picked_doors()
  expect not made.change_branch(left, it => it.settings.picked_sleeve = 8)
  expect made == picked_doors()
}

test "a pick stays with its row until that's removed, and a new row with its id doesn't get it" {
  var made = picked_doors()
  pick(edit made, mirror, 7)
  made.change_lists(lists => (lists.sleeves[4].name, lists.sleeves[5].name) = ("", "CT-17"))
  made.change_lists(lists => lists.sleeves.reverse())
  expect picks_of(made) == [none, 5, 6, 7]

  made.change_lists(lists => lists.sleeves.retain(it => it.id != 7))
  made.change_lists(lists => lists.add<Sleeve>())
  expect made.lists.sleeves[6].id == 7 and picks_of(made) == [none, 5, 6, none]
}

test "in a new list, a pick passes to the first row with its part number, unless that's blank" {
  var made = picked_doors()
  made.change_lists(lists => lists.sleeves[0].name = "")
  pick(edit made, mirror, 1)
  sleeves =
    pasted.read_sleeves("\t7\t1\nct-22\t22\t1\nCT-17\t30\t1\nCT-17\t17.2\t1.4\nA\t9\t1\nB\t9\t1")
  expect picks_of(made.with_lists(SizeLists { ..made.lists, sleeves })) == [none, 3, none, none]
}
