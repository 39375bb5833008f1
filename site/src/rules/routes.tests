import ../harnesses { Step, branch_of, doors, left, mirror, right, trunk }

fn wire_counts(branches: [Branch]) -> List<Int> {
  branches.map(branch => wires.total(rows_of(through(branches, branch.id))))
}

test "a wire between two doors stays out of the trunk, and follows a branch that's moved" {
  var made = doors()
  expect wire_counts(made.branches) == [46, 21, 27, 4]
  expect through(made.branches, left).map(run => (run.from, run.row.goes_to))
    == [(trunk, left), (trunk, left), (trunk, mirror), (mirror, right)]
  made.change_branch(mirror, it => it.leaves_from = right)
  expect wire_counts(made.branches) == [46, 17, 30, 4]
}

test "a wire runs the whole of the longest chain, in either direction" {
  chain = List.filled_by(40, at => {
    branch_of(at + 1, "", BranchId.of(at), 1, if at == 0 { [(1, 1, 40)] } else { [(2, 1, 1)] })
  })

  expect wire_counts(chain)[1..] == List.filled_by(39, at => 1 + 2 * (39 - at))
}

// The slow model knows only which branches touch, and finds the shortest way from end to end.
fn touch(a: Branch, b: Branch) -> Bool {
  a.leaves_from == b.id or b.leaves_from == a.id or a.leaves_from == b.leaves_from
}

fn shortest_ways(branches: [Branch], from: BranchId) -> Map<BranchId, List<BranchId>> {
  var ways = Map<BranchId, List<BranchId>>(), reached: List<BranchId> = [from]
  ways[from] = [from]
  while not reached.is_empty() {
    id = reached.remove(0)
    last = branches.first_where(it => it.id == id) else panic("that's no branch")
    for next in branches {
      if touch(last, next) and not ways.has(next.id) {
        ways[next.id] = ways[id] + [next.id]
        reached.push(next.id)
      }
    }
  }

  ways
}

test "a branch has each row whose shortest way includes it, once, and no other" (
  steps: List<Step>,
) {
  var made = harnesses.after(steps)
  ids = made.branches.map(it => it.id)
  for from in ids {
    made.change_branch(
      from,
      it => for goes_to in ids {
        it.add_wire_row()
        it.wires[it.wires.size - 1].goes_to = goes_to
      },
    )
  }

  var expected = Map<BranchId, List<Run>>()
  for branch in made.branches {
    ways = shortest_ways(made.branches, branch.id)
    for row in branch.wires {
      for id in ways[row.goes_to] {
        expected.get_or_insert(id, []).push(Run { from: branch.id, row })
      }
    }
  }

  for id in ids { expect through(made.branches, id) == expected[id] }
}
