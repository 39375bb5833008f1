import ../harnesses { branch_of, doors }

fn sizes(packings: Packings) -> List<Int> { packings.known.map(it => it.bundle.wires.size) }

test "only the harness's present bundles are remembered" {
  set_time_limit(120s)
  var packings = Packings(), made = doors()
  packings.follow(made.branches)
  expect sizes(packings) == [46, 21, 27, 4]
  made.change_branch(harnesses.mirror, it => it.leaves_from = harnesses.right)
  packings.follow(made.branches)
  expect sizes(packings) == [46, 17, 30, 4]
}

test "branches with the same wires share a packing, and one with none or too many has none" {
  var packings = Packings()
  packings.follow([
    branch_of(1, "", none, 1, [(2, 6, 2)]),
    branch_of(2, "", 1, 1, []),
    branch_of(3, "", 1, 1, []),
    branch_of(4, "", 1, 1, [(500, 1, 4), (1, 1, 4)]),
  ])

  expect sizes(packings) == [2]
  expect packings.bundle([WireRow { id: 1, diameter: 5, count: 2 }]).diameter == 10
}
