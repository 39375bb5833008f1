import ../harnesses { Step, branch_of, left, right, trunk }
import ./branch { Settings }
import ./harness { Harness }
import ./packings { Packings }

fn order_for(harness: Harness) -> Order { Order.of(survey.of(harness, Packings()), harness.lists) }

fn listed(order: Order) -> List<Text> {
  order.sleeves.map(line => "{line.amount} {line.part.name}")
    + order.grommets.map(line => "{line.amount} {line.part.name}")
    + order.tapes.map(line => "{line.amount} {line.part.width}x{line.part.thickness}")
}

// Each branch has two 6 mm wires of its own, which take CT-13 and GR-18.
fn pairs() -> Harness {
  harnesses.with_example_lists([
    branch_of(trunk, "", none, 1200, [(2, 6, trunk)]),
    branch_of(left, "", trunk, 605, [(2, 6, left)]),
    branch_of(right, "", trunk, 400, [(2, 6, right)]),
  ])
}

test "rows with one part number stay separate, in the list's order and not by size" {
  var made = pairs()
  made.change_lists(lists => lists.sleeves.reverse())
  made.change_lists(lists => for edit sleeve in lists.sleeves { sleeve.name = "CT" })
  made.change_branch(right, it => it.settings.fill_limit = 40)
  expect order_for(made).sleeves.map(line => (line.part.bore.units, line.amount))
    == [(1540, 400), (1270, 1805)]
}

test "tape goes by width and then thickness, whatever its overlap" {
  var made = pairs()
  made.change_branch(left, it => it.settings.tape.overlap = 0)
  made.change_branch(right, it => (it.settings.tape.width, it.settings.tape.thickness) = (9, 0.15))
  expect order_for(made).tapes.map(line => "{line.part.width}x{line.part.thickness}")
    == ["9.00x0.15", "19.00x0.13"]
  made.change_branch(left, it => it.settings.tape.thickness = 0.1)
  expect order_for(made).tapes.map(line => "{line.part.width}x{line.part.thickness}")
    == ["9.00x0.15", "19.00x0.10", "19.00x0.13"]
}

// The tape is 5.14 + 2.59 + 1.74 m.
test "a branch that lacks only its grommet is named, and its sleeve and tape still count" {
  var made = pairs()
  made.change_lists(lists => lists.grommets.clear())
  order = order_for(made)
  expect order.incomplete == [trunk] and listed(order) == ["2205 CT-13", "947 19.00x0.13"]
}

test "a branch with no wires adds nothing, and needs nothing" {
  var made = harnesses.with_example_lists([branch_of(trunk, "", none, 1200, [(0, 6, trunk)])])
  made.change_lists(lists => lists.sleeves.clear())
  expect order_for(made) == Order { sleeves: [], grommets: [], tapes: [], incomplete: [] }
}

type FewSteps = List<Step> where it.size <= 12

test "any order has a line for just the parts that are used, in her lists' order" (
  steps: FewSteps,
  settings: [Settings; 2],
  is_reversed: Bool,
) {
  set_time_limit(120s)
  var made = harnesses.after(steps)
  for id in [left, right] {
    drawn = harnesses.with_listed_pick(settings[id - left], made.lists)
    made.change_branch(id, it => it.settings = drawn)
  }

  if is_reversed {
    made.change_lists(lists => lists.sleeves.reverse())
    made.change_lists(lists => lists.grommets.reverse())
  }

  surveyed = survey.of(made, Packings())
  order = Order.of(surveyed, made.lists)
  expect order.sleeves.map(line => line.part)
    == made.lists.sleeves.filter(sleeve => surveyed.any(it => it.sizing?.sleeve == sleeve))
  expect order.grommets.map(line => line.part)
    == made.lists.grommets.filter(grommet => surveyed.any(it => it.sizing?.grommet == grommet))
}

test "a pick is ordered if it fits, and otherwise leaves the list incomplete" {
  var made = pairs()
  harnesses.pick(edit made, left, 5)
  harnesses.pick(edit made, right, 2)
  order = order_for(made)
  expect listed(order) == ["1200 CT-13", "605 CT-17", "1 GR-18", "947 19.00x0.13"]
  expect order.incomplete == [right]
}
