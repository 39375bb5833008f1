import ../example
import ../harnesses { SomeBranch, Step, doors, mirror }

fn summary(found: Surveyed) -> Text {
  sizing = found.sizing else return "{found.wire_count}"
  (sleeve, grommet) = (sizing.sleeve?.name else "-", sizing.grommet?.name else "-")
  "{found.wire_count} {sizing.bundle.diameter} {sleeve} {grommet} {sizing.wrap.length}"
}

test "each branch is sized for the wires that run through it" {
  set_time_limit(120s)
  var made = doors()
  _ = made.add_branch(mirror)
  expect of(made, Packings()).map(summary) == [
    "46 14.63 CT-17 GR-22 6.17",
    "21 10.22 CT-13 - 2.25",
    "27 12.33 CT-15 - 1.79",
    "4 5.41 CT-07 - 0.67",
    "0",
  ]
}

type FewSteps = List<Step> where it.size <= 12

test "a branch gets the answers of a lone one with its wires, whatever was packed before" (
  earlier: FewSteps,
  later: FewSteps,
) {
  set_time_limit(120s)
  var packings = Packings()
  packings.follow(harnesses.after(earlier).branches)
  for found in of(harnesses.after(earlier + later), packings) {
    rows = routes.rows_of(found.runs).reversed()
    expect (found.sizing is none) == rows.all(row => row.count == 0)
    sizing = found.sizing else continue
    expect sizing == Sizing.of(found.branch.settings, example.lists, wires.pack(rows))
  }
}

type ExampleRow = Int where 1 <= it <= 7

test "a pick moves no wire, and changes no other branch's answers" (
  steps: FewSteps,
  id: SomeBranch,
  row: ExampleRow,
) {
  set_time_limit(120s)
  var made = harnesses.after(steps)
  before = of(made, Packings())
  made.change_branch(id, it => it.settings.picked_sleeve = row)
  for at, found in of(made, Packings()) {
    expect found.sizing?.bundle == before[at].sizing?.bundle
    expect found.branch.id == id or found == before[at]
  }
}
