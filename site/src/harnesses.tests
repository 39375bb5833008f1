// Harnesses that the tests share.
import ./example
import ./rules/branch { Branch, BranchId, RoutedRow, Settings }
import ./rules/grommets { Grommet }
import ./rules/harness { Harness }
import ./rules/size_lists { SizeLists }
import ./rules/sleeves { Sleeve }
import ./rules/tape { BranchLength }
import ./rules/units { Mm, WireDiameter }
import ./rules/wires { WireCount, WireRow }

pub const trunk: BranchId = 1
pub const left: BranchId = 2
pub const right: BranchId = 3
pub const mirror: BranchId = 4

// A branch with the example's settings. Only a trunk has a grommet.
pub fn branch_of(
  id: BranchId,
  name: Str,
  leaves_from: BranchId?,
  length: BranchLength,
  rows: [(WireCount, WireDiameter, BranchId)],
) -> Branch {
  wires = List.filled_by(rows.size, at => {
    RoutedRow { id: at + 1, count: rows[at].0, diameter: rows[at].1, goes_to: rows[at].2 }
  })

  settings = Settings { ..example.settings, length, has_grommet: leaves_from is none }
  Branch { id, name, leaves_from, wires, settings }
}

pub fn with_example_lists(branches: List<Branch>) -> Harness {
  Harness(branches, example.lists) catch _ { panic("that isn't a harness") }
}

// A harness of one branch, which is the example but for what's given.
pub fn lone(
  name: Str = "",
  wires: List<WireRow> = example.wire_rows,
  settings: Settings = example.settings,
  sleeves: List<Sleeve> = example.lists.sleeves,
  grommets: List<Grommet> = example.lists.grommets,
) -> Harness {
  Harness.lone(name, wires, settings, SizeLists { sleeves, grommets })
}

// Returns `size` rows that are alike.
pub fn like_rows(size: Int, count: WireCount, diameter: WireDiameter) -> List<WireRow> {
  List.filled_by(size, at => WireRow { id: at + 1, diameter, count })
}

// It has one row in each list, so that the page has one field of every kind.
pub fn one_of_each(name: Str = "", wires: List<WireRow> = like_rows(1, 2, 6)) -> Harness {
  lone(name: name, wires: wires, sleeves: [example.lists.sleeves[5]], grommets: [
    example.lists.grommets[5],
  ])
}

pub fn doors() -> Harness {
  trunk_rows: List<(WireCount, WireDiameter, BranchId)> = [
    (15, 1.3, left), (2, 4.3, left), (3, 1.3, mirror),
    (14, 1.6, right), (8, 2.1, right), (4, 3, right),
  ]
  with_example_lists([
    branch_of(trunk, "Trunk", none, 1200, trunk_rows),
    branch_of(left, "Left", trunk, 605, []),
    branch_of(right, "Right", trunk, 400, []),
    branch_of(mirror, "Mirror", left, 300, [(1, 4, right)]),
  ])
}

// The example's rows are numbered from CT-07, so CT-13 is 3, CT-17 is 5 and CT-22 is 6.
pub fn pick(edit harness: Harness, id: BranchId, row: Int?) {
  expect harness.change_branch(id, it => it.settings.picked_sleeve = row)
}

// Left has CT-17, and Right has CT-22.
pub fn picked_doors() -> Harness {
  var made = doors()
  pick(edit made, left, 5)
  pick(edit made, right, 6)
  made
}

// A chain of branches with long names, whose rows all pass through the second.
pub fn long_chain(count: Int) -> Harness {
  var made = with_example_lists([branch_of(1, "", none, 100_000, [])])
  for id in 1..count { _ = made.add_branch(id) }
  for id in 1..=count {
    made.change_branch(id, it => {
      it.name = "Puerta delantera izquierda 971-120-AB/{id}"
      it.wires = [RoutedRow { id: 1, diameter: 50, count: if id == 1 { 1 } else { 0 }, goes_to: 2 }]
    })
  }

  made.change_lists(lists => {
    lists.sleeves.push(Sleeve { id: 8, name: "CT-2000-PA6-BLACK", bore: 2000, wall: 20 })
  })

  made
}

pub fn picks_of(harness: Harness) -> List<Int?> {
  harness.branches.map(it => it.settings.picked_sleeve)
}

// Generated settings seldom pick a row that's in the list, and a harness would refuse the rest.
pub fn with_listed_pick(settings: Settings, lists: SizeLists) -> Settings {
  drawn = settings.picked_sleeve else return settings
  row = lists.sleeves.get(drawn.floor_mod(max(lists.sleeves.size, 1)))
  Settings { ..settings, picked_sleeve: row?.id }
}

// Few ids, so that steps often name the same branch.
pub type SomeBranch = Int where 1 <= it <= 6
pub type Few = Int where 0 <= it <= 2
pub type Thin = Int where 1 <= it <= 3

pub type Step =
  | add(from: SomeBranch)
  | rejoin(SomeBranch, from: SomeBranch)
  | remove(SomeBranch)
  | route(from: SomeBranch, to: SomeBranch, count: Few, diameter: Thin)

// Any harness can be made by steps like these.
pub fn after(steps: [Step]) -> Harness {
  var made = with_example_lists([
    branch_of(trunk, "", none, 1200, []),
    branch_of(left, "", trunk, 605, []),
    branch_of(right, "", trunk, 400, []),
    branch_of(mirror, "", left, 300, []),
    branch_of(5, "", right, 1, []),
  ])

  for index, step in steps {
    match step {
      :add(from) => _ = made.add_branch(from)
      :rejoin(id, from) => made.change_branch(id, it => it.leaves_from = from)
      :remove(id) => _ = made.remove_branch(id)
      :route(from, goes_to, count, diameter) => made.change_branch(from, it => {
        it.wires.push(RoutedRow { id: index + 1, count, diameter: Mm(diameter), goes_to })
      })
    }
  }

  made
}
