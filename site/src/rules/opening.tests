import ./harness_file
import ../harnesses { doors, left, pick, picked_doors, picks_of }

fn mine() -> Harness {
  var edited = example.harness()
  edited.change_lists(lists => lists.sleeves[0].name = "P-07")
  edited
}

// Her harness is in a file, so only the lists can need a question. Returns none if she's asked it.
fn open_filed(hers: Harness, file: Harness, choice: Choice?) -> Harness? {
  consent = choice.map(it => Consent { choice: it, gives_up_harness: false })
  if open(hers, hers, file, consent) is :opened(opened) { opened } else { none }
}

test "any one difference in a part number, a size, the order or the length needs a choice" {
  var lists = copy mine().lists
  match each(0..10) {
    0 => lists.sleeves[6].name = "ct-29"
    1 => lists.sleeves[6].bore = 28.81
    2 => lists.sleeves[6].wall = 2.01
    3 => lists.sleeves.swap(5, 6)
    4 => lists.sleeves.truncate(6)
    5 => lists.grommets[6].name = "GR-36"
    6 => lists.grommets[6].smallest = 28.01
    7 => lists.grommets[6].largest = 35.01
    8 => lists.grommets.swap(5, 6)
    else => lists.add<Grommet>()
  }

  expect open_filed(mine(), mine().with_lists(lists), none) is none
}

test "editing just one list, even to empty it, makes both hers" {
  var edited = example.harness()
  is_sleeves = each(true, false)
  edited.change_lists(lists => if is_sleeves {
    lists.sleeves.clear()
  } else {
    lists.grommets.clear()
  })

  expect open_filed(edited, example.harness(), none) is none
}

// Removing a row leaves a gap in her ids, and a file's rows are numbered afresh.
test "the rows' ids make no difference" {
  var hers = mine()
  hers.change_lists(lists => _ = lists.sleeves.remove(2))
  hers.change_lists(lists => _ = lists.grommets.remove(2))
  file = harness_file.read(harness_file.write(hers))
  expect file != hers and open_filed(hers, file, none) == file

  var retyped = example.harness()
  retyped.change_lists(lists => lists.sleeves[6].id = 8)
  expect open_filed(retyped, file, none) == file
}

test "a pick with no part number is only lost if the file's lists are set aside for different ones" {
  var file = doors()
  file.change_lists(lists => lists.sleeves[4].name = "")
  pick(edit file, left, 5)
  expect open_filed(mine(), file, :files_lists) == file and open_filed(file, file, none) == file
  expect open_filed(mine(), file, :my_lists).map(picks_of) == some([none, none, none, none])

  // Another tab can make her lists the same as the file's while she's being asked.
  expect open_filed(file, file, :my_lists) == file
}

fn is_warned(hers: Harness, filed: Harness) -> Bool {
  question(hers, filed, example.harness()).about_harness
}

test "any one change to a branch since it was saved is warned of" {
  var hers = picked_doors()
  change = each(0..9)
  hers.change_branch(if change < 4 { harnesses.mirror } else { left }, it => match change {
    0 => it.wires[0].diameter = 4.01
    1 => it.wires[0].count = 0
    2 => it.wires[0].goes_to = left
    3 => it.leaves_from = harnesses.right
    4 => it.add_wire_row()
    5 => it.name = "left"
    6 => it.settings.tape.overlap = 51
    7 => it.settings.picked_sleeve = none
    else => it.settings.picked_sleeve = 6
  })

  expect is_warned(hers, picked_doors()) and not is_warned(hers, hers)
}

test "her own file has her branches, though it numbers their rows and picks afresh" {
  var hers = picked_doors()
  hers.change_lists(lists => _ = lists.sleeves.remove(0))
  hers.change_branch(harnesses.trunk, it => _ = it.wires.remove(0))
  file = harness_file.read(harness_file.write(hers))
  expect picks_of(file) != picks_of(hers) and not is_warned(hers, file)
  expect open(hers, example.harness(), file, none) == :opened(file)
}

test "a pick goes by its part number, and by its sizes too if that's blank or shared" {
  var hers = picked_doors()
  hers.change_lists(lists => lists.sleeves[4].bore = 18)
  expect not is_warned(hers, picked_doors())

  name = each("", "CT-17")
  hers.change_lists(lists => (lists.sleeves[4].name, lists.sleeves[6].name) = (name, name))
  filed = copy hers
  expect not is_warned(hers, filed)
  hers.change_lists(lists => _ = lists.sleeves.remove(4))
  pick(edit hers, left, 7)
  expect is_warned(hers, filed)
}
