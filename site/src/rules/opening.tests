import ./harness_file

fn mine() -> Harness {
  var edited = example.harness()
  edited.lists.sleeves[0].name = "P-07"
  edited
}

test "any one difference in a part number, a size, the order or the length needs a choice" {
  var file = mine()
  match each(0..10) {
    0 => file.lists.sleeves[6].name = "ct-29"
    1 => file.lists.sleeves[6].bore = 28.81
    2 => file.lists.sleeves[6].wall = 2.01
    3 => file.lists.sleeves.swap(5, 6)
    4 => file.lists.sleeves.truncate(6)
    5 => file.lists.grommets[6].name = "GR-36"
    6 => file.lists.grommets[6].smallest = 28.01
    7 => file.lists.grommets[6].largest = 35.01
    8 => file.lists.grommets.swap(5, 6)
    else => file.lists.add_grommet()
  }

  expect open(mine(), file, none) is none
}

test "editing just one list, even to empty it, makes both hers" {
  var edited = example.harness()
  if each(true, false) { edited.lists.sleeves.clear() } else { edited.lists.grommets.clear() }
  expect open(edited, example.harness(), none) is none
}

// Removing a row leaves a gap in her ids, and a file's rows are numbered afresh.
test "the rows' ids make no difference" {
  var hers = mine()
  _ = hers.lists.sleeves.remove(2)
  _ = hers.lists.grommets.remove(2)
  file = harness_file.read(harness_file.write(hers))
  expect file != hers and open(hers, file, none) == file

  var retyped = example.harness()
  retyped.lists.sleeves[6].id = 8
  expect open(retyped, file, none) == file
}
