import ../harnesses { doors, left, pick, picks_of }
import ./harness_file

fn mine() -> Harness {
  var edited = example.harness()
  edited.change_lists(lists => lists.sleeves[0].name = "P-07")
  edited
}

// Her harness is in a file, so only the lists can need a question.
fn open_filed(hers: Harness, file: Harness, choice: Choice?) -> Harness? {
  open(hers, hers, file, Consent { choice })
}

test "any one difference in a part number, a size, the order or the length needs a choice" {
  var lists = copy mine().lists
  match each(0..10) {
    0 => lists.sleeves[6].name = "ct-29"
    1 => lists.sleeves[6].bore = 28.81
    2 => lists.sleeves[6].wall = 2.01
    3 => lists.sleeves.swap(5, 6)
    4 => lists.sleeves.truncate(6)
    5 => lists.grommets[6].name = "GR-36"
    6 => lists.grommets[6].smallest = 28.01
    7 => lists.grommets[6].largest = 35.01
    8 => lists.grommets.swap(5, 6)
    else => lists.add_grommet()
  }

  expect open_filed(mine(), mine().with_lists(lists), none) is none
}

test "editing just one list, even to empty it, makes both hers" {
  var edited = example.harness()
  is_sleeves = each(true, false)
  edited.change_lists(lists => if is_sleeves {
    lists.sleeves.clear()
  } else {
    lists.grommets.clear()
  })

  expect open_filed(edited, example.harness(), none) is none
}

// Removing a row leaves a gap in her ids, and a file's rows are numbered afresh.
test "the rows' ids make no difference" {
  var hers = mine()
  hers.change_lists(lists => _ = lists.sleeves.remove(2))
  hers.change_lists(lists => _ = lists.grommets.remove(2))
  file = harness_file.read(harness_file.write(hers))
  expect file != hers and open_filed(hers, file, none) == file

  var retyped = example.harness()
  retyped.change_lists(lists => lists.sleeves[6].id = 8)
  expect open_filed(retyped, file, none) == file
}

test "a pick with no part number is only lost if the file's lists are set aside for different ones" {
  var file = doors()
  file.change_lists(lists => lists.sleeves[4].name = "")
  pick(edit file, left, 5)
  expect open_filed(mine(), file, :files_lists) == file and open_filed(file, file, none) == file
  expect open_filed(mine(), file, :my_lists).map(picks_of) == some([none, none, none, none])

  // Another tab can make her lists the same as the file's while she's being asked.
  expect open_filed(file, file, :my_lists) == file
}
