import ./job_file

fn mine() -> Job {
  var job = example.branch()
  job.sleeves[0].name = "P-07"
  job
}

test "any one difference in a part number, a size, the order or the length needs a choice" {
  var file = mine()
  match each(0..10) {
    0 => file.sleeves[6].name = "ct-29"
    1 => file.sleeves[6].bore = 28.81
    2 => file.sleeves[6].wall = 2.01
    3 => file.sleeves.swap(5, 6)
    4 => file.sleeves.truncate(6)
    5 => file.grommets[6].name = "GR-36"
    6 => file.grommets[6].smallest = 28.01
    7 => file.grommets[6].largest = 35.01
    8 => file.grommets.swap(5, 6)
    else => file.add_grommet()
  }

  expect open(mine(), file, none) is none
}

test "editing just one list, even to empty it, makes both hers" {
  edited = each(Job { ..example.branch(), sleeves: [] }, Job { ..example.branch(), grommets: [] })
  expect open(edited, example.branch(), none) is none
}

// Removing a row leaves a gap in her ids, and a file's rows are numbered afresh.
test "the rows' ids make no difference" {
  var job = mine()
  _ = job.sleeves.remove(2)
  _ = job.grommets.remove(2)
  file = job_file.read(job_file.write(job))
  expect file != job and open(job, file, none) == file

  var retyped = example.branch()
  retyped.sleeves[6].id = 8
  expect open(retyped, file, none) == file
}
