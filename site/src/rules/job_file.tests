import ../example

test "a job reads back as it was written" {
  written = Job { ..example.branch(), name: "Puerta “A”", seat: :on_tape, fill_limit: 55 }
  expect read(write(written)) == written
}

test "other files are refused, and so is a size that couldn't have been entered" {
  expect read(each("", `{}`, `{"name":"x"}`, `{"harness_branch":{"fill_limit":0}}`)) is none
}

test "rows that share an id are told apart" {
  twice = write(Job { wires: List.filled(2, example.branch().wires[0]) })
  expect read(twice)?.wires.map(row => row.id) == [1, 2]
}
