test "headings and blank lines are skipped, and either decimal mark will do" {
  expect read_sleeves("Part\tBore\tWall\r\nA 1\t6.8\t1\r\n\r\n\t9,9\t0\r\n") == [
    Sleeve { id: 1, name: "A 1", bore: 6.8, wall: 1 },
    Sleeve { id: 2, name: "", bore: 9.9, wall: 0 },
  ]
  expect read_grommets("G\t3\t7") == [Grommet { id: 1, name: "G", smallest: 3, largest: 7 }]
}

test "a bad line is named, and isn't taken for a heading" {
  bad = each("B\t0\t1", "B\t5", "B\t5\t1\t2", "B\t5 mm\t1 mm", "B\t\t", "B\t5\t-1")
  expect read_sleeves("A\t5\t1\n\n{bad}") fails Problem.bad_line(3)
  expect read_sleeves("{bad}\nA\t5\t1") fails Problem.bad_line(1)
}

test "an empty paste is refused" {
  expect read_grommets(each("", "Part\tFrom\tTo")) fails Problem.no_rows
}

test "a first part whose sizes didn't come through isn't dropped as a heading" {
  expect read_sleeves("CT-07\t#N/A\t#N/A\nCT-10\t9.9\t1.2") fails Problem.bad_line(1)
}

test "every numbered part is either in the list or named as a bad line, wherever it comes" {
  cells = ["5", "6,5", "", "TBD", "#N/A", "-", "½"]
  for first in cells {
    for second in cells {
      for at in 0..3 {
        var lines: List<Text> = ["CT-10\t9.9\t1.2", "CT-13\t12.7\t1.3"]
        lines.insert(at, "CT-07\t{first}\t{second}")
        if cells[..2].has(first) and cells[..2].has(second) {
          expect read_sleeves(lines.join("\n"))[at].name == "CT-07"
          expect read_grommets(lines.join("\n"))[at].name == "CT-07"
        } else {
          expect read_sleeves(lines.join("\n")) fails Problem.bad_line(line) and line == at + 1
          expect read_grommets(lines.join("\n")) fails Problem.bad_line(line) and line == at + 1
        }
      }
    }
  }
}

table Space           | text: Str {
  ordinary            | " "
  no_break            | "\u{a0}"
  narrow              | "\u{202f}"
  figure              | "\u{2007}"
  wide                | "\u{3000}"
  zero_width_no_break | "\u{feff}"
}

test "spaces of any kind around any cells make no difference" (around: [List<Space>; 12]) {
  cells = ["CT 07", "6,8", "1.20", "", "9.9", "2"]
  spaces = around.map(run => run.map(space => Text(space.text)).join(""))
  padded = List.filled_by(6, at => "{spaces[2 * at]}{cells[at]}{spaces[2 * at + 1]}")
  text = padded.chunks(3).map(line => line.join("\t")).join("\n")
  plain = "CT 07\t6,8\t1.20\n\t9.9\t2"
  expect read_sleeves(text) == read_sleeves(plain) and read_grommets(text) == read_grommets(plain)
}
