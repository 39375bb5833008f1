import ./harnesses { branch_of }
import ./rules/branch { BranchId, RoutedRow }
import ./rules/units { Mm }

// How many rows were removed just before this one.
type Removed = Int where 0 <= it <= 30
type Dozen = List<(Removed, WireDiameter)> where it.size <= 12

test "among twelve sizes, two wires have the same color just when they're the same size" (
  sizes: Dozen,
  is_split: Bool,
) {
  var rows = List<WireRow>(), id = 0
  for (removed, diameter) in sizes {
    id += removed
    for _ in 0..(if is_split { 2 } else { 1 }) {
      id += 1
      rows.push(WireRow { id, diameter, count: 1 })
    }
  }

  // That holds however many other sizes the rest of the harness has.
  others = List.filled_by(each(0, 13), at => WireRow { id: at, diameter: Mm(at + 1), count: 1 })
  palette = Palette.of([entered_in(1, others), entered_in(2, rows)], rows)
  for a in rows {
    for b in rows {
      expect (palette.color(a.diameter) == palette.color(b.diameter)) == (a.diameter == b.diameter)
    }
  }
}

fn entered_in(id: BranchId, rows: [WireRow]) -> Branch {
  wires =
    rows.map(it => RoutedRow { id: it.id, diameter: it.diameter, count: it.count, goes_to: id })
  Branch { ..branch_of(id, "", none, 1, []), wires }
}

type OneOfTwelve = Int where 1 <= it <= 12

test "with twelve sizes in a harness, each has its own color in every branch" (
  drawn: [List<OneOfTwelve>; 3],
) {
  every_size = List.filled_by(12, at => 12 - at)
  lists = (drawn.map(it => it.map(size => Int(size))) + [every_size]).map(sizes => {
    sizes.map(size => WireRow { id: size, diameter: Mm(size), count: 1 })
  })

  branches = List.filled_by(4, at => entered_in(at + 1, lists[at]))
  whole = Palette.of(branches, lists[3])
  expect Set.of(lists[3].map(row => "{whole.color(row.diameter)}")).size == 12
  for rows in lists {
    palette = Palette.of(branches, rows)
    for row in rows {
      expect palette.color(row.diameter) == whole.color(row.diameter)
    }
  }
}
