// How many rows were removed just before this one.
type Removed = Int where 0 <= it <= 30
type Dozen = List<(Removed, WireDiameter)> where it.size <= 12

test "among twelve sizes, two wires have the same color just when they're the same size" (
  sizes: Dozen,
  is_split: Bool,
) {
  var rows = List<WireRow>(), id = 0
  for (removed, diameter) in sizes {
    id += removed
    for _ in 0..(if is_split { 2 } else { 1 }) {
      id += 1
      rows.push(WireRow { id, diameter, count: 1 })
    }
  }

  for a in rows {
    for b in rows {
      expect (of(a.diameter, rows) == of(b.diameter, rows)) == (a.diameter == b.diameter)
    }
  }
}
