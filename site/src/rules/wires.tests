import ./units { Mm }

fn rows_of(entries: [(WireCount, WireDiameter)]) -> List<WireRow> {
  List.filled_by(entries.size, id => WireRow { id, count: entries[id].0, diameter: entries[id].1 })
}

test "no wires, one wire and two wires are exactly as wide as they must be" {
  expect pack([]).diameter == 0
  expect pack(rows_of([(1, 2.37), (0, 9)])).diameter == 2.37
  expect pack(rows_of([(1, 1.25), (1, 3)])).diameter == 4.25
}

// These are the tightest packings that are known of equal circles, in wire diameters.
test "equal wires come within 2% of the best known packing" {
  (count, ratio) = each((3, 2.154), (5, 2.701), (7, 3.0), (19, 4.863), (50, 7.947), (100, 11.082))
  found = F64(pack(rows_of([(count, 2)])).diameter) / 2.0
  expect ratio <= found <= ratio * 1.02
}

test "wires of 1 to 20 mm come within 3% of the best known packing" {
  rows = List.filled_by(20, id => WireRow { id, diameter: Mm(id + 1), count: 1 })
  expect 58.4 <= pack(rows).diameter <= 60.15
}

test "thin wires hide in the gaps between thick cables" {
  expect pack(rows_of([(2, 12), (40, 1.3)])).diameter == 24.01
  expect pack(rows_of([(3, 50), (60, 0.1)])).diameter == 107.74
}

test "the packing doesn't depend on how the wires are split into rows, or on their order" {
  expect pack(rows_of([(5, 1.3), (3, 2.1)])) == pack(rows_of([(3, 2.1), (1, 1.3), (4, 1.3)]))
}

test "a proposal that overlaps is passed over, however tight it is" {
  heaped = List.filled(3, Point { x: 0, y: 0 })
  expect tightest([2, 2, 2], [heaped]).diameter == 6
}

type Few = Int where 1 <= it <= 3

// Two equal wires fill half of their circle, and no set of circles has to do worse than that.
test "any mix fills about half of its circle or more" (entries: [(Few, WireDiameter); 3]) {
  set_time_limit(120s)
  bundle = pack(entries.map(((count, diameter)) => WireRow { id: 0, count, diameter }))
  squares = bundle.wires.sum(wire => wire.diameter.units.pow(2))
  expect squares * 100 >= 48 * (bundle.diameter.units - 1).pow(2)
}
