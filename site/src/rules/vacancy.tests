import ./bundle { Bundle }

// By Descartes' theorem, the gap on each side of two 6 mm wires in a 12 mm circle is 4 mm across.
test "a gap is found even when just one point can be its center" {
  pair = Bundle.in_a_row([6, 6])
  expect has_gap(pair.wires, 4, 12)
  expect not has_gap(pair.wires, 4.01, 12)
}

test "an empty room is a gap of its own size" {
  expect has_gap([], 5, 5)
  expect not has_gap([], 5.01, 5)
}

// This takes the most halving, since the whole ring is all but a gap.
test "the ring around the thickest wire is measured exactly" {
  cable = Bundle.in_a_row([50])
  expect has_gap(cable.wires, 50, 150)
  expect not has_gap(cable.wires, 50, 149.99)
}
