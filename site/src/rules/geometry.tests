fn wire(diameter: WireDiameter, x: Int, y: Int) -> Wire { Wire { diameter, at: Point { x, y } } }

test "wires that touch don't overlap, but a micron closer they do" {
  expect not wire(4, 0, 0).overlaps(wire(6, 3000, 4000))
  expect wire(4, 0, 0).overlaps(wire(6, 3000, 3999))
  expect wire(10, 0, 0).overlaps(wire(1, 0, 0))
}

test "the circle around a wire is rounded up to a hundredth of a millimeter" {
  expect wire(2, 0, 0).enclosing_diameter() == 2
  expect wire(2, -3000, 4000).enclosing_diameter() == 12
  expect wire(2, -3000, 4001).enclosing_diameter() == 12.01
}
