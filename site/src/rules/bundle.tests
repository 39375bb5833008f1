const left = Point { x: -1000, y: 0 }

test "a row is centered, and as wide as its wires together" {
  bundle = Bundle.in_a_row([3, 2, 1])
  expect bundle.wires.map(wire => wire.at.x) == [-1500, 1000, 2500]
  expect bundle.diameter == 6
  expect Bundle.in_a_row([]).diameter == 0
}

test "a layout is measured by its farthest wire" {
  expect Bundle.at_centers([2, 1], [left, Point { x: 0, y: 2000 }])?.diameter == 5
}

test "a layout that has an overlap, or leaves a wire out, is refused" {
  expect Bundle.at_centers([2, 2], [left, Point { x: 999, y: 0 }]) is none
  expect Bundle.at_centers([2, 2], [left]) is none
}
