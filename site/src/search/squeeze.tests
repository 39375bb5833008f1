import ../rules/bundle { Bundle }

// Three 10 mm wires in a triangle need 10 × (1 + 2 / √3) = 21.547 mm.
test "three scattered wires are drawn into a triangle" {
  scattered = [Point { x: 0, y: 0 }, Point { x: 40_000, y: 0 }, Point { x: 15_000, y: 30_000 }]
  var layout = Layout([10, 10, 10], scattered)
  for pressure in [1e-1, 1e-3, 1e-6] { layout.squeeze(pressure, 200) }
  expect Bundle.at_centers([10, 10, 10], layout.centers())?.diameter == 21.55
}

test "wires that were pressed into each other come out apart" {
  var layout = Layout([3, 1], [Point { x: -2000, y: 0 }, Point { x: 2000, y: 10 }])
  layout.squeeze(1.0, 200)
  expect Bundle.at_centers([3, 1], layout.centers()) is not none
}
