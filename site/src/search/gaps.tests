import ../rules/bundle { Bundle }

test "the first wire goes in the middle, and six more close a ring around it" {
  centers = find([], 2, 7)
  expect centers[0] == Point { x: 0, y: 0 }
  expect Bundle.at_centers([2, 2, 2, 2, 2, 2, 2], centers)?.diameter == 6.01
}

// By Descartes' theorem, the gap on each side of two 6 mm wires in a 12 mm circle is 4 mm across.
test "a gap takes a wire that's just smaller than it, and none that's larger" {
  pair = Bundle.in_a_row([6, 6])
  expect find(pair.wires, 3.99, 10, wall: 12).size == 2
  expect find(pair.wires, 4.01, 10, wall: 12).is_empty()
  expect find(pair.wires, 20, 10, wall: 12).is_empty()
}

test "wires are found around one that's alone in the middle of a tube" {
  expect find(Bundle.in_a_row([2]).wires, 2, 10, wall: 6.05).size == 6
}

// The 10 mm wire is 1 mm off center, so a 2 mm one on its inner side needs 12 mm of room.
test "going outward finds a gap that has no corners, and stops at the edge of its room" {
  cable = Wire { diameter: 10, at: Point { x: 0, y: 1000 } }
  expect outward([cable], 2, 10, 12.01) == [Point { x: 0, y: -5001 }]
  expect outward([cable], 2, 10, 11.99).is_empty()
}

type Ordinary = Mm where 1 <= it <= 4

test "no place overlaps, and a scan of the tube finds none left" (
  sizes: [Ordinary; 3],
  diameter: Ordinary,
) {
  var bundle = Bundle.in_a_row([sizes[0], sizes[1], sizes[2]])
  wall = bundle.diameter + 1
  centers = find(bundle.wires, diameter, 1000, wall: wall)
  for at in centers { expect bundle.add(Wire { diameter, at }) }

  expect bundle.diameter <= wall

  // The probe is a hair thicker, since the search may miss a place that fits to the micron.
  reach = radius_in_microns(wall)
  for x in -reach..reach by 150 {
    for y in -reach..reach by 150 {
      probe = Wire { diameter: diameter + 0.01, at: Point { x, y } }
      expect bundle.wires.any(wire => wire.overlaps(probe)) or probe.enclosing_diameter() > wall
    }
  }
}
