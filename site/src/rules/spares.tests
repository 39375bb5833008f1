import ./wires { WireRow }

// Two 6 mm wires leave a gap of 4 mm on each side.
fn pair() -> Bundle { Bundle.in_a_row([6, 6]) }

fn tube() -> Sleeve { Sleeve { id: 0, name: "", bore: 12, wall: 1 } }

test "spares go in the gaps, and the bundle doesn't grow" {
  spares = find(pair(), 3.9, 12, tube(), 100)
  expect (spares.wires.size, spares.stop) == (2, :no_gap)
  expect spares.filled.diameter == 12
}

// The pair fills 50% of the tube. One spare makes that 60.6%, and two make it 71.1%.
test "the fill limit stops spares that there's room for" {
  (limit, count, stop) =
    each((60, 0, Stop.fill_limit), (71, 1, Stop.fill_limit), (72, 2, Stop.no_gap))
  spares = find(pair(), 3.9, 12, tube(), limit)
  expect (spares.wires.size, spares.stop) == (count, stop)
}

// A third 6 mm wire rests on the pair 3√3 mm from the middle, so it needs 16.39 mm of room.
test "more room takes a spare that no gap does" {
  expect find(pair(), 6, 16.3, none, 100).wires.is_empty()
  expect find(pair(), 6, 16.4, none, 100).wires.size == 2
}

test "the count stops at 300, and says so" {
  spares = find(pair(), 0.1, each(12, 20), none, 100)
  expect (spares.wires.size, spares.stop) == (300, :stopped_counting)
}

// When spares could rest against the edge of their room, 5.47 mm took 12 and 5.48 mm took 11.
test "a hundredth more room doesn't cost a spare" {
  bundle = wires.pack([
    WireRow { id: 1, diameter: 3.52, count: 1 },
    WireRow { id: 2, diameter: 0.54, count: 4 },
  ])
  expect find(bundle, 0.77, each(5.47, 5.48), none, 100).wires.size == 11
}
