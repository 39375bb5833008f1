import ./units { WireDiameter }

fn sleeve(bore: Bore, id: Int = 0) -> Sleeve { Sleeve { id, name: "", bore, wall: 1 } }

// Two 5 mm wires are 10 mm across, and fill exactly half of a 10 mm bore.
fn pair() -> Bundle { Bundle.in_a_row([5, 5]) }

test "a sleeve with plenty of area is refused if it doesn't go around the bundle" {
  expect sleeve(9.99).verdict(pair(), Needs { tape: 0, fill_limit: 80 }) == :too_narrow
  expect sleeve(10).verdict(pair(), Needs { tape: 0, fill_limit: 80 }) == :fits
}

test "the tape has to go inside too" {
  expect sleeve(10.51).verdict(pair(), Needs { tape: 0.52, fill_limit: 80 }) == :too_narrow
  expect sleeve(10.52).verdict(pair(), Needs { tape: 0.52, fill_limit: 80 }) == :fits
}

test "a fill that's exactly at the limit isn't under it" {
  expect sleeve(10).fill(pair()) == 50
  expect sleeve(10).verdict(pair(), Needs { tape: 0, fill_limit: 50 }) == :too_full
  expect sleeve(10.01).verdict(pair(), Needs { tape: 0, fill_limit: 50 }) == :fits
}

test "the narrowest that fits is chosen from an unsorted list, and the first of a tie" {
  needs = Needs { tape: 0, fill_limit: 40 }
  list = [sleeve(20), sleeve(11), sleeve(12, id: 7), sleeve(8), sleeve(12, id: 3)]
  expect choose(list, pair(), needs) == sleeve(12, id: 7)
  expect choose([sleeve(11), sleeve(8)], pair(), needs) is none
  expect choose([], pair(), needs) is none
}

test "the least bore fits, and a hundredth less doesn't" (
  a: WireDiameter,
  b: WireDiameter,
  tape: Thickness,
  fill_limit: FillLimit,
) {
  (bundle, needs) = (Bundle.in_a_row([a, b]), Needs { tape, fill_limit })
  least = least_bore(bundle, needs)
  expect sleeve(least).verdict(bundle, needs) == :fits
  expect sleeve(least - 0.01).verdict(bundle, needs) != :fits
}
