fn grommet(smallest: Bore, largest: Bore) -> Grommet {
  Grommet { id: 0, name: "", smallest, largest }
}

test "a grommet's range includes both of its ends" {
  expect grommet(8, 12).verdict(7.99) == :too_loose
  expect grommet(8, 12).verdict(each(8, 12)) == :fits
  expect grommet(8, 12).verdict(12.01) == :too_tight
  expect grommet(12, 8).verdict(10) == :backward
}

test "the smallest that seals is chosen, and none if the list skips that size" {
  list = [grommet(9, 20), grommet(4, 7), grommet(8, 12)]
  expect choose(list, 10) == grommet(8, 12)
  expect choose(list, 7.5) is none
}

test "of two whose ranges end alike, the one that's listed first is chosen" {
  (wide, narrow) = (grommet(6, 12), grommet(9, 12))
  expect choose([grommet(9, 20), wide, narrow], 10) == wide
  expect choose([grommet(9, 20), narrow, wide], 10) == narrow
  expect choose([narrow, wide], 8) == wide
  expect choose([], 10) is none
}
