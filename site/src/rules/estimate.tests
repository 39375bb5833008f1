import ./units { WireDiameter }

// Both sides are squared, so that the answer is checked in whole numbers.
test "the estimate is factor × √Σd², to the nearest hundredth" (
  first: WireDiameter,
  others: List<WireDiameter>,
  factor: Factor,
) {
  diameters = others + [first]
  exact = factor.units.pow(2) * diameters.sum(it => it.units.pow(2))
  shown = diameter(Bundle.in_a_row(diameters), factor).units * 100
  expect (shown - 50).pow(2) <= exact <= (shown + 50).pow(2)
}
