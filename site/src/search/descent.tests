test "it finds the bottom of Rosenbrock's curved valley" {
  var point: List<F64> = [-1.2, 1.0]
  minimize(edit point, 1e-8, 200, (at, edit gradient) => {
    (x, off_floor) = (at[0], at[1] - at[0] * at[0])
    gradient[0] = -2.0 * (1.0 - x) - 400.0 * x * off_floor
    gradient[1] = 200.0 * off_floor
    (1.0 - x) * (1.0 - x) + 100.0 * off_floor * off_floor
  })

  expect point.all(part => part.is_near(1.0, 1e-5))
}
