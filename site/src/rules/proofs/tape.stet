// The arithmetic behind the claims about the tape's length.
part of tape

// Rounding up the circumference, and then the hypotenuse, adds less than one unit each time.
proof fn turn_is_close(exact_around: Int, around: Int, along: Int, turn: Int) {
  require 0 <= exact_around <= 113 * around < exact_around + 113
  require along >= 2 and turn >= 1
  require square(turn - 1) < square(around) + square(along) <= square(turn)

  spec exact = square(exact_around) + square(113 * along)
  claim turn >= 2
  claim square(113 * turn) >= exact
  claim square(113 * (turn - 2)) < exact

  square_grows(exact_around, 113 * around)
  prove around < turn
  if around > 0 { square_grows(113 * (around - 1), exact_around) }
}

proof fn enough_for_all(turn: Int, exact: Int, turns: Int, length: Int) {
  require turn >= 0 and turns >= 1 and square(turn) >= exact and length >= turns * turn
  claim square(length) >= square(turns) * exact

  square_grows(turns * turn, length)
  mul_monotonic(exact, square(turn), square(turns))
}

proof fn short_for_all(turn: Int, exact: Int, turns: Int, length: Int) {
  require turns >= 1 and square(turn) < exact and length <= turns * turn
  claim length < 0 or square(length) < square(turns) * exact

  if length >= 0 { square_grows(length, turns * turn) }
  mul_monotonic(square(turn) + 1, exact, square(turns))
}

proof fn square_grows(less: Int, more: Int) {
  require 0 <= less <= more
  claim square(less) <= square(more)
}
