// The arithmetic behind the claims about the tape's length.
part of tape

proof fn enough_for_all(turn: Int, exact: Int, turns: Int, length: Int) {
  require turn >= 0 and turns >= 1 and square(turn) >= exact and length >= turns * turn
  claim square(length) >= square(turns) * exact
}

proof fn short_for_all(turn: Int, exact: Int, turns: Int, length: Int) {
  require turns >= 1 and square(turn) < exact and length <= turns * turn
  claim length < 0 or square(length) < square(turns) * exact

  if length >= 0 { square_grows(length, turns * turn) }
}

proof fn square_grows(less: Int, more: Int) {
  require 0 <= less <= more
  claim square(less) <= square(more)
}
