// Tape is wound on the wires in a spiral. Its width and overlap are measured along the branch, so
// the little extra that a slanting turn covers is left out.
import ./geometry { hypotenuse }
import ./units { Mm, Thickness }

part proofs/tape

// Millimeters, in tenths of a micron. A whole percentage of a tape's width is exact in these.
pub type FineMm = Decimal(4)

pub type Meters = Decimal(2)
pub type BranchLength = Int where 1 <= it <= 100_000
pub type TapeWidth = Mm where 1 <= it <= 200

// A percentage of the tape's width. Below zero, it's the gap in an open spiral.
pub type Overlap = Int where -300 <= it <= 90

pub data Tape { width: TapeWidth, thickness: Thickness, overlap: Overlap }

pub data Wrap { turns: Int, length: Meters }

// Returns how far each turn moves along the branch.
pub fn Tape.pitch(self) -> FineMm {
  claim result > 0

  // What a turn shares with the next is exactly `overlap` percent of the width.
  spec width = @width.units * 100
  claim (width - result.units) * 100 == width * @overlap

  FineMm.units(@width.units * (100 - @overlap))
}

// Returns how many layers deep the tape lies where it's thickest.
pub fn Tape.layers(self) -> Int {
  claim result >= 1
  claim (result - 1) * (100 - @overlap) < 100 <= result * (100 - @overlap)

  100.ceil_div(100 - @overlap)
}

// Returns how much the tape adds to a bundle's diameter.
pub fn Tape.build_up(self) -> Mm {
  claim result >= 0
  claim result.units == 2 * @layers() * @thickness.units

  @thickness * (2 * @layers())
}

// Turns are numbered from 0, and a spot is in tenths of a micron along the branch.
spec fn Tape.covers(self, turn: Int, spot: Int) -> Bool {
  0 <= spot - turn * @pitch().units < @width.units * 100
}

// However many turns lie on a spot, the build-up allows for them, on both sides of the bundle.
pub proof fn build_up_is_enough(tape: Tape, spot: Int, first: Int, last: Int) {
  require tape.covers(first, spot) and tape.covers(last, spot)
  claim 2 * (last - first + 1) * tape.thickness.units <= tape.build_up().units

  // Both turns reach the spot, so they start less than a width apart.
  prove (last - first) * (100 - tape.overlap) < 100
}

// It isn't overstated, which would turn away a sleeve that fits. All the layers meet on one spot.
pub proof fn build_up_is_needed(tape: Tape) {
  spec spot = (tape.layers() - 1) * tape.pitch().units
  claim every turn in 0..tape.layers() { tape.covers(turn, spot) }
}

// Each turn is measured around the outside of the tape, and every step rounds up, so that a piece
// that's cut to this length doesn't run out.
pub fn Tape.wrap(self, taped_diameter: Mm, branch: BranchLength) -> Wrap {
  require taped_diameter >= 0

  // The turns reach the end of the branch, and one fewer wouldn't.
  claim (result.turns - 1) * @pitch().units < branch * 10_000 <= result.turns * @pitch().units

  // The tape is at least as long as the branch, and as its turns would be if they were plain rings.
  claim result.length.units * 10 >= branch
  claim result.length.units * 100_000_000 >= result.turns * (taped_diameter.units * 314_159)

  // It's enough for every turn of the spiral. Rounding adds less than a centimeter to the whole,
  // and a fifth of a micron to each turn.
  spec cut = result.length.units * 100_000
  claim @is_enough(cut, result.turns, taped_diameter)
  claim not @is_enough(cut - 100_000 - 2 * result.turns, result.turns, taped_diameter)

  turns = (branch * 10_000).ceil_div(@pitch().units)
  around = circumference(taped_diameter).units
  each_turn = hypotenuse(around, @pitch().units)
  length = Meters.units((turns * each_turn).ceil_div(100_000))

  prove each_turn * 1000 >= taped_diameter.units * 314_159

  // Each turn is rounded up twice, by less than a unit each time, and that adds up over the turns.
  spec exact = @turn_squared(taped_diameter)
  proof enough_for_all(113 * each_turn, exact, turns, 113 * length.units * 100_000)
  proof short_for_all(
    113 * (each_turn - 2),
    exact,
    turns,
    113 * (length.units * 100_000 - 100_000 - 2 * turns),
  )

  Wrap { turns, length }
}

// This says that length ≥ turns × √((πD)² + pitch²), in tenths of a micron and with π as 355/113.
// To keep to whole numbers, both sides are multiplied by 113 and squared.
spec fn Tape.is_enough(self, length: Int, turns: Int, diameter: Mm) -> Bool {
  length >= 0 and square(113 * length) >= square(turns) * @turn_squared(diameter)
}

spec fn Tape.turn_squared(self, diameter: Mm) -> Int {
  square(355 * 100 * diameter.units) + square(113 * @pitch().units)
}

spec fn square(n: Int) -> Int { n * n }

// 355/113 is just over π.
fn circumference(diameter: Mm) -> FineMm {
  FineMm.units((diameter.units * 100 * 355).ceil_div(113))
}
