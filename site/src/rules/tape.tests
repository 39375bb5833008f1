import math

fn vinyl(overlap: Overlap) -> Tape { Tape { width: 19, thickness: 0.13, overlap } }

// 1000 / 9.5 is 105.3 turns, and each of 106 takes √((10π)² + 9.5²) = 32.821 mm.
test "half-lapped tape on a meter of 10 mm bundle" {
  expect vinyl(50).wrap(10, 1000) == Wrap { turns: 106, length: 3.48 }
}

// Each turn takes √((20π)² + 19²) = 65.642 mm.
test "a branch that ends on a whole turn takes no extra one" {
  expect vinyl(0).wrap(20, 190) == Wrap { turns: 10, length: 0.66 }
  expect vinyl(0).wrap(20, 191) == Wrap { turns: 11, length: 0.73 }
}

// The pitch is 12.7635 mm, so 38 turns go 485.013 mm. At 12.763 mm they'd fall short.
test "a pitch that isn't a whole number of microns takes no extra turn" {
  tape = Tape { width: 19.05, thickness: 0.13, overlap: 33 }
  expect tape.wrap(10, 485) == Wrap { turns: 38, length: 1.29 }
}

// The pitch is 38 mm, and each turn takes 49.305 mm.
test "an open spiral takes less" {
  expect vinyl(-100).wrap(10, 1000) == Wrap { turns: 27, length: 1.34 }
}

test "any overlap makes a second layer, and more than half makes a third" {
  (overlap, layers) = each((-300, 1), (0, 1), (1, 2), (50, 2), (51, 3), (67, 4), (90, 10))
  expect vinyl(overlap).layers() == layers
}

test "the tape adds its layers to both sides of the bundle" { expect vinyl(50).build_up() == 0.52 }

type Taped = Mm where 0.1 <= it <= 2000

test "any tape agrees with the formula, worked in floats with the real π" (
  tape: Tape,
  diameter: Taped,
  branch: BranchLength,
) {
  pitch = F64(tape.width) * (1.0 - F64(tape.overlap) / 100.0)

  // A float may land a hair over a whole number of turns.
  turns = (F64(branch) / pitch - 1e-8).ceil()
  meters = turns * (math.pi * F64(diameter)).hypot(pitch) / 1000.0

  wrap = tape.wrap(diameter, branch)
  expect F64(wrap.turns) == turns

  // This is the rounding that's claimed, and 355/113 is over π by 85 parts in a billion.
  expect meters <= F64(wrap.length) < meters * (1.0 + 85e-9) + 0.01 + turns * 0.2e-6
}
