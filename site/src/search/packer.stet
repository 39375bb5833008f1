// Searches for a tight layout. Its random numbers have a fixed seed, and it stops after a fixed
// amount of work and not of time, so the same wires always get the same answer.
import random { Rng }
import ./gaps
import ./squeeze { Layout }
import ../rules/geometry { Point, Wire }
import ../rules/units { WireDiameter }

const seed = 1
const max_trials = 150
const max_work = 4_000_000

// Returns some layouts to choose from, each as a center for every wire. They're best if the
// thickest wires come first.
export fn propose(diameters: List<WireDiameter>) -> List<List<Point>> {
  if diameters.size < 3 { return [] }

  stacked = stack(diameters, core(diameters))
  [stacked, tighten(diameters, stacked)]
}

// Thick cables hardly move through a crowd of thin wires, so they're packed by themselves first.
fn core(diameters: [WireDiameter]) -> List<Point> {
  first_thin = diameters.find_where(diameter => diameter * 4 < diameters[0]) else return []
  cables = diameters[..first_thin]
  tighten(cables, stack(cables, []))
}

// The first wires are at `placed`. Each of the others goes into the innermost gap that takes it.
fn stack(diameters: [WireDiameter], placed: [Point]) -> List<Point> {
  var wires = List.filled_by(placed.size, i => Wire { diameter: diameters[i], at: placed[i] })
  while diameters.get(wires.size) is some(diameter) {
    rest = diameters[wires.size..]
    centers = gaps.find(wires, diameter, rest.find_where(other => other != diameter) else rest.size)
    if centers.is_empty() { panic("there's always room on the outside of a bundle") }
    for at in centers { wires.push(Wire { diameter, at }) }
  }

  wires.map(wire => wire.at)
}

// Disturbs the best layout so far and squeezes it again, over and over.
fn tighten(diameters: [WireDiameter], centers: [Point]) -> List<Point> {
  var rng = random.new(seed)
  var best = Layout(diameters, centers)
  var work = settle(edit best)
  var best_radius = best.radius()
  for _ in 0..min(max_trials, 10 * diameters.size) {
    if work > max_work { break }

    var trial = copy best
    disturb(edit trial, diameters, edit rng)
    work += settle(edit trial)
    radius = trial.radius()
    if radius < best_radius * 0.9999 { (best, best_radius) = (trial, radius) }
  }

  for pressure in [1e-3, 1e-4, 1e-5] { best.squeeze(pressure, 400) }
  best.centers()
}

// A hard squeeze lets wires slip past each other, and gentler ones then take the dents out.
fn settle(edit layout: Layout) -> Int {
  layout.squeeze(1.0, 80) + layout.squeeze(0.1, 80) + layout.squeeze(0.01, 80)
}

// Swaps two wires of different sizes, or else shakes them all.
fn disturb(edit layout: Layout, diameters: [WireDiameter], edit rng: Rng) {
  (i, j) = (rng.below(diameters.size), rng.below(diameters.size))
  is_swap = diameters[i] != diameters[j]
  if is_swap { layout.swap(i, j) }

  reach = if is_swap { 0.2 } else { 2.0 + 2.0 * rng.float() }
  for wire in 0..diameters.size {
    layout.nudge(wire, (rng.float() - 0.5) * reach, (rng.float() - 0.5) * reach)
  }
}
