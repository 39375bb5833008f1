// Tightens a layout as a cable tie would. The wires are treated as slightly soft, and a ring
// presses on them until they've slid as close as they can.
import ./descent
import ../rules/geometry { Point }
import ../rules/units { WireDiameter, radius_in_microns }

// Each wire is taken to be this many microns fatter, so that rounding its center makes no overlap.
const padding = 0.75

// Only pairs of wires that were within this distance of touching are tested for contact.
const nearby = 0.6

// Lengths are in typical radii, which are `unit` microns each, so that the same pressures suit any
// size of wire. `state` has the x and y of each wire in turn, and then the radius of the ring.
pub type Layout { unit: F64, radii: List<F64>, state: List<F64> }

pub fn Layout.new(diameters: [WireDiameter], centers: [Point]) -> Layout {
  require centers.size == diameters.size > 0

  radii = diameters.map(diameter => F64(radius_in_microns(diameter)) + padding)
  unit = radii.sum() / F64(radii.size)
  state = centers.flat_map(at => [F64(at.x) / unit, F64(at.y) / unit])
  var layout = Layout { unit, radii: radii.map(radius => radius / unit), state }
  layout.state.push(layout.radius())
  layout
}

pub fn Layout.centers(self) -> List<Point> {
  factor = @spread() * @unit
  List.filled_by(
    @radii.size,
    i => Point.nearest(@state[2 * i] * factor, @state[2 * i + 1] * factor),
  )
}

// Returns the radius that the layout has once its wires are hard again.
pub fn Layout.radius(self) -> F64 {
  spread = @spread()
  var farthest = 0.0
  for i, radius in @radii {
    farthest = max(farthest, length(@state[2 * i], @state[2 * i + 1]) * spread + radius)
  }

  farthest
}

// Returns how much the whole layout has to be stretched so that no two wires overlap.
fn Layout.spread(self) -> F64 {
  var squared = 1.0
  for j in 0..@radii.size {
    for i in 0..j {
      reach = @radii[i] + @radii[j]
      apart = distance_squared(@state, i, j)
      if apart * squared < reach * reach { squared = reach * reach / apart }
    }
  }

  squared.sqrt()
}

pub fn Layout.swap(edit self, i: Int, j: Int) {
  @state.swap(2 * i, 2 * j)
  @state.swap(2 * i + 1, 2 * j + 1)
}

pub fn Layout.nudge(edit self, i: Int, dx: F64, dy: F64) {
  @state[2 * i] += dx
  @state[2 * i + 1] += dy
}

// Lets the wires settle under this pressure. Returns a count of the work that it took.
pub fn Layout.squeeze(edit self, pressure: F64, max_steps: Int) -> ignorable Int {
  radii = copy @radii
  var neighbors = Neighbors.of(radii, @state)
  var work = 0
  descent.minimize(edit @state, pressure / 1000.0, max_steps, (state, edit gradient) => {
    if neighbors.are_stale(state) { neighbors = Neighbors.of(radii, state) }
    work += state.size + neighbors.pairs.size
    gradient.fill(0.0)
    contact_energy(radii, neighbors.pairs, state, edit gradient)
      + ring_energy(radii, pressure, state, edit gradient)
  })

  work
}

// The pairs of wires that were near each other in the state `seen`.
data Neighbors { pairs: List<(Int, Int)>, seen: List<F64> }

fn Neighbors.of(radii: [F64], state: [F64]) -> Neighbors {
  var pairs = List<(Int, Int)>()
  for j in 0..radii.size {
    for i in 0..j {
      reach = radii[i] + radii[j] + nearby
      if distance_squared(state, i, j) < reach * reach { pairs.push((i, j)) }
    }
  }

  Neighbors { pairs, seen: state }
}

// Two wires that each move diagonally by a third of the margin still can't close it.
fn Neighbors.are_stale(self, state: [F64]) -> Bool {
  state.size.any_below(i => (state[i] - @seen[i]).abs() > nearby / 3.0)
}

fn contact_energy(radii: [F64], pairs: [(Int, Int)], state: [F64], edit gradient: [F64]) -> F64 {
  var energy = 0.0
  for (i, j) in pairs {
    (dx, dy) = (state[2 * i] - state[2 * j], state[2 * i + 1] - state[2 * j + 1])
    distance = length(dx, dy)
    dent = radii[i] + radii[j] - distance
    if dent <= 0.0 { continue }

    energy += dent * dent
    push = 2.0 * dent / max(distance, 1e-12)
    gradient[2 * i] -= push * dx
    gradient[2 * i + 1] -= push * dy
    gradient[2 * j] += push * dx
    gradient[2 * j + 1] += push * dy
  }

  energy
}

fn ring_energy(radii: [F64], pressure: F64, state: [F64], edit gradient: [F64]) -> F64 {
  ring = state.size - 1
  var energy = pressure * state[ring]
  gradient[ring] += pressure
  for i, radius in radii {
    distance = length(state[2 * i], state[2 * i + 1])
    dent = distance + radius - state[ring]
    if dent <= 0.0 { continue }

    energy += dent * dent
    push = 2.0 * dent / max(distance, 1e-12)
    gradient[2 * i] += push * state[2 * i]
    gradient[2 * i + 1] += push * state[2 * i + 1]
    gradient[ring] -= 2.0 * dent
  }

  energy
}

fn distance_squared(state: [F64], i: Int, j: Int) -> F64 {
  (dx, dy) = (state[2 * i] - state[2 * j], state[2 * i + 1] - state[2 * j + 1])
  dx * dx + dy * dy
}

// Every machine rounds a square root in the same way, so this is used in place of `hypot`.
fn length(x: F64, y: F64) -> F64 { (x * x + y * y).sqrt() }
