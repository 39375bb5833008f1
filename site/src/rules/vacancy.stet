// Decides whether a bundle has a gap left. The search for gaps works in floats and isn't proved, so
// the page only says that there's none when this agrees.
import ./geometry { Point, Wire }
import ./units { Mm, radius_in_microns }

// A circle of this diameter, centered here, is within `room` and cuts into no wire.
pub spec fn is_gap(at: Point, diameter: Mm, wires: [Wire], room: Mm) -> Bool {
  slack = 5 * (room.units - diameter.units)
  slack >= 0
    and at.x * at.x + at.y * at.y <= slack * slack
    and every wire in wires { is_clear(at, diameter, wire) }
}

spec fn is_clear(at: Point, diameter: Mm, wire: Wire) -> Bool {
  reach = 5 * (diameter.units + wire.diameter.units)
  distance_squared(at, wire.at) >= reach * reach
}

spec fn distance_squared(a: Point, b: Point) -> Int {
  (a.x - b.x) * (a.x - b.x) + (a.y - b.y) * (a.y - b.y)
}

pub fn has_gap(wires: [Wire], diameter: Mm, room: Mm) -> Bool {
  claim if not result {
    every at: Point { not is_gap(at, diameter, wires, room) }
  }

  slack = radius_in_microns(room - diameter)
  if slack < 0 { return false }

  across = Span { low: -slack, high: slack }
  Patch { x: across, y: across }.has_gap(wires, diameter, room)
}

// The whole microns from `low` to `high`, including both.
data Span { low: Int, high: Int } where low <= high

// A rectangle of places for a gap's center.
data Patch { x: Span, y: Span }

spec fn Patch.has(self, at: Point) -> Bool {
  @x.low <= at.x <= @x.high and @y.low <= at.y <= @y.high
}

// Halves the patch until each piece is outside the room, blocked by one wire, or clear of them all.
// A piece that's a single point is always one of those.
fn Patch.has_gap(self, wires: [Wire], diameter: Mm, room: Mm) -> Bool {
  claim if not result {
    every at: Point {
      if @has(at) { not is_gap(at, diameter, wires, room) }
    }
  }

  slack = radius_in_microns(room - diameter)
  if @nearest_squared(Point { x: 0, y: 0 }) > slack * slack { return false }

  near = wires.filter(wire => @nearest_squared(wire.at) < reach_squared(wire, diameter))
  if near.is_empty() { return true }
  if near.any(wire => @is_blocked_by(wire, diameter)) { return false }

  (first, second) = @halves()
  first.has_gap(near, diameter, room) or second.has_gap(near, diameter, room)
}

fn Patch.halves(self) -> (Patch, Patch) {
  claim every at: Point { @has(at) == (result.0.has(at) or result.1.has(at)) }

  if @x.high - @x.low > @y.high - @y.low {
    (left, right) = @x.halves()
    return (Patch { x: left, y: @y }, Patch { x: right, y: @y })
  }

  (upper, lower) = @y.halves()
  (Patch { x: @x, y: upper }, Patch { x: @x, y: lower })
}

fn Patch.is_blocked_by(self, wire: Wire, diameter: Mm) -> Bool {
  claim if result {
    every at: Point {
      if @has(at) { not is_clear(at, diameter, wire) }
    }
  }

  @x.farthest_squared(wire.at.x) + @y.farthest_squared(wire.at.y) < reach_squared(wire, diameter)
}

fn Patch.nearest_squared(self, to: Point) -> Int {
  claim every at: Point {
    if @has(at) { distance_squared(at, to) >= result }
  }

  @x.nearest_squared(to.x) + @y.nearest_squared(to.y)
}

fn reach_squared(wire: Wire, diameter: Mm) -> Int {
  reach = wire.radius() + radius_in_microns(diameter)
  reach * reach
}

fn Span.halves(self) -> (Span, Span) {
  middle = @low + (@high - @low) / 2
  (Span { low: @low, high: middle }, Span { low: middle + 1, high: @high })
}

fn Span.nearest_squared(self, to: Int) -> Int {
  claim every at in @low..=@high { (at - to) * (at - to) >= result }

  distance = to.clamp(@low, @high) - to
  distance * distance
}

fn Span.farthest_squared(self, to: Int) -> Int {
  claim every at in @low..=@high { (at - to) * (at - to) <= result }

  distance = max(to - @low, @high - to)
  distance * distance
}
