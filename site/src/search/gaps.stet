// Finds places for more wires among those that are already there. This only proposes them, and
// `Bundle.add` has the last word.
import ../rules/geometry { Point, Wire }
import ../rules/units { Mm, WireDiameter, radius_in_microns }

part proofs/gaps

// Rounding a center to whole microns moves it by up to 0.71, so aim a little clear of each
// neighbor.
const clearance = 0.75

// The path of a new wire's center as it rolls around another wire, or around the inside of a wall.
data Track { x: F64, y: F64, radius: F64 }

// `open` has every corner where a new wire could rest now.
type Search { diameter: WireDiameter, wall: Mm?, wires: List<Wire>, open: List<Wire> = [] }

// Returns centers for up to `count` more wires, each as near to the middle as it can go. They stay
// within a circle of the diameter `wall`, if there is one.
pub fn find(wires: [Wire], diameter: WireDiameter, count: Int, wall: Mm? = none) -> List<Point> {
  take_places(Search.among(wires, diameter, wall), count, none)
}

// Returns centers for up to `count` more wires, from the middle outward, until one would reach past
// a circle of the diameter `room`. No wire rests on that circle, so it has no say in where they go.
pub fn outward(wires: [Wire], diameter: WireDiameter, count: Int, room: Mm) -> List<Point> {
  take_places(Search.unwalled(wires, diameter), count, room)
}

pub proof fn more_room_only_adds_places(
  wires: [Wire],
  diameter: WireDiameter,
  count: Int,
  less: Mm,
  more: Mm,
) {
  require less <= more
  require outward(wires, diameter, count, less) returns _
  require outward(wires, diameter, count, more) returns _
  claim is_start_of(outward(wires, diameter, count, less), outward(wires, diameter, count, more))

  takes_the_same_places(Search.unwalled(wires, diameter), count, less, more)
}

pub spec fn is_start_of(few: [Point], many: [Point]) -> Bool {
  few.size <= many.size and few == many[..few.size]
}

fn Search.among(wires: [Wire], diameter: WireDiameter, wall: Mm?) -> Search {
  var search = Search { diameter, wall, wires }
  search.consider(0.0, 0.0)
  for index in 0..wires.size { search.look_around(index) }
  search
}

// With no wall to make corners, a gap's innermost place may touch just one wire.
fn Search.unwalled(wires: [Wire], diameter: WireDiameter) -> Search {
  var search = Search.among(wires, diameter, none)
  for wire in wires { search.consider_inner_side(search.track_around(wire)) }
  search
}

fn take_places(take start: Search, count: Int, room: Mm?) -> List<Point> {
  claim result.size <= max(count, 0)

  var search = start, centers = List<Point>()
  for _ in 0..count {
    next = search.innermost() else break
    if room is some(widest) and next.enclosing_diameter() > widest { break }
    centers.push(next.at)
    search.place(next)
  }

  centers
}

fn Search.innermost(self) -> Wire? {
  @open.min_by(wire => wire.at.x * wire.at.x + wire.at.y * wire.at.y)
}

fn Search.place(edit self, wire: Wire) {
  @open.retain(corner => not corner.overlaps(wire))
  @wires.push(wire)
  @look_around(@wires.size - 1)
}

// Considers the corners that a wire makes with the wall, and with each wire before it.
fn Search.look_around(edit self, index: Int) {
  track = @track_around(@wires[index])
  for earlier in 0..index { @consider_crossings(track, @track_around(@wires[earlier])) }

  if @wall is some(wall) {
    radius = F64(radius_in_microns(wall - @diameter)) - clearance
    @consider_crossings(track, Track { x: 0.0, y: 0.0, radius })
  }

  // A wire that stands alone makes no corner, so try its side too.
  if index == 0 { @consider(track.x + track.radius, track.y) }
}

fn Search.track_around(self, wire: Wire) -> Track {
  radius = F64(wire.radius() + radius_in_microns(@diameter)) + clearance
  Track { x: F64(wire.at.x), y: F64(wire.at.y), radius }
}

fn Search.consider_crossings(edit self, a: Track, b: Track) {
  (dx, dy, reach) = (b.x - a.x, b.y - a.y, a.radius + b.radius)
  distance_squared = dx * dx + dy * dy
  if distance_squared == 0.0 or distance_squared > reach * reach { return }

  // Both of these are measured in lengths of the line from a to b.
  along = 0.5 + (a.radius * a.radius - b.radius * b.radius) / (2.0 * distance_squared)
  across_squared = a.radius * a.radius / distance_squared - along * along
  if across_squared < 0.0 { return }

  (x, y, across) = (a.x + along * dx, a.y + along * dy, across_squared.sqrt())
  @consider(x - across * dy, y + across * dx)
  @consider(x + across * dy, y - across * dx)
}

fn Search.consider_inner_side(edit self, track: Track) {
  distance = (track.x * track.x + track.y * track.y).sqrt()
  if distance == 0.0 { return }

  scale = 1.0 - track.radius / distance
  @consider(track.x * scale, track.y * scale)
}

fn Search.consider(edit self, x: F64, y: F64) {
  wire = Wire { diameter: @diameter, at: Point.nearest(x, y) }
  if @wires.any(other => other.overlaps(wire)) { return }
  if @wall is some(wall) and wire.enclosing_diameter() > wall { return }
  @open.push(wire)
}
