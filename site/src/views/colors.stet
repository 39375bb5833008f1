import ../rules/units { WireDiameter }
import ../rules/wires { WireRow }

const insulation: List<Literal> = [
  "#3d8ff0", "#f2c230", "#35b36b", "#f1f0ea", "#e5484d", "#a67cf2",
  "#f58fc0", "#27c2d6", "#ff8a2a", "#b5d43c", "#8f6244", "#8b93a1",
]

// Each diameter takes the next color, in the order that they're listed. Wires of one diameter are
// alike to the packing, so their rows share a color.
pub fn of(diameter: WireDiameter, rows: [WireRow]) -> Literal {
  var earlier = Set<WireDiameter>()
  for row in rows {
    if row.diameter == diameter { break }
    earlier.add(row.diameter)
  }

  insulation[earlier.size % insulation.size]
}
