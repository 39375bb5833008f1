import ../rules/units { WireDiameter }
import ../rules/wires { WireRow }

const insulation: List<Literal> = [
  "#3d8ff0", "#f2c230", "#35b36b", "#f1f0ea", "#e5484d", "#a67cf2",
  "#f58fc0", "#27c2d6", "#ff8a2a", "#b5d43c", "#8f6244", "#8b93a1",
]

// Wires of one diameter are alike to the packing, so they all get the color of its first row.
pub fn of(diameter: WireDiameter, rows: [WireRow]) -> Literal {
  id = rows.first_where(row => row.diameter == diameter)?.id else 0
  insulation[(id - 1).floor_mod(insulation.size)]
}
