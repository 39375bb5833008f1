import ./rules/branch { Branch }
import ./rules/units { WireDiameter }
import ./rules/wires { WireRow }

const insulation: List<Literal> = [
  "#3d8ff0", "#f2c230", "#35b36b", "#f1f0ea", "#e5484d", "#a67cf2",
  "#f58fc0", "#27c2d6", "#ff8a2a", "#b5d43c", "#8f6244", "#8b93a1",
]

// The diameters, in the order that they take their colors. Wires of one diameter are alike to the
// packing, so their rows share a color.
pub type Palette { diameters: List<WireDiameter> }

// The whole harness shares one palette while there are colors enough. Past that, the branch that's
// shown goes by its own `rows`, so that its wires can still be told apart.
pub fn Palette.of(branches: [Branch], rows: [WireRow]) -> Palette {
  shared = each_once(branches.flat_map(branch => branch.wires.map(row => row.diameter)))
  if shared.size <= insulation.size { return Palette { diameters: shared } }
  Palette { diameters: each_once(rows.map(row => row.diameter)) }
}

// A row that has just been removed may be asked for while it's being taken down.
pub fn Palette.color(self, diameter: WireDiameter) -> Literal {
  insulation[(@diameters.find(diameter) else @diameters.size) % insulation.size]
}

fn each_once(diameters: [WireDiameter]) -> List<WireDiameter> {
  var seen = Set<WireDiameter>()
  diameters.filter(diameter => seen.add(diameter))
}
