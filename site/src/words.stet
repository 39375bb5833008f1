// Everything that the page says.
import messages

pub table Say                             | text: Literal? {
  title                                   | `How Thick Is the Bundle`
  tagline                                 | `Pack a branch’s wires, then size its sleeve, grommet and tape.`

  cross_section                           | `Cross-section`
  packed_bundle                           | `Packed bundle`
  packed_detail(wires: Int, density: Int) | `{wires, plural, one {# wire fills} other {# wires fill}} {density}% of the circle`
  area_estimate                           | `Estimate from area alone`
  estimate_over(gap: Text)                | `{gap} mm more than the packing`
  estimate_under(gap: Text)               | `{gap} mm too small for this packing`
  estimate_equal                          | `The same as the packing`
  wire_area                               | `Wire area`
  packed_outline                          | `Packed outline`
  sleeve                                  | `Sleeve`
  tape                                    | `Tape`
  spares                                  | `Spare wires`
  no_wires                                | `Enter some wires, and their bundle is drawn here.`
  too_many_wires(wires: Int, most: Int)   | `That’s {wires, number} wires. This page packs up to {most, number} in one branch.`
}

pub Say is translated
