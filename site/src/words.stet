// Everything that the page says.
import messages

pub table Say                             | text: Literal? {
  title                                   | `How Thick Is the Bundle`
  tagline                                 | `Pack a branch’s wires, then size its sleeve, grommet and tape.`

  cross_section                           | `Cross-section`
  packed_bundle                           | `Packed bundle`
  packed_detail(wires: Int, density: Int) | `{wires, plural, one {# wire fills} other {# wires fill}} {density}% of the circle`
  area_estimate                           | `Estimate from area alone`
  estimate_over(gap: Text)                | `{gap} mm more than the packing`
  estimate_under(gap: Text)               | `{gap} mm too small for this packing`
  estimate_equal                          | `The same as the packing`
  wire_area                               | `Wire area`
  packed_outline                          | `Packed outline`
  sleeve                                  | `Sleeve`
  tape                                    | `Tape`
  spares                                  | `Spare wires`
  no_wires                                | `Enter some wires, and their bundle is drawn here.`
  too_many_wires(wires: Int, most: Int)   | `That’s {wires, number} wires. This page packs up to {most, number} in one branch.`

  wires_in_branch                         | `Wires in this branch`
  outside_diameter                        | `Outside Ø (mm)`
  quantity                                | `Quantity`
  actions                                 | `Actions`
  add_wire                                | `Add a size`
  no_rows                                 | `Nothing is listed yet.`
  factor                                  | `Factor for the area estimate`
  wire_size(number: Int)                  | `wire size {number}`
  diameter_of(row: Text)                  | `Diameter of {row}`
  quantity_of(row: Text)                  | `Quantity of {row}`
  remove(row: Text)                       | `Remove {row}`

  not_changed(hint: Text)                 | `That wasn’t changed. {hint}`
  decimal_from(least: Text, most: Text)   | `Enter a number from {least} to {most}, with up to two decimals.`
  whole_from(least: Int, most: Int)       | `Enter a whole number from {least} to {most}.`

  undo                                    | `Undo`
  redo                                    | `Redo`
  clear_wires                             | `Clear wires`
  unreadable_save                         | `What was saved in this browser couldn’t be read, so this is the example.`
}

pub Say is translated
