// Everything that the page says.
import messages

pub table Say                             | text: Literal? {
  title                                   | `How Thick Is the Bundle`
  tagline                                 | `Pack a branch’s wires, then size its sleeve, grommet and tape.`

  branches                                | `Branches`
  branch_number(number: Int)              | `Branch {number}`
  leaves_from                             | `Leaves from`
  wire_count                              | `Wires`
  diameter                                | `Diameter`
  fill                                    | `Fill`
  too_many                                | `Too many`
  add_branch                              | `Add a branch`
  remove_branch                           | `Remove this branch`
  kept_by_branch(name: Text, other: Text) | `{name} can’t be removed, because {other} leaves from it.`
  kept_by_row(name: Text, other: Text)    | `{name} can’t be removed, because a row in {other} goes to it.`

  cross_section                           | `Cross-section`
  packed_bundle                           | `Packed bundle`
  packed_detail(wires: Int, density: Int) | `{wires, plural, one {# wire fills} other {# wires fill}} {density}% of the circle`
  area_estimate                           | `Estimate from area alone`
  estimate_over(gap: Text)                | `{gap} mm more than the packing`
  estimate_under(gap: Text)               | `{gap} mm too small for this packing`
  estimate_equal                          | `The same as the packing`
  wire_area                               | `Wire area`
  packed_outline                          | `Packed outline`
  sleeve                                  | `Sleeve`
  tape                                    | `Tape`
  spares                                  | `Spare wires`
  no_wires                                | `Enter some wires, and their bundle is drawn here.`
  too_many_wires(wires: Int, most: Int)   | `That’s {wires, number} wires. This page packs up to {most, number} in one branch.`

  wires_in_branch                         | `Wires in this branch`
  outside_diameter                        | `Outside Ø (mm)`
  short_diameter                          | `Ø (mm)`
  quantity                                | `Quantity`
  goes_to                                 | `Goes to`
  entered_in                              | `From`
  passing_rows                            | `Entered in other branches`
  actions                                 | `Actions`
  add_wire                                | `Add a size`
  no_rows                                 | `Nothing is listed yet.`
  none_entered_here                       | `None were entered here.`
  factor                                  | `Factor for the area estimate`
  wire_size(number: Int)                  | `wire size {number}`
  diameter_of(row: Text)                  | `Diameter of {row}`
  quantity_of(row: Text)                  | `Quantity of {row}`
  end_of(row: Text)                       | `Branch that {row} goes to`
  remove(row: Text)                       | `Remove {row}`

  not_changed(hint: Text)                 | `That wasn’t changed. {hint}`
  decimal_from(least: Text, most: Text)   | `Enter a number from {least} to {most}, with up to two decimals.`
  whole_from(least: Int, most: Int)       | `Enter a whole number from {least} to {most}.`

  undo                                    | `Undo`
  redo                                    | `Redo`
  clear_wires                             | `Clear wires`
  unreadable_save                         | `What was saved in this browser couldn’t be read, so this is the example.`

  grommet                                 | `Grommet`
  none_fits                               | `None fits`
  fill_limit                              | `Fill limit`
  sleeve_detail(bore: Text, taped: Text, fill: Text) | `Its {bore} mm bore takes the {taped} mm taped bundle, and is {fill}% full.`
  sleeve_needed(bore: Text)               | `Add a sleeve with a bore of at least {bore} mm to your list.`
  sleeve_choice                           | `Sleeve choice`
  automatic                               | `Automatic`
  picked                                  | `Picked`
  pick_unfit(name: Text, bore: Text)      | `You picked {name}, but this bundle needs a bore of at least {bore} mm.`
  picks_lost(count: Int, names: Text)     | `{count, plural, one {This branch is back on “Automatic”, since no part number matches its pick} other {These branches are back on “Automatic”, since no part number matches their picks}}: {names}.`
  seat                                    | `It sits on`
  on_sleeve                               | `The sleeve`
  on_tape                                 | `The taped bundle`
  grommet_detail(from: Text, to: Text, seat: Text) | `It seals on {from} to {to} mm, and sits on {seat} mm.`
  grommet_needed(seat: Text)              | `Add a grommet that seals on {seat} mm to your list.`
  grommet_waits                           | `It sits on the sleeve, so that has to be found first.`
  in_use                                  | `In use`
  sleeve_in_use                           | `Sleeve in use`
  grommet_in_use                          | `Grommet in use`
  switched_off                            | `Not used`
  has_no_sleeve                           | `This branch has no sleeve.`
  has_no_grommet                          | `This branch has no grommet.`

  show_spares                             | `Draw them`
  spare_diameter                          | `Their outside Ø`
  spare_room                              | `They may go`
  in_sleeve                               | `Up to the sleeve`
  in_gaps                                 | `In the gaps only`
  spare_count(count: Int)                 | `{count, plural, =0 {No room} other {Room for #}}`
  at_least(count: Int)                    | `At least {count}`
  no_gap_left                             | `No gap is left for another.`
  grommet_is_full                         | `The grommet has no room for another.`
  limit_reached                           | `Another would reach the fill limit.`
  stopped_counting                        | `The count stops there.`
  bundle_grows(diameter: Text)            | `With them the bundle is {diameter} mm, and takes more tape.`
  more_may_fit                            | `The wires stay as drawn. More may fit this sleeve if you enter them.`
  packed_again                            | `Entering them would pack the bundle again.`
  would_not_fit(name: Text)               | `Then {name} wouldn’t fit.`
  would_not_seal(name: Text)              | `Then {name} wouldn’t seal.`

  branch_length                           | `Branch length`
  tape_width                              | `Tape width`
  overlap                                 | `Overlap`
  tape_thickness                          | `Tape thickness`
  tape_measured                           | `Width and overlap are measured along the branch.`
  overlap_hint                            | `An overlap below zero makes an open spiral. Extra turns at the ends aren’t included.`
  tape_detail(turns: Int, layers: Int, added: Text) | `It takes {turns, plural, one {# turn} other {# turns}}, and its {layers, plural, one {one layer adds} other {# layers add}} {added} mm to the diameter.`
  nothing_to_tape                         | `There’s no bundle to tape yet.`
  side_view                               | `The first turns of tape, seen from the side`
  pitch(size: Text)                       | `Pitch {size} mm`
  width(size: Text)                       | `Width {size} mm`

  parts_to_order                          | `Parts to order`
  part                                    | `Part`
  size                                    | `Size`
  incomplete(count: Int, names: Text)     | `This list is incomplete. {count, plural, one {This branch has too many wires, or lacks} other {These branches have too many wires, or lack}} a part that fits: {names}.`

  sleeve_list                             | `Your sleeves`
  grommet_list                            | `Your grommets`
  add_sleeve                              | `Add a sleeve`
  add_grommet                             | `Add a grommet`
  part_number                             | `Part number`
  bore                                    | `Bore (mm)`
  wall                                    | `Wall (mm)`
  seals_from                              | `From (mm)`
  seals_to                                | `To (mm)`
  sleeve_row(number: Int)                 | `sleeve {number}`
  grommet_row(number: Int)                | `grommet {number}`
  name_of(row: Text)                      | `Part number of {row}`
  bore_of(row: Text)                      | `Bore of {row}`
  wall_of(row: Text)                      | `Wall of {row}`
  smallest_of(row: Text)                  | `Smallest diameter for {row}`
  largest_of(row: Text)                   | `Largest diameter for {row}`
  verdict                                 | `For this branch`
  chosen                                  | `Chosen`
  fits                                    | `Fits`
  too_narrow                              | `Too narrow`
  too_full                                | `Too full`
  too_tight                               | `Too tight`
  too_loose                               | `Too loose`
  backward                                | `Range is backward`

  paste_sleeves                           | `Paste sleeves`
  paste_grommets                          | `Paste grommets`
  sleeve_columns                          | `Copy three columns from a spreadsheet: part number, bore and wall, in mm.`
  grommet_columns                         | `Copy three columns from a spreadsheet: part number, smallest and largest diameter, in mm.`
  pasted_rows                             | `Rows from a spreadsheet`
  nothing_pasted                          | `Paste at least one row.`
  bad_line(line: Int)                     | `Line {line} needs a part number and two sizes in mm, with up to two decimals.`
  cancel                                  | `Cancel`
  replace_list                            | `Replace the list`

  branch                                  | `Branch`
  harness                                 | `Harness`
  branch_example                          | `Name it, such as Left door`
  open_file                               | `Open file`
  save_file                               | `Save file`
  print                                   | `Print`
  file_opened                             | `The file’s harness and size lists are open. Undo brings yours back.`
  lists_kept                              | `The file’s harness is open, and your size lists are still in use. Undo brings your harness back.`
  whose_lists                             | `Whose size lists do you want?`
  lists_differ                            | `This file’s sleeves or grommets differ from yours. Your choice covers both lists, and the wires and settings come from the file either way.`
  keep_my_lists                           | `Keep my lists`
  use_files_lists                         | `Use the file’s lists`
  whether_to_replace                      | `Replace your harness?`
  not_in_a_file                           | `Your harness isn’t in a file, and will be replaced in every tab. To keep it, cancel and choose “Save file”.`
  replace_harness                         | `Replace my harness`
  file_refused                            | `That isn’t a harness that this page can read.`
  unknown_name(name: Text)                | `It has “{name}”, which “Save file” never writes there.`
  missing_name(name: Text)                | `It lacks “{name}”.`
  has_loop                                | `Its branches leave from each other in a loop.`
  lacks_branch                            | `It leads to a branch that it doesn’t have.`
  lacks_sleeve                            | `It picks a sleeve that isn’t in its own list.`
}

pub Say is translated
