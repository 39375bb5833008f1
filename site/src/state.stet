import ./example
import ./rules/bundle { Bundle }
import ./rules/geometry { Wire }
import ./rules/job { Job }
import ./rules/plan { Plan }
import ./rules/wires { max_wires }

pub var inputs = example.branch()

live rows = @inputs.wires
pub live wire_count = wires.total(@rows)
live packed: Bundle? = if 0 < @wire_count <= max_wires { wires.pack(@rows) } else { none }

// This is none while there are no wires, or too many to pack.
pub live answers: Plan? = if @packed is some(packed) { Plan.of(@inputs, packed) } else { none }

// The drawing has only the wires that were entered, until someone asks to see the spares too.
pub var shows_spares = false
pub live drawn_spares: List<Wire> = if @shows_spares { @answers?.spares.wires else [] } else { [] }

pub fn change(make_change: pure fn(edit Job)) { make_change(edit @inputs) }
