import storage
import extra/undo
import ./example
import ./rules/bundle { Bundle }
import ./rules/job { Job }
import ./rules/plan { Plan }
import ./rules/wires { max_wires }

var history = undo.History<Job>.new()

// Undo would erase another tab's work, so the history is dropped when that tab saves.
live saved = storage.slot("job", example.branch(), on.outside_change: @history.clear())

pub live inputs = @saved.value
pub live is_save_unreadable = @saved.is_unreadable
pub live can_undo = @history.can_undo()
pub live can_redo = @history.can_redo()

live rows = @inputs.wires
pub live wire_count = wires.total(@rows)
live packed: Bundle? = if 0 < @wire_count <= max_wires { wires.pack(@rows) } else { none }

// This is none while there are no wires, or too many to pack.
pub live answers: Plan? = if @packed is some(packed) { Plan.of(@inputs, packed) } else { none }

// The drawing has only the wires that were entered, until someone asks to see the spares too.
pub var shows_spares = false

pub fn show_spares(is_on: Bool) { @shows_spares = is_on }

pub fn change(make_change: pure fn(edit Job)) {
  save(job => @history.change(edit job, make_change))
}

pub fn go_back() { save(job => _ = @history.undo(edit job)) }

pub fn go_forward() { save(job => _ = @history.redo(edit job)) }

fn save(revise: fn(edit Job)) {
  @saved.read_again()
  var job = copy @saved.value
  revise(edit job)
  @saved.set(job)
}
