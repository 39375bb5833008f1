import storage
import extra/undo
import ./example
import ./rules/bundle { Bundle }
import ./rules/harness { Harness }
import ./rules/job { Job }
import ./rules/opening { Choice }
import ./rules/plan { Plan }
import ./rules/wires { max_wires }

var history = undo.History<Job>.new()

// Undo would erase another tab's work, so the history is dropped when that tab saves.
live saved = storage.slot("job", example.branch(), on.outside_change: @history.clear())

pub live inputs = @saved.value
pub live is_save_unreadable = @saved.is_unreadable
pub live can_undo = @history.can_undo()
pub live can_redo = @history.can_redo()

live rows = @inputs.wires
pub live wire_count = wires.total(@rows)
live packed: Bundle? = if 0 < @wire_count <= max_wires { wires.pack(@rows) } else { none }

// This is none while there are no wires, or too many to pack.
pub live answers: Plan? = if @packed is some(packed) {
  whole = Harness.of(@inputs)
  Plan.of(whole.trunk().settings, whole.lists, packed)
} else {
  none
}

// The drawing has only the wires that were entered, until someone asks to see the spares too.
pub var shows_spares = false

pub fn show_spares(is_on: Bool) { @shows_spares = is_on }

pub fn change(make_change: pure fn(edit Job)) {
  save(job => @history.change(edit job, make_change))
}

// Returns false, and changes nothing, if she has to choose whose size lists to use first.
pub fn open(file: Job, choice: Choice?) -> Bool {
  @saved.read_again()
  opened = opening.open(@saved.value, file, choice) else return false

  // A choice is a step even if it changes nothing, or the Undo that's offered would take back her
  // last edit instead.
  if choice is not none or opened != @saved.value { @history.record(@saved.value) }
  @saved.set(opened)
  true
}

pub fn go_back() { save(job => _ = @history.undo(edit job)) }

pub fn go_forward() { save(job => _ = @history.redo(edit job)) }

fn save(revise: fn(edit Job)) {
  @saved.read_again()
  var job = copy @saved.value
  revise(edit job)
  @saved.set(job)
}
