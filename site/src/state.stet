import storage
import extra/undo
import ./colors { Palette }
import ./example
import ./rules/branch { Branch, BranchId, Settings }
import ./rules/entering_spares { Advice }
import ./rules/harness { Harness, Needed }
import ./rules/order { Order }
import ./rules/packings { Packings }
import ./rules/picks
import ./rules/plan { Plan }
import ./rules/routes
import ./rules/size_lists { SizeLists }
import ./rules/sleeves { Sleeve }
import ./rules/survey

var history = undo.History<Harness>.new()

// Undo would erase another tab's work, so the history is dropped when that tab saves.
live saved = storage.slot("job", example.harness(), on.outside_change: @history.clear())

// The harness that was last saved or opened as a file, in any tab. If it can't be stored, she's
// only asked once too often.
live filed = storage.slot("filed", example.harness(), shows_notice: false)

pub live inputs = @saved.value
pub live is_save_unreadable = @saved.is_unreadable
pub live can_undo = @history.can_undo()
pub live can_redo = @history.can_redo()

var packings = Packings()

// This runs before the page is drawn, so only a bundle whose wires have changed is packed again.
task remember_packings {
  restart on @inputs

  @packings.follow(@inputs.branches)
}

pub live surveyed = survey.of(@inputs, @packings)
pub live order = Order.of(@surveyed, @inputs.lists)

// Selecting isn't a change, so it's neither saved nor undone. If the branch goes, the trunk shows.
var chosen: BranchId? = none

pub fn select(id: BranchId) { @chosen = id }

live shown = @surveyed.first_where(it => @chosen == it.branch.id) else @surveyed[0]
pub live selected = @shown.branch
pub live settings = @selected.settings
pub live picked = picks.row(@settings.picked_sleeve, @inputs.lists.sleeves)
pub live runs = @shown.runs
pub live palette = Palette.of(@inputs.branches, routes.rows_of(@runs))
pub live wire_count = @shown.wire_count

// These are none while there are no wires, or too many to pack.
pub live sizing = @shown.sizing
pub live plan: Plan? = if @sizing is some(sizing) { Plan.of(@settings, sizing) } else { none }

// The wires are only packed with their spares again when either has changed.
live with_spares = if @plan is some(plan) {
  entering_spares.rows_to_try(plan, @settings)
} else {
  none
}

live spares_packing = if @with_spares is some(rows) { Packings.of(rows) } else { Packings() }

pub live spares_advice: Advice = if @plan is some(plan) {
  entering_spares.advice(plan, @settings, @spares_packing)
} else {
  :nothing
}

// The drawing has only the wires that were entered, until someone asks to see the spares too.
pub var shows_spares = false

pub fn show_spares(is_on: Bool) { @shows_spares = is_on }

pub fn change_lists(make_change: pure fn(edit SizeLists)) {
  change(harness => harness.change_lists(make_change))
}

// Returns the branches that lose their picks.
pub fn replace_sleeves(sleeves: [Sleeve]) -> List<BranchId> {
  var lost = List<BranchId>()
  change(harness => {
    replaced = harness.with_lists(SizeLists { ..harness.lists, sleeves })
    lost = harness.picks_lost_in(replaced)
    harness = replaced
  })

  lost
}

pub fn change_branch(make_change: pure fn(edit Branch)) {
  id = @selected.id
  change(harness => harness.change_branch(id, make_change))
}

pub fn change_settings(make_change: pure fn(edit Settings)) {
  change_branch(branch => make_change(edit branch.settings))
}

pub fn add_branch() {
  from = @selected.id
  var added: BranchId? = none
  change(harness => added = harness.add_branch(from))
  if added is some(id) { select(id) }
}

// Removes the selected branch and selects the one that it left from, or returns why it has to stay.
pub fn remove_branch() -> Needed? {
  (id, from) = (@selected.id, @selected.leaves_from)
  var needed: Needed? = none
  change(harness => needed = harness.remove_branch(id))
  if needed is none { @chosen = from }
  needed
}

fn change(make_change: fn(edit Harness)) {
  save(harness => @history.change(edit harness, make_change))
}

// Returns her harness and the one that was last in a file, with any work of another tab's that this
// one hasn't heard of yet.
pub fn read_latest() -> (Harness, Harness) {
  @saved.read_again()
  @filed.read_again()
  (@saved.value, @filed.value)
}

// Puts a file's harness in place of hers, and selects its trunk.
pub fn replace_harness(opened: Harness, is_undo_step: Bool) {
  if is_undo_step { @history.record(@saved.value) }
  @saved.set(opened)
  mark_as_filed(opened)
  @chosen = none
}

pub fn mark_as_filed(harness: Harness) { @filed.set(harness) }

pub fn go_back() { save(harness => _ = @history.undo(edit harness)) }

pub fn go_forward() { save(harness => _ = @history.redo(edit harness)) }

fn save(revise: fn(edit Harness)) {
  @saved.read_again()
  var harness = copy @saved.value
  revise(edit harness)
  @saved.set(harness)
}
