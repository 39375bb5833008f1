import widgets/toasts
import ../rules/branch { Branch, BranchId }
import ../rules/bundle { Bundle }
import ../rules/sleeves { Needs, Sleeve }
import ../rules/units { Mm }
import ../state
import ../words { say }

// A labeled input, with its unit after it.
pub view Field(label: Str, unit: Str, children: view()) {
  <label>
    {label}
    <span class="input">children() <span aria-hidden="true">{unit}</span></span>
  </label>
}

// A figure, and a sentence that explains it.
pub view Answer(figure: Str, is_missing: Bool = false, children: view()) {
  <div class="answer" role="status">
    <strong class.danger={is_missing}>{figure}</strong>
    <p>children()</p>
  </div>
}

// A part that has no number goes by its size.
pub fn name_or(name: Str, diameter: Mm) -> Text {
  if name.is_blank() { "Ø {diameter} mm" } else { name }
}

// A sleeve's name, with the mark that tells her pick from an automatic choice.
pub view PickedName(sleeve: Sleeve) {
  <span>{name_or(sleeve.name, sleeve.bore)}</span> " "
  <span class="badge picked">{say(:picked)}</span>
}

// Says why a sleeve doesn't fit, if it doesn't.
pub fn misfit(sleeve: Sleeve, bundle: Bundle, needs: Needs) -> Text? {
  match sleeve.verdict(bundle, needs) {
    :fits => none
    :too_narrow => say(:too_narrow)
    :too_full => say(:too_full)
  }
}

pub fn branch_name(branch: Branch) -> Text {
  if branch.name.is_blank() { say(:branch_number(branch.id)) } else { branch.name }
}

// A branch that has just been removed may be asked for while its rows are being taken down.
pub fn name_of_branch(id: BranchId) -> Text {
  branch_name(state.inputs.branch(id) else return say(:branch_number(id)))
}

// The message may have many names, so it stays for longer than most.
pub fn tell_of_lost_picks(branches: [BranchId]) {
  if branches.is_empty() { return }

  names = branches.map(id => name_of_branch(id)).join(", ")
  toasts.show(say(:picks_lost(branches.size, names)), kind: :warning, duration: 15s)
}
