// Picking a branch's sleeve, and what the page says about a pick.
import widgets/toasts
import ./names { branch_name_by_id, sleeve_name }
import ../rules/branch { BranchId }
import ../rules/bundle { Bundle }
import ../rules/sleeves { Needs, Sleeve }
import ../state
import ../words { say }

pub view SleeveChoice() {
  <label>
    {say(:sleeve_choice)}
    <select
      value={state.settings.picked_sleeve}
      on.change={state.change_settings(it => it.picked_sleeve = value)}
    >
      <option value="">{say(:automatic)}</option>
      for sleeve in state.inputs.lists.sleeves { <SleeveOption sleeve={sleeve}/> }
    </select>
    <span class="printed-choice">
      if state.picked is some(picked) { <PickedName sleeve={picked}/> } else { {say(:automatic)} }
    </span>
  </label>
}

// A sleeve is only offered if it fits. The bore tells apart rows that share a part number.
view SleeveOption(sleeve: Sleeve) {
  reason = if state.sizing is some(sizing) {
    misfit(sleeve, sizing.bundle, sizing.needs)
  } else {
    none
  }

  <option value={sleeve.id} disabled={reason is not none}>
    {sleeve_name(sleeve)}
    if reason is some(why) {
      " · {why}"
    } else if not sleeve.name.is_blank() {
      " · Ø {sleeve.bore} mm"
    }
  </option>
}

// A sleeve's name, with the mark that tells her pick from an automatic choice.
pub view PickedName(sleeve: Sleeve) {
  <span>{sleeve_name(sleeve)}</span> " "
  <span class="badge picked">{say(:picked)}</span>
}

// Says why a sleeve doesn't fit, if it doesn't.
pub fn misfit(sleeve: Sleeve, bundle: Bundle, needs: Needs) -> Text? {
  match sleeve.verdict(bundle, needs) {
    :fits => none
    :too_narrow => say(:too_narrow)
    :too_full => say(:too_full)
  }
}

// The message may have many names, so it stays for longer than most.
pub fn tell_of_lost_picks(branches: [BranchId]) {
  if branches.is_empty() { return }

  names = branches.map(id => branch_name_by_id(id)).join(", ")
  toasts.show(say(:picks_lost(branches.size, names)), kind: :warning, duration: 15s)
}
