// What the page calls a branch or a part, even one that she hasn't named.
import ../rules/branch { Branch, BranchId }
import ../rules/grommets { Grommet }
import ../rules/sleeves { Sleeve }
import ../rules/units { Mm }
import ../state
import ../words { say }

pub fn branch_name(branch: Branch) -> Text {
  if branch.name.is_blank() { say(:branch_number(branch.id)) } else { branch.name }
}

// A branch that has just been removed may be asked for while its rows are being taken down.
pub fn branch_name_by_id(id: BranchId) -> Text {
  branch_name(state.inputs.branch(id) else return say(:branch_number(id)))
}

pub fn sleeve_name(sleeve: Sleeve) -> Text { number_or_size(sleeve.name, sleeve.bore) }

pub fn grommet_name(grommet: Grommet) -> Text { number_or_size(grommet.name, grommet.largest) }

fn number_or_size(number: Str, diameter: Mm) -> Text {
  if number.is_blank() { "Ø {diameter} mm" } else { number }
}
