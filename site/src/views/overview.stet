// Every branch with its answers, each under the one that it leaves from.
import fields { Fields }
import icons { Icon }
import extra/data_table
import extra/viewers/nesting
import widgets/toasts
import ./names { branch_name, branch_name_by_id, grommet_name, sleeve_name }
import ./picking { PickedName, misfit }
import ./presses { SinglePressButton }
import ../rules/branch { BranchId, max_branches }
import ../rules/picks
import ../rules/sizing { Sizing }
import ../rules/survey { Surveyed }
import ../state
import ../words { say }

// A long chain of branches would otherwise push its names out of their column.
const deepest_indent = 6

// Unlike one long list, a page draws all its rows, and fits each column to what's in it.
const one_page = data_table.Query { page_size: max_branches }

data Line { id: BranchId, depth: Int }
Line is Fields

pub view Overview() {
  live columns = [
    data_table.column("branch", say(:branch), cell_class: "wrap", has_data: false),
    data_table.column("leaves_from", say(:leaves_from), cell_class: "wrap", has_data: false),
    data_table.column("wires", say(:wire_count), numeric: true, has_data: false),
    data_table.column("diameter", say(:diameter), numeric: true, has_data: false),
    data_table.column("sleeve", say(:sleeve), cell_class: "wrap", has_data: false),
    data_table.column("fill", say(:fill), numeric: true, has_data: false),
    data_table.column("grommet", say(:grommet), cell_class: "wrap", has_data: false),
    data_table.column("tape", say(:tape), numeric: true, has_data: false),
  ]
  live lines = in_tree_order()
  live table = data_table.table(@lines, line => "{line.id}", @columns, one_page)

  <section class="card" id="overview">
    <header>
      <h2>{say(:branches)}</h2>
      <div class="row">
        <SinglePressButton
          class="ghost small"
          disabled={state.selected.leaves_from is none}
          on.press={remove_branch()}
        >
          <Icon name={icons.x}/>{say(:remove_branch)}
        </SinglePressButton>
        <button
          class="small"
          disabled={state.inputs.branches.size == max_branches}
          on.click={add_branch()}
        >
          <Icon name={icons.plus}/>{say(:add_branch)}
        </button>
      </div>
    </header>
    <data_table.Table class="figures" table={@table} label={say(:branches)}>
      view cell(line, field) {
        if state.surveyed.first_where(it => it.branch.id == line.id) is some(found) {
          <BranchCell found={found} depth={line.depth} field={field}/>
        }
      }
    </data_table.Table>
  </section>
}

fn in_tree_order() -> List<Line> {
  branches = state.inputs.branches
  nested =
    nesting.nest(branches.map(branch => branches.find_where(it => branch.leaves_from == it.id)))
  List.filled_by(branches.size, at => {
    Line { id: branches[nested.order[at]].id, depth: nested.depths[at] }
  })
}

view BranchCell(found: Surveyed, depth: Int, field: Str) {
  branch = found.branch

  match field {
    "branch" => <button
      id="branch-{branch.id}"
      class="plain row-link"
      class.joined={depth > 0}
      style.margin-inline-start="{F64(min(depth, deepest_indent)) * 0.9}rem"
      aria-current={state.selected.id == branch.id}
      on.click={state.select(branch.id)}
    >
      {branch_name(branch)}
    </button>
    "leaves_from" => if branch.leaves_from is some(id) { {branch_name_by_id(id)} } else { "—" }
    "wires" => "{found.wire_count}"
    _ if found.sizing is some(sizing) => <Figure found={found} sizing={sizing} field={field}/>
    "diameter" if found.wire_count > 0 => <span class="danger">{say(:too_many)}</span>
    else => "—"
  }
}

view Figure(found: Surveyed, sizing: Sizing, field: Str) {
  settings = found.branch.settings
  picked = picks.row(settings.picked_sleeve, state.inputs.lists.sleeves)

  match (field, sizing.sleeve, sizing.grommet) {
    ("diameter", _, _) => "{sizing.bundle.diameter} mm"
    ("tape", _, _) => "{sizing.wrap.length} m"
    ("fill", some(sleeve), _) => "{sleeve.fill(sizing.bundle)}%"
    ("fill", none, _) => "—"
    ("sleeve", _, _) if settings.has_sleeve and picked is some(sleeve) => {
      <PickedName sleeve={sleeve}/>
      if misfit(sleeve, sizing.bundle, sizing.needs) is some(reason) {
        " " <span class="danger">{reason}</span>
      }
    }
    ("sleeve", some(sleeve), _) => "{sleeve_name(sleeve)}"
    ("sleeve", none, _) if not settings.has_sleeve => <span class="muted">
      {say(:switched_off)}
    </span>
    ("grommet", _, some(grommet)) => "{grommet_name(grommet)}"
    ("grommet", _, none) if not settings.has_grommet => <span class="muted">
      {say(:switched_off)}
    </span>
    ("grommet", _, none) if sizing.seat_diameter is none => "—"
    else => <span class="danger">{say(:none_fits)}</span>
  }
}

fn add_branch() {
  state.add_branch()
  Window.scroll_into_view("branch-{state.selected.id}")
  Window.focus("branch-name")
}

fn remove_branch() {
  name = branch_name(state.selected)
  message = match state.remove_branch() {
    some(:by_branch(other)) => say(:kept_by_branch(name, branch_name_by_id(other)))
    some(:by_row_in(other)) => say(:kept_by_row(name, branch_name_by_id(other)))
    some(:as_trunk) | none => return
  }

  toasts.show(message, kind: :warning)
}
