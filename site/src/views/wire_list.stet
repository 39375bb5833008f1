import icons { Icon }
import extra/data_table
import ./colors
import ./numbers { NumberInput }
import ./parts { Field, RemoveButton, branch_name }
import ../rules/branch { RoutedRow }
import ../rules/tree
import ../state
import ../words { say }

pub view WireList() {
  live columns = [
    data_table.column("diameter", say(:outside_diameter), sortable: false),
    data_table.column("count", say(:quantity), sortable: false),
    data_table.actions_column(say(:actions)),
  ]
  live table = data_table.table(state.selected.wires, row => "{row.id}", @columns, is_paged: false)

  <section class="card wires" id="wires">
    <label>
      {say(:branch)}
      <input
        id="branch-name"
        class="name-field"
        placeholder={say(:branch_example)}
        value={state.selected.name}
        on.change={state.change_branch(branch => branch.name = value.trim())}
      />
    </label>
    <p class="printed-name">
      if state.inputs.branches.size > 1 {
        {branch_name(state.selected)}
      } else {
        {state.selected.name}
      }
    </p>
    <LeavesFromField/>
    <header>
      <h2>{say(:wires_in_branch)}</h2>
      <button class="small" on.click={add_row()}><Icon name={icons.plus}/>{say(:add_wire)}</button>
    </header>
    <data_table.Table
      class="entries"
      table={@table}
      label={say(:wires_in_branch)}
      empty={say(:no_rows)}
      cards={false}
    >
      view cell(row, field) { <WireCell row={row} field={field}/> }
    </data_table.Table>
    <Field label={say(:factor)} unit="× √Σd²">
      <NumberInput
        kind={numbers.factor}
        number={state.settings.factor}
        on.entry={state.change_settings(it => it.factor = value)}
      />
    </Field>
  </section>
}

// A branch that's beyond this one would make a loop, so it isn't offered.
view LeavesFromField() {
  from = state.selected.leaves_from else return
  branches = state.inputs.branches

  <label class="leaves-from">
    {say(:leaves_from)}
    <select
      id="leaves-from"
      value={from}
      on.change={state.change_branch(it => it.leaves_from = value)}
    >
      for branch in branches {
        if tree.leads_back(branches, branch.id, state.selected.id) { continue }
        <option value={branch.id}>{branch_name(branch)}</option>
      }
    </select>
  </label>
}

view WireCell(row: RoutedRow, field: Str) {
  name = say(:wire_size(row.id))

  match field {
    "diameter" => <span class="swatched">
      <i style.border-color={colors.of(row.diameter, state.rows)}></i>
      <NumberInput
        id="wire-{row.id}"
        kind={numbers.wire_diameter}
        aria-label={say(:diameter_of(name))}
        number={row.diameter}
        on.entry={change_row(row.id, it => it.diameter = value)}
      />
    </span>
    "count" => <NumberInput
      kind={numbers.wire_count}
      aria-label={say(:quantity_of(name))}
      number={row.count}
      on.entry={change_row(row.id, it => it.count = value)}
    />
    else => <RemoveButton name={name} on.remove={remove_row(row.id)}/>
  }
}

fn add_row() {
  state.change_branch(branch => branch.add_wire_row())
  if state.selected.wires is [.., added] { Window.focus("wire-{added.id}") }
}

fn change_row(id: Int, make_change: pure fn(edit RoutedRow)) {
  state.change_branch(
    branch => for edit row in branch.wires {
      if row.id == id { make_change(edit row) }
    }
  )
}

fn remove_row(id: Int) {
  state.change_branch(branch => branch.wires.retain(row => row.id != id))
}
