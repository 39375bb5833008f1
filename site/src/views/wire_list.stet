import icons { Icon }
import unicode
import extra/data_table
import ./cards { Field }
import ./entry_table { EntryTable, RemoveRowButton, RowKind, start_entry }
import ./names { branch_name, branch_name_by_id }
import ./numbers { NumberInput }
import ../rules/branch { RoutedRow }
import ../rules/tree
import ../rules/units { WireDiameter }
import ../state
import ../words { say }

pub view WireList() {
  live columns = [
    data_table.column("diameter", say(:outside_diameter), sortable: false),
    data_table.column("count", say(:quantity), sortable: false),
    data_table.column("goes_to", say(:goes_to), sortable: false, has_data: false),
    data_table.actions_column(say(:actions)),
  ]

  <section class="card wires" id="wires">
    <label>
      {say(:branch)}
      <input
        id="branch-name"
        class="name-field"
        placeholder={say(:branch_example)}
        value={state.selected.name}
        on.change={state.change_branch(branch => branch.name = unicode.trim(value))}
      />
    </label>
    <p class="printed-name">
      if state.inputs.branches.size > 1 {
        {branch_name(state.selected)}
      } else {
        {state.selected.name}
      }
    </p>
    <LeavesFromField/>
    <header>
      <h2>{say(:wires_in_branch)}</h2>
      <button class="small" on.click={add_row()}><Icon name={icons.plus}/>{say(:add_wire)}</button>
    </header>
    if state.selected.wires.is_empty() and not state.runs.is_empty() {
      <p class="muted none-here">{say(:none_entered_here)}</p>
    } else {
      <EntryTable
        kind={:wire}
        label={say(:wires_in_branch)}
        rows={state.selected.wires}
        id_of={row => row.id}
        columns={@columns}
      >
        view cell(row, field) { <WireCell row={row} field={field}/> }
      </EntryTable>
    }
    <PassingRows/>
    <Field label={say(:factor)} unit="× √Σd²">
      <NumberInput
        kind={numbers.factor}
        number={state.settings.factor}
        on.entry={state.change_settings(it => it.factor = value)}
      />
    </Field>
  </section>
}

// A branch that's beyond this one would make a loop, so it isn't offered.
view LeavesFromField() {
  from = state.selected.leaves_from else return
  branches = state.inputs.branches

  <label class="leaves-from">
    {say(:leaves_from)}
    <select
      id="leaves-from"
      value={from}
      on.change={state.change_branch(it => it.leaves_from = value)}
    >
      for branch in branches {
        if tree.leads_back(branches, branch.id, state.selected.id) { continue }
        <option value={branch.id}>{branch_name(branch)}</option>
      }
    </select>
  </label>
}

view WireCell(row: RoutedRow, field: Str) {
  name = say(:wire_size(row.id))

  match field {
    "diameter" => <Swatched diameter={row.diameter}>
      <NumberInput
        id={RowKind.wire.first_field_id(row.id)}
        kind={numbers.wire_diameter}
        aria-label={say(:diameter_of(name))}
        number={row.diameter}
        on.entry={change_row(row.id, it => it.diameter = value)}
      />
    </Swatched>
    "count" => <NumberInput
      kind={numbers.wire_count}
      aria-label={say(:quantity_of(name))}
      number={row.count}
      on.entry={change_row(row.id, it => it.count = value)}
    />
    "goes_to" => {
      <select
        aria-label={say(:end_of(name))}
        value={row.goes_to}
        on.change={change_row(row.id, it => it.goes_to = value)}
      >
        for branch in state.inputs.branches {
          <option value={branch.id}>{branch_name(branch)}</option>
        }
      </select>
      <span class="printed-end">{branch_name_by_id(row.goes_to)}</span>
    }
    else => <RemoveRowButton row_name={name} on.remove={remove_row(row.id)}/>
  }
}

// These are part of the bundle too, but are only edited where they were entered.
view PassingRows() {
  live columns = [
    data_table.column("diameter", say(:short_diameter), numeric: true, has_data: false),
    data_table.column("count", say(:quantity), numeric: true, has_data: false),
    data_table.column("from", say(:entered_in), cell_class: "wrap", has_data: false),
    data_table.column("goes_to", say(:goes_to), cell_class: "wrap", has_data: false),
  ]
  live passing = state.runs.filter(run => run.from != state.selected.id)
  live table =
    data_table.table(@passing, run => "{run.from}-{run.row.id}", @columns, is_paged: false)

  if @passing.is_empty() { return }

  <h3>{say(:passing_rows)}</h3>
  <data_table.Table
    id="passing"
    class="figures"
    table={@table}
    label={say(:passing_rows)}
    cards={false}
  >
    view cell(run, field) {
      match field {
        "diameter" => <Swatched diameter={run.row.diameter}>"{run.row.diameter}"</Swatched>
        "count" => "{run.row.count}"
        "from" => "{branch_name_by_id(run.from)}"
        else => "{branch_name_by_id(run.row.goes_to)}"
      }
    }
  </data_table.Table>
}

view Swatched(diameter: WireDiameter, children: view()) {
  <span class="swatched">
    <i style.border-color={state.palette.color(diameter)}></i>children()
  </span>
}

fn add_row() {
  state.change_branch(branch => branch.add_wire_row())
  if state.selected.wires is [.., added] { start_entry(:wire, added.id) }
}

fn change_row(id: Int, make_change: pure fn(edit RoutedRow)) {
  state.change_branch(
    branch => for edit row in branch.wires {
      if row.id == id { make_change(edit row) }
    }
  )
}

fn remove_row(id: Int) {
  state.change_branch(branch => branch.wires.retain(row => row.id != id))
}
