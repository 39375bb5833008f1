// The sleeves that the plant stocks, and what the page makes of each one.
import icons { Icon }
import unicode
import ./entry_table { EntryTable, RemoveRowButton, RowKind, start_entry }
import ./numbers { NumberInput }
import ./parts { part_columns }
import ./paste { PasteButton }
import ../rules/sizing { Sizing }
import ../rules/sleeves { Sleeve }
import ../state
import ../words { say }

pub view SleeveList() {
  live columns = part_columns(("bore", say(:bore)), ("wall", say(:wall)))

  <section class="card" id="sleeve-list">
    <header>
      <h2>{say(:sleeve_list)}</h2>
      <PasteButton list={:sleeves}/>
      <button class="small" on.click={add_sleeve()}>
        <Icon name={icons.plus}/>{say(:add_sleeve)}
      </button>
    </header>
    <EntryTable
      kind={:sleeve}
      label={say(:sleeve_list)}
      rows={state.inputs.lists.sleeves}
      id_of={row => row.id}
      columns={@columns}
    >
      view cell(sleeve, field) { <SleeveCell sleeve={sleeve} field={field}/> }
    </EntryTable>
  </section>
}

view SleeveCell(sleeve: Sleeve, field: Str) {
  (id, row) = (sleeve.id, say(:sleeve_row(sleeve.id)))

  match field {
    "name" => <input
      id={RowKind.sleeve.first_field_id(id)}
      aria-label={say(:name_of(row))}
      value={sleeve.name}
      on.change={change_sleeve(id, it => it.name = unicode.trim(value))}
    />
    "bore" => <NumberInput
      kind={numbers.bore}
      aria-label={say(:bore_of(row))}
      number={sleeve.bore}
      on.entry={change_sleeve(id, it => it.bore = value)}
    />
    "wall" => <NumberInput
      kind={numbers.thickness}
      aria-label={say(:wall_of(row))}
      number={sleeve.wall}
      on.entry={change_sleeve(id, it => it.wall = value)}
    />
    "verdict" => if state.settings.has_sleeve and state.sizing is some(sizing) {
      <SleeveBadge sleeve={sleeve} sizing={sizing}/>
    }
    else => <RemoveRowButton
      row_name={row}
      on.remove={state.change_lists(lists => lists.sleeves.retain(it => it.id != id))}
    />
  }
}

view SleeveBadge(sleeve: Sleeve, sizing: Sizing) {
  fill = sleeve.fill(sizing.bundle)

  match sleeve.verdict(sizing.bundle, sizing.needs) {
    :fits if sizing.sleeve == sleeve => <b class="badge primary">"{say(:chosen)} · {fill}%"</b>
    :fits => <span class="badge success">"{say(:fits)} · {fill}%"</span>
    :too_full => <span class="badge">"{say(:too_full)} · {fill}%"</span>
    :too_narrow => <span class="badge">{say(:too_narrow)}</span>
  }
}

fn add_sleeve() {
  state.change_lists(lists => lists.add_sleeve())
  if state.inputs.lists.sleeves is [.., added] { start_entry(:sleeve, added.id) }
}

fn change_sleeve(id: Int, make_change: pure fn(edit Sleeve)) {
  state.change_lists(lists => if lists.sleeves.find_where(it => it.id == id) is some(at) {
    make_change(edit lists.sleeves[at])
  })
}
