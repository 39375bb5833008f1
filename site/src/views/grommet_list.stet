// The grommets that the plant stocks, and what the page makes of each one.
import icons { Icon }
import unicode
import ./entry_table { EntryTable, RemoveRowButton, RowKind, start_entry }
import ./numbers { NumberInput }
import ./parts { part_columns }
import ./paste { PasteButton }
import ../rules/grommets { Grommet }
import ../rules/sizing { Sizing }
import ../state
import ../words { say }

pub view GrommetList() {
  live columns = part_columns(("smallest", say(:seals_from)), ("largest", say(:seals_to)))

  <section class="card" id="grommet-list">
    <header>
      <h2>{say(:grommet_list)}</h2>
      <PasteButton list={:grommets}/>
      <button class="small" on.click={add_grommet()}>
        <Icon name={icons.plus}/>{say(:add_grommet)}
      </button>
    </header>
    <EntryTable
      kind={:grommet}
      label={say(:grommet_list)}
      rows={state.inputs.lists.grommets}
      id_of={row => row.id}
      columns={@columns}
    >
      view cell(grommet, field) { <GrommetCell grommet={grommet} field={field}/> }
    </EntryTable>
  </section>
}

view GrommetCell(grommet: Grommet, field: Str) {
  (id, row) = (grommet.id, say(:grommet_row(grommet.id)))

  match field {
    "name" => <input
      id={RowKind.grommet.first_field_id(id)}
      aria-label={say(:name_of(row))}
      value={grommet.name}
      on.change={change_grommet(id, it => it.name = unicode.trim(value))}
    />
    "smallest" => <NumberInput
      kind={numbers.bore}
      aria-label={say(:smallest_of(row))}
      number={grommet.smallest}
      on.entry={change_grommet(id, it => it.smallest = value)}
    />
    "largest" => <NumberInput
      kind={numbers.bore}
      aria-label={say(:largest_of(row))}
      number={grommet.largest}
      on.entry={change_grommet(id, it => it.largest = value)}
    />
    "verdict" => if state.sizing is some(sizing) {
      <GrommetBadge grommet={grommet} sizing={sizing}/>
    }
    else => <RemoveRowButton
      row_name={row}
      on.remove={state.change_lists(lists => lists.grommets.retain(it => it.id != id))}
    />
  }
}

view GrommetBadge(grommet: Grommet, sizing: Sizing) {
  seat = sizing.seat_diameter else return

  match grommet.verdict(seat) {
    :fits if sizing.grommet == grommet => <b class="badge primary">{say(:chosen)}</b>
    :fits => <span class="badge success">{say(:fits)}</span>
    :too_tight => <span class="badge">{say(:too_tight)}</span>
    :too_loose => <span class="badge">{say(:too_loose)}</span>
    :backward => <span class="badge danger">{say(:backward)}</span>
  }
}

fn add_grommet() {
  state.change_lists(lists => lists.add_grommet())
  if state.inputs.lists.grommets is [.., added] { start_entry(:grommet, added.id) }
}

fn change_grommet(id: Int, make_change: pure fn(edit Grommet)) {
  state.change_lists(lists => if lists.grommets.find_where(it => it.id == id) is some(at) {
    make_change(edit lists.grommets[at])
  })
}
