// The grommets that the plant stocks, and what the page makes of each one.
import icons { Icon }
import unicode
import extra/data_table
import ./new_row
import ./numbers { NumberInput }
import ./parts { RemoveButton, part_columns }
import ./paste { PasteButton }
import ../rules/grommets { Grommet }
import ../rules/sizing { Sizing }
import ../state
import ../words { say }

pub view GrommetList() {
  live columns = part_columns(("smallest", say(:seals_from)), ("largest", say(:seals_to)))
  live table =
    data_table.table(state.inputs.lists.grommets, row => "{row.id}", @columns, is_paged: false)

  <section class="card" id="grommet-list">
    <header>
      <h2>{say(:grommet_list)}</h2>
      <PasteButton list={:grommets}/>
      <button class="small" on.click={add_grommet()}>
        <Icon name={icons.plus}/>{say(:add_grommet)}
      </button>
    </header>
    <data_table.Table
      id="grommet-rows"
      class="entries"
      table={@table}
      label={say(:grommet_list)}
      empty={say(:no_rows)}
      on.focusin={new_row.hear_focus()}
      on.change={new_row.hear_change()}
    >
      view cell(grommet, field) { <GrommetCell grommet={grommet} field={field}/> }
    </data_table.Table>
  </section>
}

view GrommetCell(grommet: Grommet, field: Str) {
  (id, row) = (grommet.id, say(:grommet_row(grommet.id)))

  match field {
    "name" => <input
      id="grommet-{id}"
      aria-label={say(:name_of(row))}
      value={grommet.name}
      on.change={change_grommet(id, it => it.name = unicode.trim(value))}
    />
    "smallest" => <NumberInput
      kind={numbers.bore}
      aria-label={say(:smallest_of(row))}
      number={grommet.smallest}
      on.entry={change_grommet(id, it => it.smallest = value)}
    />
    "largest" => <NumberInput
      kind={numbers.bore}
      aria-label={say(:largest_of(row))}
      number={grommet.largest}
      on.entry={change_grommet(id, it => it.largest = value)}
    />
    "verdict" => if state.sizing is some(sizing) {
      <GrommetBadge grommet={grommet} sizing={sizing}/>
    }
    else => <RemoveButton
      name={row}
      on.remove={state.change_lists(lists => lists.grommets.retain(it => it.id != id))}
    />
  }
}

view GrommetBadge(grommet: Grommet, sizing: Sizing) {
  seat = sizing.seat_diameter else return

  match grommet.verdict(seat) {
    :fits if sizing.grommet == grommet => <b class="badge primary">{say(:chosen)}</b>
    :fits => <span class="badge success">{say(:fits)}</span>
    :too_tight => <span class="badge">{say(:too_tight)}</span>
    :too_loose => <span class="badge">{say(:too_loose)}</span>
    :backward => <span class="badge danger">{say(:backward)}</span>
  }
}

fn add_grommet() {
  state.change_lists(lists => lists.add_grommet())
  if state.inputs.lists.grommets is [.., added] { new_row.start("grommet", added.id) }
}

fn change_grommet(id: Int, make_change: pure fn(edit Grommet)) {
  state.change_lists(lists => if lists.grommets.find_where(it => it.id == id) is some(at) {
    make_change(edit lists.grommets[at])
  })
}
