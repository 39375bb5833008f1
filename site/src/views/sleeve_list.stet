// The sleeves that the plant stocks, and what the page makes of each one.
import icons { Icon }
import unicode
import extra/data_table
import ./new_row
import ./numbers { NumberInput }
import ./parts { RemoveButton, part_columns }
import ./paste { PasteButton }
import ../rules/sizing { Sizing }
import ../rules/sleeves { Sleeve }
import ../state
import ../words { say }

pub view SleeveList() {
  live columns = part_columns(("bore", say(:bore)), ("wall", say(:wall)))
  live table =
    data_table.table(state.inputs.lists.sleeves, row => "{row.id}", @columns, is_paged: false)

  <section class="card" id="sleeve-list">
    <header>
      <h2>{say(:sleeve_list)}</h2>
      <PasteButton list={:sleeves}/>
      <button class="small" on.click={add_sleeve()}>
        <Icon name={icons.plus}/>{say(:add_sleeve)}
      </button>
    </header>
    <data_table.Table
      id="sleeve-rows"
      class="entries"
      table={@table}
      label={say(:sleeve_list)}
      empty={say(:no_rows)}
      on.focusin={new_row.hear_focus()}
      on.change={new_row.hear_change()}
    >
      view cell(sleeve, field) { <SleeveCell sleeve={sleeve} field={field}/> }
    </data_table.Table>
  </section>
}

view SleeveCell(sleeve: Sleeve, field: Str) {
  (id, row) = (sleeve.id, say(:sleeve_row(sleeve.id)))

  match field {
    "name" => <input
      id="sleeve-{id}"
      aria-label={say(:name_of(row))}
      value={sleeve.name}
      on.change={change_sleeve(id, it => it.name = unicode.trim(value))}
    />
    "bore" => <NumberInput
      kind={numbers.bore}
      aria-label={say(:bore_of(row))}
      number={sleeve.bore}
      on.entry={change_sleeve(id, it => it.bore = value)}
    />
    "wall" => <NumberInput
      kind={numbers.thickness}
      aria-label={say(:wall_of(row))}
      number={sleeve.wall}
      on.entry={change_sleeve(id, it => it.wall = value)}
    />
    "verdict" => if state.settings.has_sleeve and state.sizing is some(sizing) {
      <SleeveBadge sleeve={sleeve} sizing={sizing}/>
    }
    else => <RemoveButton
      name={row}
      on.remove={state.change_lists(lists => lists.sleeves.retain(it => it.id != id))}
    />
  }
}

view SleeveBadge(sleeve: Sleeve, sizing: Sizing) {
  fill = sleeve.fill(sizing.bundle)

  match sleeve.verdict(sizing.bundle, sizing.needs) {
    :fits if sizing.sleeve == sleeve => <b class="badge primary">"{say(:chosen)} · {fill}%"</b>
    :fits => <span class="badge success">"{say(:fits)} · {fill}%"</span>
    :too_full => <span class="badge">"{say(:too_full)} · {fill}%"</span>
    :too_narrow => <span class="badge">{say(:too_narrow)}</span>
  }
}

fn add_sleeve() {
  state.change_lists(lists => lists.add_sleeve())
  if state.inputs.lists.sleeves is [.., added] { new_row.start("sleeve", added.id) }
}

fn change_sleeve(id: Int, make_change: pure fn(edit Sleeve)) {
  state.change_lists(lists => if lists.sleeves.find_where(it => it.id == id) is some(at) {
    make_change(edit lists.sleeves[at])
  })
}
