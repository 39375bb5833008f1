// What the lists of sleeves and grommets share: their card, their part numbers, and adding,
// changing and removing a row.
import fields { Fields }
import icons { Icon }
import unicode
import extra/data_table
import ./entry_table { EntryTable, RemoveRowButton, RowKind, start_entry }
import ./paste { PasteButton }
import ../rules/size_lists { Listed }
import ../state
import ../words { Say, say }

pub table SizeList | rows: RowKind | title: Say    | add: Say     | paste: Say      | paste_hint: Say {
  sleeves          | :sleeve       | :sleeve_list  | :add_sleeve  | :paste_sleeves  | :sleeve_columns
  grommets         | :grommet      | :grommet_list | :add_grommet | :paste_grommets | :grommet_columns
}

// This is how a row's controls are labeled for a screen reader.
pub fn SizeList.row_name(self, id: Int) -> Text {
  match self {
    :sleeves => say(:sleeve_row(id))
    :grommets => say(:grommet_row(id))
  }
}

// `sizes` has the field and the heading of each measurement, and `size` draws one of those fields.
pub view SizeListCard<Part: Listed + Fields>(
  list: SizeList,
  parts: List<Part>,
  sizes: [(Str, Say)],
  size: view(Part, Text),
  verdict: view(Part),
  ...section,
) {
  live columns = [
    data_table.column("name", say(:part_number)),
    data_table.column("verdict", say(:verdict), width: 140, has_data: false),
  ]
    + sizes.map(((field, heading)) => data_table.column(field, say(heading), width: 116))
    + [data_table.actions_column(say(:actions), width: 52)]

  fn add_part() {
    state.change_lists(lists => lists.add<Part>())
    if Part.list_in(state.inputs.lists) is [.., added] { start_entry(list.rows, added.row_id()) }
  }

  <section class="card" ...>
    <header>
      <h2>{say(list.title)}</h2>
      <PasteButton list={list}/>
      <button class="small" on.click={add_part()}><Icon name={icons.plus}/>{say(list.add)}</button>
    </header>
    <EntryTable
      kind={list.rows}
      label={say(list.title)}
      rows={parts}
      id_of={part => part.row_id()}
      columns={@columns}
    >
      view cell(part, field) {
        id = part.row_id()

        match field {
          "name" => <input
            id={list.rows.first_field_id(id)}
            aria-label={say(:name_of(list.row_name(id)))}
            value={part.part_number()}
            on.change={change_part(part, it => it.set_part_number(unicode.trim(value)))}
          />
          "verdict" => verdict(part)
          "actions" => <RemoveRowButton
            row_name={list.row_name(id)}
            on.remove={state.change_lists(lists => lists.remove<Part>(id))}
          />
          else => size(part, field)
        }
      }
    </EntryTable>
  </section>
}

pub fn change_part<Part: Listed>(part: Part, make_change: pure fn(edit Part)) {
  state.change_lists(lists => lists.change(part.row_id(), make_change))
}
