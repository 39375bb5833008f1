// A table whose cells are fields, for wires, sleeves or grommets. It brings a new row into view, so
// that what she types next replaces what's in its first field.
import browser
import fields { Fields }
import icons { Icon }
import extra/data_table
import ./presses { SinglePressButton }
import ../words { say }

pub table RowKind | prefix: Literal {
  wire            | "wire"
  sleeve          | "sleeve"
  grommet         | "grommet"
}

// The cell that draws a row's first field has to give it this id.
pub fn RowKind.first_field_id(self, row: Int) -> HtmlName { "{@prefix}-{row}" }

fn RowKind.table_id(self) -> HtmlName { "{@prefix}-rows" }

var newest: (RowKind, Int)? = none
var awaits_focus = false

pub view EntryTable<Row: Fields + Owned + Copy>(
  kind: RowKind,
  label: Str,
  rows: List<Row>,
  id_of: fn(Row) -> Int,
  columns: [data_table.Column],
  cell: view(Row, Text),
) {
  live table = data_table.table(rows, row => "{id_of(row)}", columns, is_paged: false)

  <data_table.Table
    id={kind.table_id()}
    class="entries"
    table={@table}
    label={label}
    empty={say(:no_rows)}
    cell={cell}
    on.focusin={select_newest()}
    on.change={if columns.any(column => column.sortable) { follow_newest() }}
  />
}

pub view RemoveRowButton(row_name: Str, on.remove) {
  <SinglePressButton
    class="ghost icon small"
    aria-label={say(:remove(row_name))}
    on.press={on.remove()}
  >
    <Icon name={icons.x}/>
  </SinglePressButton>
}

// Call this once a row has been added.
pub fn start_entry(kind: RowKind, row: Int) {
  (@newest, @awaits_focus) = ((kind, row), true)
  reveal_newest()
  Window.focus(kind.first_field_id(row))
}

// The focus only arrives once the row is drawn.
fn select_newest() {
  if @awaits_focus and focused_field() is some(field) { field.select() }
  @awaits_focus = false
}

// In a list that can be sorted, her entry can move the row.
fn follow_newest() {
  if focused_field() is not none { reveal_newest() }
}

// A long list only draws the rows near those in view, so it's asked for the row by its key.
fn reveal_newest() {
  if @newest is some((kind, row)) { Window.reveal_row(kind.table_id(), "{row}") }
}

// Returns the newest row's first field, if that has the focus.
fn focused_field() -> HTMLInputElement? {
  (kind, row) = try @newest
  field = try document.active_element?.as<HTMLInputElement>()
  if field.id == "{kind.first_field_id(row)}" { field } else { none }
}
