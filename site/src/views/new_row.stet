// Brings a new row into view, so that what she types next replaces what's in its first field. The
// table has the id "{kind}-rows", and each row's first field has "{kind}-{id}".
import browser

var newest: (Literal, Int)? = none
var awaits_focus = false

pub fn start(kind: Literal, id: Int) {
  (@newest, @awaits_focus) = ((kind, id), true)
  reveal_newest()
  Window.focus("{kind}-{id}")
}

// The focus only arrives once the row is drawn, so a table calls this whenever it does.
pub fn hear_focus() {
  if @awaits_focus and focused_field() is some(field) { field.select() }
  @awaits_focus = false
}

// In a sorted list, her entry can move the row.
pub fn hear_change() {
  if focused_field() is not none { reveal_newest() }
}

// A long list only draws the rows near those in view, so it's asked for the row by its key.
fn reveal_newest() {
  if @newest is some((kind, id)) { Window.reveal_row("{kind}-rows", "{id}") }
}

// Returns the newest row's first field, if that has the focus.
fn focused_field() -> HTMLInputElement? {
  (kind, id) = try @newest
  field = try document.active_element?.as<HTMLInputElement>()
  if field.id == "{kind}-{id}" { field } else { none }
}
