// Reads a size list that was copied from a spreadsheet, as a part number and two measurements.
import unicode
import extra/data_table/clipboard_text
import ./grommets { Grommet }
import ./sleeves { Sleeve }
import ./units { Bore, Mm, Thickness, read_decimal }

pub type Problem = no_rows | bad_line(Int)

data Line { id: Int, name: Text, first: Mm, second: Mm }

pub fn read_sleeves(text: Str) -> List<Sleeve> {
  read_parts(text, line => Sleeve {
    id: line.id,
    name: line.name,
    bore: try Bore.of(line.first),
    wall: try Thickness.of(line.second),
  })
}

pub fn read_grommets(text: Str) -> List<Grommet> {
  read_parts(text, line => Grommet {
    id: line.id,
    name: line.name,
    smallest: try Bore.of(line.first),
    largest: try Bore.of(line.second),
  })
}

// One bad line fails the whole list, since a size that's quietly left out would never be chosen.
fn read_parts<T: Owned>(text: Str, make_part: fn(Line) -> T?) -> List<T> {
  var parts = List<T>()
  for index, cells in clipboard_text.read(text) {
    if cells.all(cell => cell.is_blank()) or (index == 0 and is_heading(cells)) { continue }
    line = read_line(cells, parts.size + 1) else fail Problem.bad_line(index + 1)
    parts.push(make_part(line) else fail Problem.bad_line(index + 1))
  }

  if parts.is_empty() { fail Problem.no_rows }
  parts
}

fn read_line(cells: [Text], id: Int) -> Line? {
  [name, first, second] = cells else return none
  Line {
    id,
    name: unicode.trim(name),
    first: try read_decimal<Mm>(first),
    second: try read_decimal<Mm>(second),
  }
}

// A line with a digit anywhere may be a part, such as "CT-07" with "TBD" for its sizes.
fn is_heading(cells: [Text]) -> Bool {
  cells.size == 3
    and cells[1..].all(cell => not cell.is_blank())
    and cells.all(cell => not cell.bytes.any(byte => byte.is_digit()))
}
