// A job as a file, to keep or to send to a colleague. The same wires give them the same packing.
import json { Json, Node }
import ./job { Job }

// The wrapper tells a branch from any other JSON.
data JobFile { harness_branch: Job }
JobFile is Json

pub type Refusal = unknown(name: Text) | missing(name: Text) | unreadable

pub fn write(job: Job) -> Text { json.encode(JobFile { harness_branch: job }) }

// A Job's defaults let work that an older page kept in the browser still open. A file may have been
// edited by hand, so it gets none of them, and has to have exactly the names that `write` gives it.
pub fn read(text: Str) -> Job {
  file = json.parse(text) catch _ { fail Refusal.unreadable }
  model = json.parse(write(with_every_name())) catch _ { panic("a written job isn't JSON") }
  if unknown_name(file.root(), model.root()) is some(name) { fail Refusal.unknown(name) }
  if missing_name(file.root(), model.root()) is some(name) { fail Refusal.missing(name) }

  var job = (json.try_decode<JobFile>(text) else fail Refusal.unreadable).harness_branch

  // Someone who edits the file by hand may copy a row, along with its id.
  for index in 0..job.wires.size { job.wires[index].id = index + 1 }
  for index in 0..job.sleeves.size { job.sleeves[index].id = index + 1 }
  for index in 0..job.grommets.size { job.grommets[index].id = index + 1 }
  job
}

// Each list has one row, which is the model for all of a file's rows in that list.
fn with_every_name() -> Job {
  var job = Job {}
  job.add_wire_row()
  job.add_sleeve()
  job.add_grommet()
  job
}

// The parser stops at 100 levels, which limits the recursion here.
fn unknown_name(found: Node, model: Node) -> Text? {
  for member in found.as_object() else json.no_members {
    expected = model.get(member.name) else return member.name
    if unknown_name(member.value, expected) is some(name) { return name }
  }

  for row in found.as_list() else json.no_items {
    if unknown_name(row, model.item(0)) is some(name) { return name }
  }

  none
}

// A null counts as missing, since it would be read as an empty name or list.
fn missing_name(found: Node, model: Node) -> Text? {
  for member in model.as_object() else json.no_members {
    value = found.at(member.name)
    if not value.has_value() { return member.name }
    if missing_name(value, member.value) is some(name) { return name }
  }

  for row in found.as_list() else json.no_items {
    if missing_name(row, model.item(0)) is some(name) { return name }
  }

  none
}
