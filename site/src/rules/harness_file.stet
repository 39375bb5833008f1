// A harness as a file, to keep or to send to a colleague, who will get the same packings.
import json { Json, Node }
import ./branch { Branch }
import ./harness { Harness }
import ./older_form { OlderForm }
import ./picks
import ./size_lists { SizeLists }
import ./tree { Flaw }
import ../example

// The wrapper tells a harness from any other JSON.
data HarnessFile { harness: Contents }
HarnessFile is Json

// These may not make a harness, if they've been edited by hand.
data Contents { branches: List<Branch>, lists: SizeLists }

// What the page saved before it had harnesses.
data OlderFile { harness_branch: OlderForm }
OlderFile is Json

pub type Refusal =
  | unknown(name: Text)
  | missing(name: Text)
  | flawed(Flaw)
  | unlisted_pick
  | unreadable

pub fn write(harness: Harness) -> Text {
  json.encode(HarnessFile {
    harness: Contents { branches: harness.branches, lists: harness.lists },
  })
}

pub fn read(text: Str) -> Harness {
  file = json.parse(text) catch _ { fail Refusal.unreadable }
  if file.root().get("harness_branch") is not none { return read_older(text, file.root()) }

  check_names(file.root(), write(with_every_name()))
  renumbered((json.try_decode<HarnessFile>(text) else fail Refusal.unreadable).harness)
}

fn read_older(text: Str, root: Node) -> Harness {
  check_names(root, json.encode(OlderFile { harness_branch: older_form.with_every_name }))
  lone = (json.try_decode<OlderFile>(text) else fail Refusal.unreadable).harness_branch.harness()
  renumbered(Contents { branches: lone.branches, lists: lone.lists })
}

// Someone who edits the file by hand may copy a row, along with its id. A branch keeps its id,
// since routes go by that, and a pick goes with the first row that had its id.
fn renumbered(take contents: Contents) -> Harness {
  for edit branch in contents.branches {
    for index in 0..branch.wires.size { branch.wires[index].id = index + 1 }
    pick = branch.settings.picked_sleeve else continue
    at = contents.lists.sleeves.find_where(sleeve => sleeve.id == pick)
      else fail Refusal.unlisted_pick
    branch.settings.picked_sleeve = at + 1
  }

  for index in 0..contents.lists.sleeves.size { contents.lists.sleeves[index].id = index + 1 }
  for index in 0..contents.lists.grommets.size { contents.lists.grommets[index].id = index + 1 }
  Harness(contents.branches, contents.lists) catch problem {
    match problem {
      Flaw(flaw) => fail Refusal.flawed(flaw)
      picks.Unlisted(_) => fail Refusal.unlisted_pick
    }
  }
}

// The trunk leaves from nothing, so the other branches need a model of their own.
fn with_every_name() -> Harness {
  var model = example.harness()
  id = model.add_branch(model.trunk().id) else panic("there's room for a second branch")
  model.change_branch(id, branch => branch.add_wire_row())
  pick = model.lists.sleeves[0].id
  for picker in [model.trunk().id, id] {
    model.change_branch(picker, branch => branch.settings.picked_sleeve = pick)
  }

  model
}

// Unlike work that's kept in the browser, a file may have been edited by hand. So it gets no
// defaults, and has to have exactly the names that were written.
fn check_names(file: Node, written: Str) {
  model = json.parse(written) catch _ { panic("a written file isn't JSON") }
  if unknown_name(file, model.root()) is some(name) { fail Refusal.unknown(name) }
  if missing_name(file, model.root()) is some(name) { fail Refusal.missing(name) }
}

// The parser stops at 100 levels, which limits the recursion here.
fn unknown_name(found: Node, model: Node) -> Text? {
  for member in found.as_object() else json.no_members {
    expected = model.get(member.name) else return member.name
    if unknown_name(member.value, expected) is some(name) { return name }
  }

  for index, row in found.as_list() else json.no_items {
    if unknown_name(row, model_row(model, index)) is some(name) { return name }
  }

  none
}

// A null counts as missing, since it would be read as an empty name or list.
fn missing_name(found: Node, model: Node) -> Text? {
  for member in model.as_object() else json.no_members {
    // A branch on "Automatic" is written with no pick, as it was before there were any.
    if member.name == "picked_sleeve" and found.get(member.name) is none { continue }

    value = found.at(member.name)
    if not value.has_value() { return member.name }
    if missing_name(value, member.value) is some(name) { return name }
  }

  for index, row in found.as_list() else json.no_items {
    if missing_name(row, model_row(model, index)) is some(name) { return name }
  }

  none
}

// A list's second row, if it has one, is the model for every row but the first.
fn model_row(list: Node, index: Int) -> Node {
  if index > 0 and list.item(1).has_value() { list.item(1) } else { list.item(0) }
}
