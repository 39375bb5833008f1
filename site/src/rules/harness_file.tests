import ./branch { Settings }
import ../harnesses { Step, doors, lone, picked_doors, picks_of }

test "other files are refused" {
  expect read("") fails Refusal.unreadable
  expect read(`{}`) fails Refusal.missing("harness")
  expect read(`{"name":"x"}`) fails Refusal.unknown("name")
  expect read("[".repeat(100_000) + "]".repeat(100_000)) fails Refusal.missing("harness")
}

test "a file is refused for a slip that's made in editing it" {
  expect_slips_refused(write(example.harness()))
}

// `saved` is a file of the example.
pub fn expect_slips_refused(saved: Str) {
  for limit in [`"fill_limit":0`, `"fill_limit":40,"fill_limit":70`, `"fill_limit":[40]`] {
    expect read(saved.replace(`"fill_limit":70`, limit)) fails Refusal.unreadable
  }

  // A name is unknown if it's in the wrong place, however deep that is.
  expect read(saved.replace(`"smallest":28.00`, `"bore":28.00`)) fails Refusal.unknown("bore")
  expect read(saved.replace(`"length":1200`, `"length":[{"mm":1200}]`)) fails Refusal.unknown("mm")

  // An unknown name is given before a missing one, wherever each comes.
  (lacks_first, lacks_last) = (saved.replace(`"name":"",`, ""), saved.replace(`,"overlap":50`, ""))
  expect read(lacks_first.replace("overlap", "lap")) fails Refusal.unknown("lap")
  expect read(lacks_last.replace("count", "n")) fails Refusal.unknown("n")
}

pub const saved_door = """
  \{"harness":\{"branches":[\{"id":1,"name":"Door","wires":[\{"id":1,"diameter":1.30,"count":18,
  "goes_to":1}],"settings":\{"has_sleeve":true,"has_grommet":true,"factor":1.25,"fill_limit":40,
  "seat":"on_tape","length":900,"tape":\{"width":25.00,"thickness":0.15,"overlap":-20},
  "spare_diameter":2.10,"spare_room":"in_gaps"}}],
  "lists":\{"sleeves":[\{"id":1,"name":"CT-07","bore":6.80,"wall":1.20}],
  "grommets":[\{"id":1,"name":"GR-07","smallest":3.00,"largest":7.00}]}}}
  """

// If a harness gets another field, `read` will have to allow for its absence from files like this.
test "a file just as the page has saved it still opens" {
  expect write(read(saved_door)) == saved_door.replace("\n", "")
}

test "any harness opens with all that was written, and only its rows are renumbered" (
  steps: List<Step>,
  name: Text,
  settings: Settings,
  lists: SizeLists,
) {
  var saved = harnesses.after(steps).with_lists(lists)
  drawn = harnesses.with_listed_pick(settings, lists)
  saved.change_branch(2, it => (it.name, it.settings) = (copy name, drawn))
  expect_renumbered(read(write(saved)), saved)
}

pub fn expect_renumbered(opened: Harness, saved: Harness) {
  var branches = copy opened.branches, lists = copy opened.lists
  for at, branch in saved.branches {
    for index, row in branch.wires { branches[at].wires[index].id = row.id }
    pick = branches[at].settings.picked_sleeve else continue
    branches[at].settings.picked_sleeve = saved.lists.sleeves[pick - 1].id
  }

  for index, row in saved.lists.sleeves { lists.sleeves[index].id = row.id }
  for index, row in saved.lists.grommets { lists.grommets[index].id = row.id }
  expect branches == saved.branches and lists == saved.lists
}

test "a file is refused for a loop, a missing branch, or two branches with one id" {
  (written, slip, flaw) = each(
    (`"Left","leaves_from":1`, `"Left","leaves_from":4`, Flaw.loop_back),
    (`"Left","leaves_from":1`, `"Left","leaves_from":2`, Flaw.loop_back),
    (`"Left","leaves_from":1`, `"Left","leaves_from":5`, Flaw.missing_branch),
    (`"goes_to":4`, `"goes_to":5`, Flaw.missing_branch),
    (`"id":4,"name":"Mirror"`, `"id":3,"name":"Mirror"`, Flaw.same_id),
  )
  expect read(write(doors()).replace(written, slip)) fails Refusal.flawed(flaw)
}

test "a trunk can't leave from a branch" {
  looped = write(doors()).replace(`"Trunk"`, `"Trunk","leaves_from":2`)
  expect read(looped) fails Refusal.unknown("leaves_from")
}

test "rows that share an id are told apart" {
  twice = write(lone(wires: List.filled(2, example.wire_rows[0])))
  expect read(twice).trunk().wires.map(row => row.id) == [1, 2]
}

test "a pick keeps its sleeve when the rows are renumbered, even if its row has been copied" {
  var saved = picked_doors()
  saved.change_lists(lists => _ = lists.sleeves.remove(0))
  harnesses.pick(edit saved, harnesses.trunk, 7)
  expect picks_of(read(write(saved))) == [6, 4, 5, none]
  expect picks_of(read(write(saved).replace(`"id":3,"name":"CT-13"`, `"id":5,"name":"CT-13"`)))
    == [6, 2, 5, none]
}

// Once it's renumbered, CT-29 would have the id that CT-22 had.
test "a file is refused if it picks a sleeve that its own list lacks" {
  without = write(picked_doors()).replace(`{"id":6,"name":"CT-22","bore":21.80,"wall":1.60},`, "")
  expect read(without) fails Refusal.unlisted_pick
}

test "a pick that's misspelled or left blank isn't taken for Automatic" {
  (saved, pick) = (write(picked_doors()), `"picked_sleeve":5`)
  expect read(saved.replace(pick, `"picked_sleve":5`)) fails Refusal.unknown("picked_sleve")
  expect read(saved.replace(pick, `"picked_sleeve":null`)) fails Refusal.missing("picked_sleeve")
  expect read(saved.replace(pick, `"picked_sleeve":"CT-17"`)) fails Refusal.unreadable
}

// Where a name is in a file. `within` has the names and the row numbers that lead to it.
data Place { within: List<Text>, name: Text }

fn places_in(node: json.Node, within: List<Text> = []) -> List<Place> {
  var places = List<Place>()
  for member in node.as_object() else json.no_members {
    places.push(Place { within, name: member.name })
    places.append(places_in(member.value, within + [Text(member.name)]))
  }

  for index, row in node.as_list() else json.no_items {
    places.append(places_in(row, within + ["{index}"]))
  }

  places
}

// Returns the file with this value at the place, or with the name deleted if that's none.
fn edited(text: Str, place: Place, value: json.Tree?) -> Text {
  var tree = json.parse(text).tree()
  path = place.within.map(step => step[..]) + [place.name[..]]
  if value is some(written) {
    expect tree.put_at(path, written)
  } else {
    expect tree.remove_at(path) is not none
  }

  tree.json()
}

test "wherever a name is deleted, left blank or added, the file is refused by that name" {
  expect_strict(write(doors()))
}

pub fn expect_strict(saved: Str) {
  for place in places_in(json.parse(saved).root()) {
    // Without its wrapper, nothing says that a file is an older one.
    deleted = if place.within.is_empty() { "harness" } else { place.name }
    expect read(edited(saved, place, none)) fails Refusal.missing(deleted)
    expect read(edited(saved, place, some(:null))) fails Refusal.missing(place.name)
    stray = Place { ..place, name: "{place.name}s" }
    expect read(edited(saved, stray, json.from_int(1))) fails Refusal.unknown(stray.name)
  }
}
