import ../example

test "a job reads back as it was written" {
  written = Job { ..example.branch(), name: "Puerta “A”", seat: :on_tape, fill_limit: 55 }
  expect read(write(written)) == written
}

test "other files are refused, and so is a size that couldn't have been entered" {
  expect read(each("", `{}`, `{"name":"x"}`, `{"harness_branch":{"fill_limit":0}}`)) is none
}

test "rows that share an id are told apart" {
  twice = write(Job { wires: List.filled(2, example.branch().wires[0]) })
  expect read(twice)?.wires.map(row => row.id) == [1, 2]
}

// Where a name is in a file. `within` has the names and the row numbers that lead to it.
data Place { within: List<Text>, name: Text }

fn places_in(node: json.Node, within: List<Text> = []) -> List<Place> {
  var places = List<Place>()
  for member in node.as_object() else json.no_members {
    places.push(Place { within, name: member.name })
    places.append(places_in(member.value, within + [Text(member.name)]))
  }

  for index, row in node.as_list() else json.no_items {
    places.append(places_in(row, within + ["{index}"]))
  }

  places
}

// Returns the file with this value at the place, or with the name deleted if that's none.
fn edited(text: Str, place: Place, value: json.Tree?) -> Text {
  var tree = json.parse(text).tree()
  path = place.within.map(step => step[..]) + [place.name[..]]
  if value is some(written) {
    expect tree.put_at(path, written)
  } else {
    expect tree.remove_at(path) is not none
  }

  tree.json()
}

type SmallJob = Job where it.wires.size + it.sleeves.size + it.grommets.size <= 9

test "wherever a name is deleted, left blank or added, the file is refused" (job: SmallJob) {
  saved = write(job)
  for place in places_in(json.parse(saved).root()) {
    expect read(edited(saved, place, none)) is none
    expect read(edited(saved, place, some(:null))) is none
    stray = Place { ..place, name: "{place.name}s" }
    expect read(edited(saved, stray, json.from_int(1))) is none
  }
}
