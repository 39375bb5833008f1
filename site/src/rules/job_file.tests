import ../example

test "a job reads back as it was written" {
  written = Job { ..example.branch(), name: "Puerta “A”", seat: :on_tape, fill_limit: 55 }
  expect read(write(written)) == written
}

test "other files are refused, and so is a size that couldn't have been entered" {
  expect read("") fails Refusal.unreadable
  expect read(`{}`) fails Refusal.missing("harness_branch")
  expect read(`{"name":"x"}`) fails Refusal.unknown("name")
  expect read(`{"harness_branch":{"fill_limit":0}}`) fails Refusal.missing("name")

  limit = each(`"fill_limit":0`, `"fill_limit":40,"fill_limit":70`, `"fill_limit":[40]`)
  expect read(write(Job {}).replace(`"fill_limit":70`, limit)) fails Refusal.unreadable
}

// If a Job gets another field, `read` will have to allow for its absence from files like this.
test "a file in the form that the page has always saved still opens" {
  saved = """
    \{"harness_branch":\{"name":"Door","wires":[\{"id":1,"diameter":1.30,"count":18}],
    "sleeves":[\{"id":1,"name":"CT-07","bore":6.80,"wall":1.20}],
    "grommets":[\{"id":1,"name":"GR-07","smallest":3.00,"largest":7.00}],"factor":1.25,
    "fill_limit":40,"seat":"on_tape","length":900,"tape":\{"width":25.00,"thickness":0.15,
    "overlap":-20},"spare_diameter":2.10,"spare_room":"in_gaps"}}
    """
  expect write(read(saved)) == saved.replace("\n", "")
}

test "any job that's saved opens with all that was written, and only its rows are renumbered" (
  job: Job,
) {
  var opened = read(write(job))
  for index, row in job.wires { opened.wires[index].id = row.id }
  for index, row in job.sleeves { opened.sleeves[index].id = row.id }
  for index, row in job.grommets { opened.grommets[index].id = row.id }
  expect opened == job
}

test "a name is unknown if it's in the wrong place, however deep that is" {
  saved = write(example.branch())
  expect read(saved.replace(`"smallest":28.00`, `"bore":28.00`)) fails Refusal.unknown("bore")
  expect read(saved.replace(`"length":1200`, `"length":[{"mm":1200}]`)) fails Refusal.unknown("mm")
  expect read("[".repeat(100_000) + "]".repeat(100_000)) fails Refusal.missing("harness_branch")
}

test "an unknown name is given before a missing one, wherever each comes" {
  saved = write(example.branch())
  expect read(saved.replace(`"name":"",`, "").replace("overlap", "lap")) fails Refusal.unknown(
    "lap"
  )
  expect read(saved.replace(`,"overlap":50`, "").replace("count", "n")) fails Refusal.unknown("n")
}

test "rows that share an id are told apart" {
  twice = write(Job { wires: List.filled(2, example.branch().wires[0]) })
  expect read(twice).wires.map(row => row.id) == [1, 2]
}

// Where a name is in a file. `within` has the names and the row numbers that lead to it.
data Place { within: List<Text>, name: Text }

fn places_in(node: json.Node, within: List<Text> = []) -> List<Place> {
  var places = List<Place>()
  for member in node.as_object() else json.no_members {
    places.push(Place { within, name: member.name })
    places.append(places_in(member.value, within + [Text(member.name)]))
  }

  for index, row in node.as_list() else json.no_items {
    places.append(places_in(row, within + ["{index}"]))
  }

  places
}

// Returns the file with this value at the place, or with the name deleted if that's none.
fn edited(text: Str, place: Place, value: json.Tree?) -> Text {
  var tree = json.parse(text).tree()
  path = place.within.map(step => step[..]) + [place.name[..]]
  if value is some(written) {
    expect tree.put_at(path, written)
  } else {
    expect tree.remove_at(path) is not none
  }

  tree.json()
}

type SmallJob = Job where it.wires.size + it.sleeves.size + it.grommets.size <= 9

test "wherever a name is deleted, left blank or added, the file is refused by that name" (
  job: SmallJob,
) {
  saved = write(job)
  for place in places_in(json.parse(saved).root()) {
    expect read(edited(saved, place, none)) fails Refusal.missing(place.name)
    expect read(edited(saved, place, some(:null))) fails Refusal.missing(place.name)
    stray = Place { ..place, name: "{place.name}s" }
    expect read(edited(saved, stray, json.from_int(1))) fails Refusal.unknown(stray.name)
  }
}
