// Files and kept work from before there were harnesses, or picks, still open.
import json
import test_tabs { css }
import ./harness_file {
  Refusal, expect_renumbered, expect_slips_refused, expect_strict, read, saved_door, write,
}
import ../example
import ../harnesses { doors, lone, picked_doors }
import ../steps { answer, choice, kept, open_file, open_harness, open_kept, overview, select }

fn older_file(form: OlderForm) -> Text { "\{\"harness_branch\":{json.encode(form)}}" }

const older_example = OlderForm {
  wires: example.wire_rows,
  sleeves: example.lists.sleeves,
  grommets: example.lists.grommets,
}

test "an older file opens as the only branch" {
  written = OlderForm { ..older_example, name: "Puerta “A”", seat: :on_tape, fill_limit: 55 }
  settings = Settings { ..example.settings, seat: :on_tape, fill_limit: 55 }
  expect read(older_file(written)) == lone(name: "Puerta “A”", settings: settings)
}

test "a file just as the older page wrote it opens as today's would" {
  saved = """
    \{"harness_branch":\{"name":"Door","wires":[\{"id":1,"diameter":1.30,"count":18}],
    "sleeves":[\{"id":1,"name":"CT-07","bore":6.80,"wall":1.20}],
    "grommets":[\{"id":1,"name":"GR-07","smallest":3.00,"largest":7.00}],"factor":1.25,
    "fill_limit":40,"seat":"on_tape","length":900,"tape":\{"width":25.00,"thickness":0.15,
    "overlap":-20},"spare_diameter":2.10,"spare_room":"in_gaps"}}
    """
  expect write(read(saved)) == saved_door.replace("\n", "")
}

test "any older file opens with all that was written, and only its rows are renumbered" (
  form: OlderForm,
) {
  expect_renumbered(read(older_file(form)), form.harness())
}

test "an older file can't have a harness's names, or a pick" {
  older = older_file(older_example)
  for (name, beside) in [
    ("has_sleeve", `"seat"`),
    ("picked_sleeve", `"seat"`),
    ("goes_to", `"count"`),
    ("harness", `"harness_branch"`),
  ] {
    expect read(older.replace(beside, "\"{name}\":1,{beside}")) fails Refusal.unknown(name)
  }
}

test "an older file is refused for the same slips as any other" {
  expect read(`{"harness_branch":{"fill_limit":0}}`) fails Refusal.missing("name")
  expect_slips_refused(older_file(older_example))
}

test "rows of an older file that share an id are told apart" {
  twice = older_file(OlderForm { wires: List.filled(2, example.wire_rows[0]) })
  expect read(twice).trunk().wires.map(row => row.id) == [1, 2]
}

type SmallForm = OlderForm where it.wires.size + it.sleeves.size + it.grommets.size <= 9

test "wherever a name is deleted, left blank or added, an older file is refused by that name" (
  form: SmallForm,
) {
  expect_strict(older_file(form))
}

test "work that the browser kept before branches had names still opens" with test_tabs {
  tab = open_kept(`{"wires":[{"id":1,"diameter":6,"count":2}],"fill_limit":40}`)
  expect tab.count(css(".wire")) == 2 and tab.value("Fill limit") == "40"
}

test "older work that has only its wires gets the old settings, and empty size lists"
    with test_tabs {
  tab = open_kept(`{"wires":[{"id":1,"diameter":6,"count":2}]}`)
  expect overview(tab) == ["Branch 1 | — | 2 | 12.00 mm | None fits | — | — | 5.14 m"]
  expect tab.texts(css("#estimate .figure")) == ["10.18 mm"]
  expect tab.count(css(".size-lists td input")) == 0
  expect answer(tab, "#sleeve")
    == ["None fits", "Add a sleeve with a bore of at least 12.52 mm to your list."]
  expect answer(tab, "#spares")[0] == "Room for 22"
  expect tab.has_text(css("#order .alert"), "lacks a part that fits: Branch 1.")
}

test "an older file replaces every branch, and one Undo brings back all four" with test_tabs {
  set_time_limit(120s)
  tab = open_harness(doors())
  select(tab, "Mirror")
  older = older_file(OlderForm { ..older_example, fill_limit: 40 })
  open_file(tab, older.replace("fill_limit", "fill_limt"))
  expect tab.has_text(css(".toasts"), "“fill_limt”") and kept(tab) == doors()

  open_file(tab, older)
  tab.click("Replace my harness")
  expect overview(tab) == ["Branch 1 | — | 46 | 14.63 mm | CT-22 | 36.7% | GR-28 | 6.17 m"]
  tab.click("Undo")
  expect overview(tab).size == 4 and kept(tab) == doors()
}

test "an older file asks whose lists to use, as any other does" with test_tabs {
  set_time_limit(120s)
  (choice, sleeve) = each(("Keep my lists", "P-18"), ("Use the file’s lists", "Q-25"))
  tab = open_harness(lone(sleeves: [Sleeve { id: 1, name: "P-18", bore: 18, wall: 1 }]))
  q25 = Sleeve { id: 1, name: "Q-25", bore: 25, wall: 1.5 }
  open_file(tab, older_file(OlderForm {
    wires: [WireRow { id: 1, diameter: 6, count: 2 }],
    sleeves: [q25],
  }))

  tab.click(choice)
  expect tab.count(css(".wire")) == 2 and answer(tab, "#sleeve")[0] == sleeve
}

// The file that the page saved of `doors` before it had picks, but for the line breaks.
const doors_before_picks = """
  \{"harness":\{"branches":[\{"id":1,"name":"Trunk","wires":[\{"id":1,"diameter":1.30,"count":15,
  "goes_to":2},\{"id":2,"diameter":4.30,"count":2,"goes_to":2},\{"id":3,"diameter":1.30,"count":3,
  "goes_to":4},\{"id":4,"diameter":1.60,"count":14,"goes_to":3},\{"id":5,"diameter":2.10,
  "count":8,"goes_to":3},\{"id":6,"diameter":3.00,"count":4,"goes_to":3}],
  "settings":\{"has_sleeve":true,"has_grommet":true,"factor":1.20,"fill_limit":70,
  "seat":"on_sleeve","length":1200,"tape":\{"width":19.00,"thickness":0.13,"overlap":50},
  "spare_diameter":1.30,"spare_room":"in_sleeve"}},\{"id":2,"name":"Left","leaves_from":1,
  "wires":[],"settings":\{"has_sleeve":true,"has_grommet":false,"factor":1.20,"fill_limit":70,
  "seat":"on_sleeve","length":605,"tape":\{"width":19.00,"thickness":0.13,"overlap":50},
  "spare_diameter":1.30,"spare_room":"in_sleeve"}},\{"id":3,"name":"Right","leaves_from":1,
  "wires":[],"settings":\{"has_sleeve":true,"has_grommet":false,"factor":1.20,"fill_limit":70,
  "seat":"on_sleeve","length":400,"tape":\{"width":19.00,"thickness":0.13,"overlap":50},
  "spare_diameter":1.30,"spare_room":"in_sleeve"}},\{"id":4,"name":"Mirror","leaves_from":2,
  "wires":[\{"id":1,"diameter":4.00,"count":1,"goes_to":3}],"settings":\{"has_sleeve":true,
  "has_grommet":false,"factor":1.20,"fill_limit":70,"seat":"on_sleeve","length":300,
  "tape":\{"width":19.00,"thickness":0.13,"overlap":50},"spare_diameter":1.30,
  "spare_room":"in_sleeve"}}],"lists":\{"sleeves":[\{"id":1,"name":"CT-07","bore":6.80,
  "wall":1.20},\{"id":2,"name":"CT-10","bore":9.90,"wall":1.20},\{"id":3,"name":"CT-13",
  "bore":12.70,"wall":1.30},\{"id":4,"name":"CT-15","bore":15.40,"wall":1.30},\{"id":5,
  "name":"CT-17","bore":17.20,"wall":1.40},\{"id":6,"name":"CT-22","bore":21.80,"wall":1.60},
  \{"id":7,"name":"CT-29","bore":28.80,"wall":2.00}],"grommets":[\{"id":1,"name":"GR-07",
  "smallest":3.00,"largest":7.00},\{"id":2,"name":"GR-10","smallest":7.00,"largest":10.00},
  \{"id":3,"name":"GR-14","smallest":10.00,"largest":14.00},\{"id":4,"name":"GR-18",
  "smallest":14.00,"largest":18.00},\{"id":5,"name":"GR-22","smallest":18.00,"largest":22.00},
  \{"id":6,"name":"GR-28","smallest":22.00,"largest":28.00},\{"id":7,"name":"GR-35",
  "smallest":28.00,"largest":35.00}]}}}
  """

test "a file or kept work from before there were picks opens with every branch on Automatic"
    with test_tabs {
  set_time_limit(120s)
  tab = open_harness(picked_doors())
  open_file(tab, doors_before_picks)
  tab.click("Replace my harness")
  expect kept(tab) == doors()

  contents = json.parse(doors_before_picks).at("harness").json()
  as_kept = contents.replace(`{"branches"`, `{"stet_version":2,"branches"`)
  older = open_kept(as_kept, browser: "another")
  expect overview(older) == overview(tab) and choice(older) == "Automatic"
}
