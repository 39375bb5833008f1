import test_tabs { css }
import ../harnesses { doors }
import ../steps { enter, kept, open_harness, overview, pick_for, select }

with test_tabs

const doors_overview: List<Text> = [
  "Trunk | — | 46 | 14.63 mm | CT-17 | 58.9% | GR-22 | 6.17 m",
  "Left | Trunk | 21 | 10.22 mm | CT-13 | 51.7% | Not used | 2.25 m",
  "Mirror | Left | 4 | 5.41 mm | CT-07 | 45.5% | Not used | 0.67 m",
  "Right | Trunk | 27 | 12.33 mm | CT-15 | 51.9% | Not used | 1.79 m",
]

test "the overview has each branch under its parent, and selecting one shows it" {
  set_time_limit(120s)
  tab = open_harness(doors())
  expect overview(tab) == doors_overview
  for (name, wires, thick, figures) in [
    ("Left", 21, 1, ["10.22 mm", "CT-13", "Not used", "2.25 m"]),
    ("Right", 27, 1, ["12.33 mm", "CT-15", "Not used", "1.79 m"]),
    ("Mirror", 4, 1, ["5.41 mm", "CT-07", "Not used", "0.67 m"]),
    ("Trunk", 46, 0, ["14.63 mm", "CT-17", "GR-22", "6.17 m"]),
  ] {
    select(tab, name)
    expect tab.texts(css("#overview [aria-current=true]")) == [name] and tab.value("Branch") == name
    expect tab.count(css(".wire")) == wires and tab.count(css(".wire[r='2000']")) == thick
    expect tab.texts(css("#packed .figure, :is(#sleeve, #grommet, #tape) strong"))
      == figures.map(it => Text(it))
    expect tab.value(css("#sleeve-list tr:has(.primary) td:first-child input")) == figures[1]
  }

  expect tab.is_disabled("Undo") and kept(tab) == doors()
}

test "a new branch leaves from the selected one, with its settings, and is one Undo step" {
  set_time_limit(120s)
  tab = open_harness(doors())
  select(tab, "Left")
  enter(tab, "Fill limit", "60")
  tab.click("Grommet in use")
  tab.click("Add a branch")
  expect overview(tab)[3] == "Branch 5 | Left | 0 | — | — | — | — | —"
  expect tab.texts(css("#overview [aria-current=true]")) == ["Branch 5"]
  expect tab.is_focused("Branch") and tab.value("Branch") == ""
  expect tab.value("Branch length") == "605" and tab.value("Fill limit") == "60"
  expect tab.is_checked("Sleeve in use") and not tab.is_checked("Grommet in use")

  tab.click("Undo")
  expect overview(tab).size == 4 and tab.value("Branch") == "Trunk"
  expect tab.value("Fill limit") == "70" and overview(tab)[1].contains("GR-18")
}

test "a name that's still being typed stays with its branch when another is selected" {
  set_time_limit(120s)
  tab = open_harness(doors())
  select(tab, "Left")
  tab.type("Branch", "Driver")
  select(tab, "Right")
  expect tab.value("Branch") == "Right"
  expect overview(tab) == doors_overview.map(line => line.replace("Left", "Driver"))
}

test "a branch can be moved, but isn't offered itself or one beyond it" {
  set_time_limit(120s)
  tab = open_harness(doors())
  expect tab.count(css("#leaves-from")) == 0
  select(tab, "Left")
  expect tab.texts(css("#leaves-from option")) == ["Trunk", "Right"]

  select(tab, "Mirror")
  tab.type("Leaves from", "Right")
  expect overview(tab).map(line => line.split('|').list()[..5].join("|")) == [
    "Trunk | — | 46 | 14.63 mm | CT-17 ",
    "Left | Trunk | 17 | 8.79 mm | CT-10 ",
    "Right | Trunk | 30 | 12.57 mm | CT-15 ",
    "Mirror | Right | 4 | 5.41 mm | CT-07 ",
  ]
  expect overview(tab)[0] == doors_overview[0]
    and overview(tab)[3] == doors_overview[2].replace("Left", "Right")
  tab.click("Undo")
  expect overview(tab) == doors_overview
    and tab.value("Leaves from") == "2"
    and tab.is_disabled("Undo")
}

test "a branch that's needed isn't removed, and the message says by which" {
  set_time_limit(120s)
  tab = open_harness(doors())
  expect tab.is_disabled("Remove this branch")
  for (name, message) in [
    ("Left", "Left can’t be removed, because Mirror leaves from it."),
    ("Mirror", "Mirror can’t be removed, because a row in Trunk goes to it."),
  ] {
    select(tab, name)
    tab.click("Remove this branch")
    expect tab.has_text(css(".toasts"), message) and tab.value("Branch") == name
  }

  expect kept(tab) == doors() and tab.is_disabled("Undo")
}

test "the fortieth branch is the last" {
  set_time_limit(120s)
  var large = harnesses.with_example_lists([harnesses.branch_of(1, "", none, 1, [])])
  for id in 1..39 { _ = large.add_branch(id) }
  tab = open_harness(large)
  tab.click("Add a branch")
  expect tab.texts(css("#overview [aria-current=true]")) == ["Branch 40"]
  expect tab.is_disabled("Add a branch") and overview(tab).size == 40
}

test "the overview marks just the sleeves that were picked, and says if one doesn't fit" {
  set_time_limit(120s)
  tab = open_harness(doors())
  for branch in ["Left", "Right"] { pick_for(tab, branch, "CT-17") }
  expect overview(tab) == [
    doors_overview[0],
    "Left | Trunk | 21 | 10.22 mm | CT-17 Picked | 28.1% | Not used | 2.25 m",
    doors_overview[2],
    "Right | Trunk | 27 | 12.33 mm | CT-17 Picked | 41.6% | Not used | 1.79 m",
  ]

  enter(tab, "Fill limit", "41")
  expect overview(tab)[3].contains("| CT-17 Picked Too full | — |")
  tab.click("Sleeve in use")
  expect overview(tab)[3].contains("| 12.33 mm | Not used | — |")

  // It's marked even if it's the one that Automatic would choose.
  pick_for(tab, "Trunk", "CT-17")
  expect overview(tab)[0] == doors_overview[0].replace("CT-17", "CT-17 Picked")
}
