import test_tabs { BrowserTab, css }
import ../harnesses { doors }
import ../steps { answer, enter, open_harness, order, overview, select }

with test_tabs

const doors_order: List<Text> = [
  "Sleeve CT-07 | Ø 6.80 mm | 0.300 m",
  "Sleeve CT-13 | Ø 12.70 mm | 0.605 m",
  "Sleeve CT-15 | Ø 15.40 mm | 0.400 m",
  "Sleeve CT-17 | Ø 17.20 mm | 1.200 m",
  "Grommet GR-22 | 18.00–22.00 mm | 1",
  "Tape | 19 × 0.13 mm | 10.88 m",
]

fn warnings(tab: BrowserTab) -> List<Text> { tab.texts(css("#order .alert")) }

test "the parts are the sum of the branches, and an empty branch adds nothing" {
  set_time_limit(120s)
  tab = open_harness(doors())
  expect order(tab) == doors_order and warnings(tab).is_empty()
  tab.click("Add a branch")
  tab.click("Grommet in use")
  enter(tab, "Tape width", "25")
  expect order(tab) == doors_order and warnings(tab).is_empty()
}

test "branches that take the same part share its line" {
  set_time_limit(120s)
  tab = open_harness(doors())
  select(tab, "Left")
  enter(tab, "Fill limit", "50")
  tab.click("Grommet in use")
  select(tab, "Right")
  tab.click("Grommet in use")
  select(tab, "Mirror")
  enter(tab, "Tape width", "9")
  expect order(tab) == [
    "Sleeve CT-07 | Ø 6.80 mm | 0.300 m",
    "Sleeve CT-15 | Ø 15.40 mm | 1.005 m",
    "Sleeve CT-17 | Ø 17.20 mm | 1.200 m",
    "Grommet GR-18 | 14.00–18.00 mm | 2",
    "Grommet GR-22 | 18.00–22.00 mm | 1",
    "Tape | 9 × 0.13 mm | 1.29 m",
    "Tape | 19 × 0.13 mm | 10.21 m",
  ]
}

test "a sleeve that's switched off isn't missed, but one that doesn't fit is" {
  set_time_limit(120s)
  tab = open_harness(doors())
  tab.click("Sleeve in use")
  expect answer(tab, "#grommet")[1].ends_with("sits on 15.15 mm.")
  expect answer(tab, "#spares")[0] == "No room" and warnings(tab).is_empty()
  expect order(tab) == doors_order[..3] + ["Grommet GR-18 | 14.00–18.00 mm | 1", doors_order[5]]
  expect overview(tab)[0] == "Trunk | — | 46 | 14.63 mm | Not used | — | GR-18 | 6.17 m"

  tab.click("Sleeve in use")
  expect order(tab) == doors_order and answer(tab, "#spares")[0] == "Room for 15"

  enter(tab, "Fill limit", "20")
  expect order(tab) == doors_order[..3] + [doors_order[5]]
  expect overview(tab)[0] == "Trunk | — | 46 | 14.63 mm | None fits | — | — | 6.17 m"
  expect warnings(tab) == [
    "This list is incomplete. This branch has too many wires, or lacks a part that fits: Trunk.",
  ]
}

test "a branch with too many wires has no answers, and the others keep theirs" {
  set_time_limit(240s)
  tab = open_harness(doors())
  before = overview(tab)[0]
  select(tab, "Mirror")
  enter(tab, "Quantity of wire size 1", "475")
  expect tab.count(css(".wire")) == 478 and answer(tab, "#sleeve")[0] == "None fits"
  select(tab, "Left")
  expect tab.count(css(".wire")) == 495 and answer(tab, "#sleeve")[0] == "None fits"
  select(tab, "Right")
  expect tab.is_visible("That’s 501 wires. This page packs up to 500 in one branch.")
  expect tab.count(css(".wire")) == 0 and overview(tab)[0] == before
  expect overview(tab)[3] == "Right | Trunk | 501 | Too many | — | — | — | —"
  expect warnings(tab)[0].ends_with("lack a part that fits: Left, Right, Mirror.")

  tapes = tab.texts(css("#overview td:last-child"))[..3]
  total = Meters.units(
    tapes.sum(text => (Meters.read(text.replace(" m", "")) else panic("that's no length")).units)
  )
  expect order(tab) == doors_order[3..5] + ["Tape | 19 × 0.13 mm | {total} m"]

  select(tab, "Mirror")
  enter(tab, "Quantity of wire size 1", "474")
  select(tab, "Right")
  expect tab.count(css(".wire")) == 500
}

test "the parts and the overview are in Spanish too" {
  set_time_limit(120s)
  tab = open_harness(doors())
  enter(tab, "Fill limit", "20")
  tab.click("Español")
  expect overview(tab)[1] == "Left | Trunk | 21 | 10.22 mm | CT-13 | 51.7% | No lleva | 2.25 m"
  expect order(tab)[0] == "Funda CT-07 | Ø 6.80 mm | 0.300 m"
  expect warnings(tab)[0].starts_with("Esta lista está incompleta. Este ramal")
}
