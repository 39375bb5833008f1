import test_tabs { css }
import ../harnesses { doors }
import ../steps { enter, kept, open_harness, overview, select, table_rows }

with test_tabs

test "rows that were entered elsewhere are listed with their ends, and can't be changed here" {
  set_time_limit(120s)
  tab = open_harness(doors())
  expect tab.count(css("#passing")) == 0
  select(tab, "Left")
  passing: List<Text> = [
    "1.30 | 15 | Trunk | Left",
    "4.30 | 2 | Trunk | Left",
    "1.30 | 3 | Trunk | Mirror",
    "4.00 | 1 | Mirror | Right",
  ]
  expect table_rows(tab, "#passing", 4) == passing
  expect tab.count(css("#passing :is(input, select, button)")) == 0
    and tab.is_disabled("Clear wires")
  expect tab.attribute(css("#passing tr:last-of-type i"), "style")
    == "border-color: rgb(166, 124, 242);"
  expect tab.attribute(css(".wire[r='2000']"), "fill") == "#a67cf2"

  tab.click("Add a size")
  expect tab.value("Branch that wire size 1 goes to") == "2" and tab.count(css(".wire")) == 22
  expect table_rows(tab, "#passing", 4) == passing
  tab.click("Clear wires")
  expect kept(tab) == doors()
}

test "once Trunk's wires go to Left, Mirror can be removed, and one Undo brings it back" {
  set_time_limit(120s)
  tab = open_harness(doors())
  tab.type("Branch that wire size 3 goes to", "Left")
  before = overview(tab)
  expect before[2].starts_with("Mirror | Left | 1 | 4.00 mm")

  select(tab, "Mirror")
  tab.click("Remove this branch")
  expect tab.value("Branch") == "Left" and overview(tab).size == 3
  expect overview(tab)[1].starts_with("Left | Trunk | 20 | 9.19 mm | CT-10")
  expect overview(tab)[2].starts_with("Right | Trunk | 26 | 11.57 mm | CT-13")

  tab.click("Undo")
  select(tab, "Mirror")
  expect overview(tab) == before and tab.count(css(".wire[r='2000']")) == 1
}

test "renaming a branch changes no route, even to another's name or number" {
  set_time_limit(120s)
  tab = open_harness(doors())
  select(tab, "Right")
  enter(tab, "Branch", each("Left", "Branch 2", ""))
  expect tab.count(css(".wire")) == 27 and kept(tab).trunk().wires == doors().trunk().wires
}

test "a branch whose rows were all entered elsewhere says so in one line, on paper too" {
  set_time_limit(120s)
  (line, empty) = ("None were entered here.", "Nothing is listed yet.")
  tab = open_harness(doors())
  expect not tab.is_visible(line)
  select(tab, "Left")
  for is_printing in [true, false] {
    tab.set_printing(is_printing)
    expect tab.is_visible(line) and not tab.is_visible(empty)
    expect table_rows(tab, "#passing", 4).size == 4
  }

  tab.click("Add a size")
  expect tab.is_focused("Diameter of wire size 1") and not tab.is_visible(line)

  // With no rows from anywhere, the list really is empty.
  tab.click("Add a branch")
  expect tab.is_visible(empty) and not tab.is_visible(line)

  tab.click("Español")
  select(tab, "Right")
  expect tab.is_visible("Aquí no se capturó ninguno.")
}
