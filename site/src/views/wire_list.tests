import test_tabs { css, open_tab }
import ../example
import ../harnesses { doors, lone }
import ../rules/wires { WireRow }
import ../steps {
  Circle, circle, drawn_wires, enter, expect_apart_and_inside, keep_unheard, kept, open_harness,
  open_with_wires, overview, select, table_rows,
}

with test_tabs

test "the drawing has exactly the wires entered, apart and inside the sleeve" {
  set_time_limit(120s)
  tab = open_tab("/")
  enter(tab, "Quantity of wire size 1", "11")
  enter(tab, "Diameter of wire size 2", "1.75")
  tab.click("Remove wire size 3")

  drawn = drawn_wires(tab)
  expect drawn.size == 31
  expect [650, 875, 1500, 2150].map(radius => drawn.count(it => it.radius == radius))
    == [11, 14, 4, 2]
  expect tab.count(css(".wire[r='875'][fill='#f2c230']")) == 14
  expect tab.attribute(css("i:has(+ #wire-2)"), "style") == "border-color: rgb(242, 194, 48);"
  expect_apart_and_inside(drawn, circle(tab, ".bundle").radius)
  expect circle(tab, ".bundle").radius < circle(tab, ".taped").radius <= circle(tab, ".bore").radius
}

// The search uses floats and ships as Wasm, which no proof reads.
test "the browser draws each wire to the micron where native code packs it" {
  set_time_limit(120s)
  packed = wires.pack(example.wire_rows).wires
  expect drawn_wires(open_tab("/"))
    == packed.map(wire => Circle { x: wire.at.x, y: wire.at.y, radius: wire.diameter.units * 5 })
}

test "going back to the same wires brings back the same packing" {
  set_time_limit(120s)
  tab = open_tab("/")
  before = drawn_wires(tab)
  enter(tab, "Quantity of wire size 1", "17")
  expect drawn_wires(tab) != before
  tab.click("Add a size")
  expect tab.is_focused("Diameter of wire size 6")
  enter(tab, "Diameter of wire size 6", "1.3")
  expect drawn_wires(tab) == before
}

// √(2 × 6²) is 8.485 mm.
test "the estimate is called out when it's too small, and follows its factor" {
  tab = open_with_wires(2, 6)
  expect tab.texts(css("#packed dd")) == ["12.00 mm", "2 wires fill 50% of the circle"]
  expect tab.texts(css("#estimate dd")) == ["10.18 mm", "1.82 mm too small for this packing"]
  expect [".estimate", ".melted", ".outline"].map(it => circle(tab, it).radius)
    == [5090, 4245, 6000]
  expect tab.texts(css(".drawing text")) == ["Ø 12.00", "Ø 10.18"]
  expect tab.attribute(css("g:has(> .bundle)"), "transform")
    == tab.attribute(css("g:has(> .estimate)"), "transform")
  enter(tab, "Factor for the area estimate", "1.5")
  expect tab.texts(css("#estimate dd")) == ["12.73 mm", "0.73 mm more than the packing"]
}

test "with no wires, or too many, the page says so and draws none" {
  set_time_limit(120s)
  tab = open_with_wires(500, 1)
  expect tab.count(css(".wire")) == 500
  tab.click("Add a size")
  expect tab.is_visible("That’s 501 wires. This page packs up to 500 in one branch.")
  expect tab.count(css(".wire")) == 0
  for row in 1..=2 { tab.click("Remove wire size {row}") }
  expect tab.is_visible("Enter some wires, and their bundle is drawn here.")
}

test "a diameter that can't be used is put back when the person moves on" {
  tab = open_with_wires(1, 2)
  for text in ["0", "-1", "51", "1.234", "abc", ""] {
    tab.type("Diameter of wire size 1", text)
    tab.press("tab")
    expect tab.value("Diameter of wire size 1") == "2.00"
    expect tab.texts(css("#packed .figure")) == ["2.00 mm"]
  }

  expect tab.has_text(css(".toasts"), "Enter a number from 0.1 to 50, with up to two decimals.")
}

test "the person is told what a quantity may be" {
  tab = open_with_wires(3, 2)
  tab.type("Quantity of wire size 1", "600")
  tab.press("tab")
  expect tab.has_text(css("body"), "Enter a whole number from 0 to 500.")
  expect tab.value("Quantity of wire size 1") == "3" and tab.count(css(".wire")) == 3
}

// Rows are numbered as they're added, so a list that's been in use for a while has numbers like
// these.
test "two sizes are told apart by color, after other rows have come and gone" {
  rows = [WireRow { id: 1, diameter: 1.3, count: 1 }, WireRow { id: 13, diameter: 1.4, count: 1 }]
  tab = open_harness(lone(wires: rows))
  expect tab.attribute(css(".wire[r='650']"), "fill")
    != tab.attribute(css(".wire[r='700']"), "fill")
}

test "rows that were entered elsewhere are listed with their ends, and can't be changed here" {
  set_time_limit(120s)
  tab = open_harness(doors())
  expect tab.count(css("#passing")) == 0
  select(tab, "Left")
  passing: List<Text> = [
    "1.30 | 15 | Trunk | Left",
    "4.30 | 2 | Trunk | Left",
    "1.30 | 3 | Trunk | Mirror",
    "4.00 | 1 | Mirror | Right",
  ]
  expect table_rows(tab, "#passing", 4) == passing
  expect tab.count(css("#passing :is(input, select, button)")) == 0
    and tab.is_disabled("Clear wires")
  expect tab.attribute(css("#passing tr:last-of-type i"), "style")
    == "border-color: rgb(166, 124, 242);"
  expect tab.attribute(css(".wire[r='2000']"), "fill") == "#a67cf2"

  tab.click("Add a size")
  expect tab.value("Branch that wire size 1 goes to") == "2" and tab.count(css(".wire")) == 22
  expect table_rows(tab, "#passing", 4) == passing
  tab.click("Clear wires")
  expect kept(tab) == doors()
}

test "once Trunk's wires go to Left, Mirror can be removed, and one Undo brings it back" {
  set_time_limit(120s)
  tab = open_harness(doors())
  tab.type("Branch that wire size 3 goes to", "Left")
  before = overview(tab)
  expect before[2].starts_with("Mirror | Left | 1 | 4.00 mm")

  select(tab, "Mirror")
  tab.click("Remove this branch")
  expect tab.value("Branch") == "Left" and overview(tab).size == 3
  expect overview(tab)[1].starts_with("Left | Trunk | 20 | 9.19 mm | CT-10")
  expect overview(tab)[2].starts_with("Right | Trunk | 26 | 11.57 mm | CT-13")

  tab.click("Undo")
  select(tab, "Mirror")
  expect overview(tab) == before and tab.count(css(".wire[r='2000']")) == 1
}

test "renaming a branch changes no route, even to another's name or number" {
  set_time_limit(120s)
  tab = open_harness(doors())
  select(tab, "Right")
  enter(tab, "Branch", each("Left", "Branch 2", ""))
  expect tab.count(css(".wire")) == 27 and kept(tab).trunk().wires == doors().trunk().wires
}

test "two tabs at once can't make a loop, or a route to a branch that's gone" {
  set_time_limit(120s)
  var spare = doors()
  _ = spare.add_branch(harnesses.trunk)
  tab = open_harness(spare)

  // The other tab's saves are made just before this one's, and haven't been heard of yet.
  expect spare.remove_branch(5) is none
  keep_unheard(tab, spare)
  tab.type("Branch that wire size 1 goes to", "Branch 5")
  expect kept(tab) == spare and tab.value("Branch that wire size 1 goes to") == "2"

  select(tab, "Left")
  expect spare.change_branch(harnesses.right, it => it.leaves_from = harnesses.left)
  keep_unheard(tab, spare)
  tab.type("Leaves from", "Right")
  expect kept(tab) == spare and tab.value("Leaves from") == "1"
}

test "an entry in a branch that another tab has just removed doesn't land in the trunk" {
  set_time_limit(120s)
  var spare = doors()
  _ = spare.add_branch(harnesses.trunk)
  tab = open_harness(spare)
  select(tab, "Branch 5")
  tab.type("Fill limit", "20")
  keep_unheard(tab, doors())
  tab.press("enter")
  expect kept(tab) == doors() and tab.value("Branch") == "Trunk" and tab.value("Fill limit") == "70"
}

test "a branch whose rows were all entered elsewhere says so in one line, on paper too" {
  set_time_limit(120s)
  (line, empty) = ("None were entered here.", "Nothing is listed yet.")
  tab = open_harness(doors())
  expect not tab.is_visible(line)
  select(tab, "Left")
  for is_printing in [true, false] {
    tab.set_printing(is_printing)
    expect tab.is_visible(line) and not tab.is_visible(empty)
    expect table_rows(tab, "#passing", 4).size == 4
  }

  tab.click("Add a size")
  expect tab.is_focused("Diameter of wire size 1") and not tab.is_visible(line)

  // With no rows from anywhere, the list really is empty.
  tab.click("Add a branch")
  expect tab.is_visible(empty) and not tab.is_visible(line)

  tab.click("Español")
  select(tab, "Right")
  expect tab.is_visible("Aquí no se capturó ninguno.")
}

test "a diameter has one color in every branch, in both drawings and the lists, and it's no other's" {
  set_time_limit(120s)
  tab = open_harness(doors())
  swatch = "i[style='border-color: rgb(166, 124, 242);']"
  for (branch, count) in [("Left", 1), ("Right", 1), ("Mirror", 1), ("Trunk", 0)] {
    select(tab, branch)
    expect tab.count(css(".wire[r='2000'][fill='#a67cf2']")) == count
    for colored in [".wire[fill='#a67cf2']", "#tape rect[fill='#a67cf2']", swatch] {
      expect tab.count(css(colored)) == count
    }
  }
}
