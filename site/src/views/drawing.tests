import test_tabs { css, open_tab }
import ../example
import ../harnesses { doors, lone }
import ../rules/wires { WireRow }
import ../steps {
  Circle, circle, drawn_wires, enter, expect_apart_and_inside, open_harness, open_with_wires,
  select,
}

with test_tabs

test "the drawing has exactly the wires entered, apart and inside the sleeve" {
  set_time_limit(120s)
  tab = open_tab("/")
  enter(tab, "Quantity of wire size 1", "11")
  enter(tab, "Diameter of wire size 2", "1.75")
  tab.click("Remove wire size 3")

  drawn = drawn_wires(tab)
  expect drawn.size == 31
  expect [650, 875, 1500, 2150].map(radius => drawn.count(it => it.radius == radius))
    == [11, 14, 4, 2]
  expect tab.count(css(".wire[r='875'][fill='#f2c230']")) == 14
  expect tab.attribute(css("i:has(+ #wire-2)"), "style") == "border-color: rgb(242, 194, 48);"
  expect_apart_and_inside(drawn, circle(tab, ".bundle").radius)
  expect circle(tab, ".bundle").radius < circle(tab, ".taped").radius <= circle(tab, ".bore").radius
}

// The search uses floats and ships as Wasm, which no proof reads.
test "the browser draws each wire to the micron where native code packs it" {
  set_time_limit(120s)
  packed = wires.pack(example.wire_rows).wires
  expect drawn_wires(open_tab("/"))
    == packed.map(wire => Circle { x: wire.at.x, y: wire.at.y, radius: wire.diameter.units * 5 })
}

test "going back to the same wires brings back the same packing" {
  set_time_limit(120s)
  tab = open_tab("/")
  before = drawn_wires(tab)
  enter(tab, "Quantity of wire size 1", "17")
  expect drawn_wires(tab) != before
  tab.click("Add a size")
  expect tab.is_focused("Diameter of wire size 6")
  enter(tab, "Diameter of wire size 6", "1.3")
  expect drawn_wires(tab) == before
}

// √(2 × 6²) is 8.485 mm.
test "the estimate is called out when it's too small, and follows its factor" {
  tab = open_with_wires(2, 6)
  expect tab.texts(css("#packed dd")) == ["12.00 mm", "2 wires fill 50% of the circle"]
  expect tab.texts(css("#estimate dd")) == ["10.18 mm", "1.82 mm too small for this packing"]
  expect [".estimate", ".melted", ".outline"].map(it => circle(tab, it).radius)
    == [5090, 4245, 6000]
  expect tab.texts(css(".drawing text")) == ["Ø 12.00", "Ø 10.18"]
  expect tab.attribute(css("g:has(> .bundle)"), "transform")
    == tab.attribute(css("g:has(> .estimate)"), "transform")
  enter(tab, "Factor for the area estimate", "1.5")
  expect tab.texts(css("#estimate dd")) == ["12.73 mm", "0.73 mm more than the packing"]
}

test "with no wires, or too many, the page says so and draws none" {
  set_time_limit(120s)
  tab = open_with_wires(500, 1)
  expect tab.count(css(".wire")) == 500
  tab.click("Add a size")
  expect tab.is_visible("That’s 501 wires. This page packs up to 500 in one branch.")
  expect tab.count(css(".wire")) == 0
  for row in 1..=2 { tab.click("Remove wire size {row}") }
  expect tab.is_visible("Enter some wires, and their bundle is drawn here.")
}

test "a sleeve that's much wider than its bundle is still all in the picture" {
  tab = open_with_wires(1, 1)
  expect tab.bounding_box(css(".sleeve")).height < tab.bounding_box(css("svg:has(.sleeve)")).height
}

// Rows are numbered as they're added, so a list that's been in use for a while has numbers like
// these.
test "two sizes are told apart by color, after other rows have come and gone" {
  rows = [WireRow { id: 1, diameter: 1.3, count: 1 }, WireRow { id: 13, diameter: 1.4, count: 1 }]
  tab = open_harness(lone(wires: rows))
  expect tab.attribute(css(".wire[r='650']"), "fill")
    != tab.attribute(css(".wire[r='700']"), "fill")
}

test "a diameter has one color in every branch, in both drawings and the lists, and it's no other's" {
  set_time_limit(120s)
  tab = open_harness(doors())
  swatch = "i[style='border-color: rgb(166, 124, 242);']"
  for (branch, count) in [("Left", 1), ("Right", 1), ("Mirror", 1), ("Trunk", 0)] {
    select(tab, branch)
    expect tab.count(css(".wire[r='2000'][fill='#a67cf2']")) == count
    for colored in [".wire[fill='#a67cf2']", "#tape rect[fill='#a67cf2']", swatch] {
      expect tab.count(css(colored)) == count
    }
  }
}
