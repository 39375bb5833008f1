// What's on paper. These apply the print styles, and test/printout.mjs checks a real PDF.
import test_tabs { BoundingBox, BrowserTab, css, open_tab }
import ../example
import ../harnesses { doors, like_rows, lone, long_chain, one_of_each }
import ../rules/branch { Settings }
import ../rules/grommets { Grommet }
import ../rules/sleeves { Sleeve }
import ../rules/tape { Tape }
import ../rules/wires { WireRow }
import ../steps {
  enter, expect_inside, harness_lists, open_harness, open_with_wires, order, overview,
  print_preview, select, sheet_height, sheet_width, table_rows,
}

with test_tabs

test "the printout has the answers and what they rest on, and no buttons or size lists" {
  tab = open_with_wires(2, 6)
  enter(tab, "Branch", "Left door")
  enter(tab, "Their outside Ø", "3.9")
  screen_only = ["Print", "Add a size", "Zoom in", "Draw them", "Your sleeves", "Your grommets"]
  for label in screen_only { expect tab.is_visible(label) }

  print_preview(tab)
  for label in screen_only { expect not tab.is_visible(label) }
  expect tab.is_visible("Left door")
  for figure in ["12.00 mm", "10.18 mm", "CT-13", "GR-18", "Room for 2", "5.14 m"] {
    expect tab.is_visible(figure)
  }

  for card in ["#sleeve", "#grommet", "#spares", "#tape"] {
    expect tab.is_visible(css("{card} .answer p"))
  }

  fields = [
    ("Diameter of wire size 1", "6.00"),
    ("Quantity of wire size 1", "2"),
    ("Factor for the area estimate", "1.20"),
    ("Fill limit", "70"),
    ("It sits on", "on_sleeve"),
    ("Their outside Ø", "3.90"),
    ("They may go", "in_sleeve"),
    ("Branch length", "1200"),
    ("Tape width", "19.00"),
    ("Overlap", "50"),
    ("Tape thickness", "0.13"),
  ]
  for (field, value) in fields { expect tab.is_visible(field) and tab.value(field) == value }
}

test "the example prints on one sheet, in either language" {
  tab = open_tab("/")
  if each(false, true) { tab.click("Español") }
  print_preview(tab)
  expect not tab.overflows_horizontally(css("html"))
  expect not tab.overflows_horizontally(css(".wires .entries"))
  expect tab.bounding_box(css(".page")).height <= F64(sheet_height)
}

test "a drawing that's zoomed in still prints with all its wires" {
  tab = open_with_wires(7, 2)
  for _ in 0..2 { tab.click("Zoom in") }
  print_preview(tab)
  drawn = tab.bounding_boxes(css(".wire"))
  expect drawn.size == 7
  for wire in drawn {
    expect_inside(wire, tab.bounding_box(css(".zoomable-frame")))
  }
}

test "a list of wires that scrolls on the screen is printed in full" {
  set_time_limit(120s)
  tab = open_harness(lone(wires: like_rows(80, 1, 1)))
  print_preview(tab)
  printed = tab.bounding_boxes(css(".swatched"))
  expect printed.size == 80
  expect_inside(printed[79], tab.bounding_box(css(".wires .entries")))
}

test "a long name is printed in full" {
  name = "Arnés puerta delantera izquierda 971-120-AB rev. C"
  tab = open_harness(one_of_each(name: name))
  print_preview(tab)
  expect not tab.overflows_horizontally(css("#wires > p"))
  expect tab.is_visible(name)
}

// Paper can't be scrolled, so whatever is wider than its box is lost.
test "nothing is cut off on paper, with the longest entry in every field" {
  set_time_limit(120s)
  name = each("Puerta ".repeat(20), "W".repeat(120))
  longest = lone(
    name: name,
    wires: [
      WireRow { id: 1, diameter: 0.1, count: 100 },
      WireRow { id: 2, diameter: 50, count: 1 },
    ],
    settings: Settings {
      ..example.settings,
      fill_limit: 100,
      seat: :on_tape,
      length: 100_000,
      tape: Tape { width: 200, thickness: 20, overlap: -300 },
      spare_diameter: 50,
    },
    sleeves: [Sleeve { id: 1, name, bore: 2000, wall: 1.6 }],
    grommets: [Grommet { id: 1, name, smallest: 22, largest: 2000 }],
  )

  tab = open_harness(longest)
  tab.click("Español")
  print_preview(tab)
  expect tab.texts(css(".answers strong"))[..2] == [name.trim(), name.trim()]
  expect not tab.overflows_horizontally(css("html, .card, .board, .card :is(input, select, p)"))
}

fn print_rows(count: Int) -> BrowserTab {
  tab = open_harness(one_of_each(wires: like_rows(count, 1, 1)))
  print_preview(tab)
  tab
}

const first_sheet = BoundingBox {
  x: 0.0,
  y: 0.0,
  width: F64(sheet_width),
  height: F64(sheet_height),
}

test "with 55 rows of wires, the drawing is still on the first sheet" {
  set_time_limit(120s)
  expect_inside(print_rows(55).bounding_box(css(".pictures")), first_sheet)
}

// The tests can't see page breaks, but there's none within the first sheet.
test "however long the list is, the drawing prints in the same place and at the same size" {
  set_time_limit(120s)
  usual = print_rows(1).bounding_box(css(".drawing"))
  expect_inside(usual, first_sheet)
  for count in [12, 30, 130] {
    expect print_rows(count).bounding_box(css(".drawing")) == usual
  }
}

test "a lone branch prints without the overview, the parts or where its rows go" {
  tab = open_with_wires(2, 6)
  for label in ["Branches", "Parts to order", "Goes to"] { expect tab.is_visible(label) }
  print_preview(tab)
  for label in ["Branches", "Parts to order", "Goes to"] { expect not tab.is_visible(label) }
}

test "a harness prints its overview and its parts, and then the selected branch" {
  set_time_limit(120s)
  tab = open_harness(doors())
  select(tab, "Left")
  (branches, parts, rows) = (overview(tab), order(tab), table_rows(tab, "#passing", 4))
  print_preview(tab)
  expect [branches.size, parts.size, rows.size] == [4, 6, 4]
  expect overview(tab) == branches
    and order(tab) == parts
    and table_rows(tab, "#passing", 4) == rows
  for name in ["Trunk", "Left", "Right", "Mirror"] {
    expect tab.is_visible(css("#overview td button", text: name))
  }

  expect tab.texts(css(".printed-name")) == ["Left"] and tab.count(css(".wire")) == 21
  boxes = ["#overview", "#order", ".workbench", ".answers"].map(it => tab.bounding_box(css(it)))
  for at in 1..boxes.size { expect boxes[at - 1].y + boxes[at - 1].height <= boxes[at].y }
}

test "the printout marks a picked sleeve, in the overview and on its card" {
  set_time_limit(120s)
  tab = open_harness(harnesses.picked_doors())
  select(tab, "Left")
  expect not tab.is_visible(css("#sleeve .picked"))
  print_preview(tab)
  expect tab.texts(css("#overview td:has(.picked)")) == ["CT-17 Picked", "CT-22 Picked"]
  expect tab.texts(css(".printed-choice")) == ["CT-17 Picked"]
  expect tab.bounding_boxes(css(".picked")).count(mark => mark.width > 0.0) == 3
}

test "a lone branch has no overview on paper, so its card says whether its sleeve was picked" {
  tab = open_with_wires(2, 6)
  is_picked = each(false, true)
  if is_picked { tab.type("Sleeve choice", "CT-22 · Ø 21.80 mm") }
  print_preview(tab)
  expect tab.is_visible(css(".printed-choice")) and not tab.is_visible(css("#sleeve select"))
  expect tab.texts(css(".printed-choice")) == [if is_picked { "CT-22 Picked" } else { "Automatic" }]
}

test "forty branches print in full, with every row's two ends and nothing cut off" {
  set_time_limit(120s)
  tab = open_harness(long_chain(40))
  tab.click(css("#branch-2"))
  print_preview(tab)
  for (list, count) in [("#overview .figures", 40), ("#passing", 39)] {
    rows = tab.bounding_boxes(css("{list} tbody tr"))
    expect rows.size == count
    expect_inside(rows[count - 1], tab.bounding_box(css(list)))
  }

  expect tab.texts(css(".printed-end")) == ["Puerta delantera izquierda 971-120-AB/2"]
  expect tab.is_visible(css(".printed-end")) and not tab.overflows_horizontally(css(harness_lists))
}
