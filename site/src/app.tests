import test_tabs { BoundingBox, BrowserTab, css, open_tab }
import ./example
import ./harnesses { branch_of, doors, like_rows, lone, one_of_each }
import ./rules/branch { RoutedRow, Settings }
import ./rules/grommets { Grommet }
import ./rules/harness { Harness }
import ./rules/sleeves { Sleeve }
import ./rules/tape { Tape }
import ./rules/wires { WireRow }
import ./steps {
  answer, enter, enter_pair, kept_text, name_fields, number_fields, open_harness, open_with_wires,
  order, overview, select, table_rows,
}

with test_tabs

// Σd² is 174.52 mm², so the estimate is 1.2 × 13.211 mm.
test "a first visit shows the example beside its estimate" {
  tab = open_tab("/")
  expect tab.texts(css("#packed dd")) == ["14.63 mm", "46 wires fill 82% of the circle"]
  expect tab.texts(css("#estimate dd")) == ["15.85 mm", "1.22 mm more than the packing"]
  expect tab.count(css(".wire")) == 46
}

test "a pair of 6 mm wires gets all its answers, and its parts" {
  set_time_limit(120s)
  tab = enter_pair()
  expect tab.texts(css("#packed .figure")) == ["12.00 mm"]
  expect tab.texts(css("#estimate dd")) == ["10.18 mm", "1.82 mm too small for this packing"]
  expect answer(tab, "#sleeve")
    == ["CT-13", "Its 12.70 mm bore takes the 12.52 mm taped bundle, and is 44.6% full."]
  expect answer(tab, "#grommet")
    == ["GR-18", "It seals on 14.00 to 18.00 mm, and sits on 15.30 mm."]
  expect answer(tab, "#spares") == [
    "Room for 24",
    "Another would reach the fill limit. With them the bundle is 12.07 mm, and takes more tape.",
  ]
  expect order(tab) == [
    "Sleeve CT-13 | Ø 12.70 mm | 1.200 m",
    "Grommet GR-18 | 14.00–18.00 mm | 1",
    "Tape | 19 × 0.13 mm | 5.14 m",
  ]
}

test "the page fits a phone" {
  tab = open_with_wires(3, 2)
  tab.resize(360, 740)
  expect not tab.overflows_horizontally(css("html"))
}

fn open_on_phone(saved: Harness, is_spanish: Bool) -> BrowserTab {
  tab = open_harness(saved, is_phone: true)
  if is_spanish { tab.click("Español") }
  tab
}

test "on a phone, CT-15's row shows its number, verdict, figures and remove button" {
  set_time_limit(120s)
  (is_spanish, verdict) = each((false, "Too full · 73.5%"), (true, "Muy llena · 73.5%"))
  tab = open_on_phone(example.harness(), is_spanish)
  row = "#sleeve-list tr:has(#sleeve-4)"
  expect [1, 3, 4].map(cell => tab.value(css("{row} td:nth-child({cell}) input")))
    == ["CT-15", "15.40", "1.30"]
  expect tab.texts(css("{row} .badge")) == [verdict]

  parts = tab.bounding_boxes(css("{row} :is(input, .badge, button)"))
  expect parts.size == 5
  for part in parts {
    expect_inside(part, tab.bounding_box(css("#sleeve-list .entries")))
  }

  expect not tab.overflows_horizontally(css("html, .entries, {row} :is(input, .badge)"))
}

const screen_widths = [320, 360, 390, 600, 768, 769, 900, 1100, 1200, 1280]

test "no list is cut off at any width, with the longest figures and verdicts" {
  set_time_limit(120s)
  longest = lone(
    wires: [WireRow { id: 1, diameter: 6, count: 2 }],
    settings: Settings { ..example.settings, fill_limit: 40 },
    sleeves: [
      Sleeve { id: 1, name: "CT-2000-PA6-BLACK", bore: 2000, wall: 20 },
      Sleeve { id: 2, name: "CT-13", bore: 12.7, wall: 1.3 },
    ],
    grommets: [Grommet { id: 1, name: "GR-2000-EPDM", smallest: 2000, largest: 1999.99 }],
  )
  tab = open_on_phone(longest, each(false, true))
  for width in screen_widths {
    tab.resize(width, 800)
    expect not tab.overflows_horizontally(css("html, .entries, td, .numeric input, .badge"))

    // In a card, a long part number has a line to itself. In a table, it scrolls within its field.
    if width <= 768 { expect not tab.overflows_horizontally(css(".entries input")) }
    parts = tab.bounding_boxes(css(".size-lists td :is(input, .badge, button)"))
    expect parts.size == 15
    for index, part in parts { expect not parts[..index].any(other => other.overlaps(part)) }
  }
}

// The box, and 6 pixels all around it.
fn with_margin(box: BoundingBox) -> BoundingBox {
  BoundingBox { x: box.x - 6.0, y: box.y - 6.0, width: box.width + 12.0, height: box.height + 12.0 }
}

test "on a phone, the zoom buttons leave room around the estimate's dimension" {
  tab = open_on_phone(example.harness(), false)
  dimension = tab.bounding_box(css("svg:has(.estimate) text"))
  expect not with_margin(tab.bounding_box(css(".zoomable-buttons"))).overlaps(dimension)
}

// However it's zoomed or dragged, the drawing stays within its frame.
test "at any width, the zoom buttons, the drawing's frame and its key keep clear of each other" {
  set_time_limit(120s)
  is_spanish = each(false, true)
  tab = open_on_phone(one_of_each(), is_spanish)
  tab.click(if is_spanish { "Dibujarlos" } else { "Draw them" })
  for width in screen_widths {
    tab.resize(width, 800)
    buttons = with_margin(tab.bounding_box(css(".zoomable-buttons")))
    (frame, legend) = (tab.bounding_box(css(".zoomable-frame")), tab.bounding_box(css(".legend")))
    expect not buttons.overlaps(frame) and not buttons.overlaps(legend)
    expect not legend.overlaps(frame)
    expect_inside(buttons, tab.bounding_box(css(".drawing")))
  }
}

test "clicking and typing at random breaks nothing" {
  set_time_limit(120s)
  open_with_wires(3, 2).run_random_steps(60)
}

test "a sleeve that's much wider than its bundle is still all in the picture" {
  tab = open_with_wires(1, 1)
  expect tab.bounding_box(css(".sleeve")).height < tab.bounding_box(css("svg:has(.sleeve)")).height
}

// This is as narrow as A4 and as short as US Letter, less margins of 1 cm, in CSS pixels.
const sheet_width = 718
const sheet_height = 980

fn print_preview(tab: BrowserTab) {
  tab.resize(sheet_width, sheet_height)
  tab.set_printing(true)
}

fn expect_inside(inner: BoundingBox, outer: BoundingBox) {
  expect outer.x <= inner.x < inner.x + inner.width <= outer.x + outer.width
  expect outer.y <= inner.y < inner.y + inner.height <= outer.y + outer.height
}

test "the printout has the answers and what they rest on, and no buttons or size lists" {
  tab = open_with_wires(2, 6)
  enter(tab, "Branch", "Left door")
  enter(tab, "Their outside Ø", "3.9")
  screen_only = ["Print", "Add a size", "Zoom in", "Draw them", "Your sleeves", "Your grommets"]
  for label in screen_only { expect tab.is_visible(label) }

  print_preview(tab)
  for label in screen_only { expect not tab.is_visible(label) }
  expect tab.is_visible("Left door")
  for figure in ["12.00 mm", "10.18 mm", "CT-13", "GR-18", "Room for 2", "5.14 m"] {
    expect tab.is_visible(figure)
  }

  for card in ["#sleeve", "#grommet", "#spares", "#tape"] {
    expect tab.is_visible(css("{card} .answer p"))
  }

  fields = [
    ("Diameter of wire size 1", "6.00"),
    ("Quantity of wire size 1", "2"),
    ("Factor for the area estimate", "1.20"),
    ("Fill limit", "70"),
    ("It sits on", "on_sleeve"),
    ("Their outside Ø", "3.90"),
    ("They may go", "in_sleeve"),
    ("Branch length", "1200"),
    ("Tape width", "19.00"),
    ("Overlap", "50"),
    ("Tape thickness", "0.13"),
  ]
  for (field, value) in fields { expect tab.is_visible(field) and tab.value(field) == value }
}

test "the example prints on one sheet, in either language" {
  tab = open_tab("/")
  if each(false, true) { tab.click("Español") }
  print_preview(tab)
  expect not tab.overflows_horizontally(css("html"))
  expect not tab.overflows_horizontally(css(".wires .entries"))
  expect tab.bounding_box(css(".page")).height <= F64(sheet_height)
}

test "a drawing that's zoomed in still prints with all its wires" {
  tab = open_with_wires(7, 2)
  for _ in 0..2 { tab.click("Zoom in") }
  print_preview(tab)
  drawn = tab.bounding_boxes(css(".wire"))
  expect drawn.size == 7
  for wire in drawn {
    expect_inside(wire, tab.bounding_box(css(".zoomable-frame")))
  }
}

test "a list of wires that scrolls on the screen is printed in full" {
  set_time_limit(120s)
  tab = open_harness(lone(wires: like_rows(80, 1, 1)))
  print_preview(tab)
  printed = tab.bounding_boxes(css(".swatched"))
  expect printed.size == 80
  expect_inside(printed[79], tab.bounding_box(css(".wires .entries")))
}

test "a quantity that's still being typed is counted before it's printed" {
  tab = open_with_wires(2, 6)
  tab.type("Quantity of wire size 1", "7")
  print_preview(tab)
  expect tab.value("Quantity of wire size 1") == "7"
  expect tab.count(css(".wire")) == 7
}

test "a name that's still being typed is there after a reload" {
  tab = open_with_wires(2, 6)
  tab.type("Branch", "Left door")
  tab.reload()
  expect tab.value("Branch") == "Left door"
}

// A field that's added to the page has to be added to these lists, and so to the tests of them all.
test "the tests know of every field that can be typed in" {
  typed_in = css("input:not([type=checkbox], [type=file])")
  expect open_harness(one_of_each()).count(typed_in) == name_fields.size + number_fields.size
}

test "in any field, no-break spaces around an entry make no difference" {
  set_time_limit(240s)
  (spaced, plain) = (open_harness(one_of_each()), open_harness(one_of_each(), browser: "another"))
  for field in name_fields + number_fields {
    enter(plain, field, "1")
    enter(spaced, field, "\u{a0}1\u{202f}")
    expect kept_text(spaced) == kept_text(plain)
  }
}

type Interruption = print | reload

test "in any field, printing or leaving the page does what Enter would have done" {
  set_time_limit(240s)
  interruption = each(Interruption.print, Interruption.reload)
  (hasty, careful) = (open_harness(one_of_each()), open_harness(one_of_each(), browser: "another"))
  for field in name_fields + number_fields {
    before = kept_text(careful)
    enter(careful, field, "1")
    expect kept_text(careful) != before

    hasty.type(field, "1")
    match interruption {
      :print => {
        for tab in [hasty, careful] { tab.set_printing(true) }
        expect hasty.screen() == careful.screen()
        for tab in [hasty, careful] { tab.set_printing(false) }
      }
      :reload => hasty.reload()
    }

    expect kept_text(hasty) == kept_text(careful)
  }
}

test "a long name is printed in full" {
  name = "Arnés puerta delantera izquierda 971-120-AB rev. C"
  tab = open_harness(one_of_each(name: name))
  print_preview(tab)
  expect not tab.overflows_horizontally(css("#wires > p"))
  expect tab.is_visible(name)
}

// Paper can't be scrolled, so whatever is wider than its box is lost.
test "nothing is cut off on paper, with the longest entry in every field" {
  set_time_limit(120s)
  name = each("Puerta ".repeat(20), "W".repeat(120))
  longest = lone(
    name: name,
    wires: [
      WireRow { id: 1, diameter: 0.1, count: 100 },
      WireRow { id: 2, diameter: 50, count: 1 },
    ],
    settings: Settings {
      ..example.settings,
      fill_limit: 100,
      seat: :on_tape,
      length: 100_000,
      tape: Tape { width: 200, thickness: 20, overlap: -300 },
      spare_diameter: 50,
    },
    sleeves: [Sleeve { id: 1, name, bore: 2000, wall: 1.6 }],
    grommets: [Grommet { id: 1, name, smallest: 22, largest: 2000 }],
  )

  tab = open_harness(longest)
  tab.click("Español")
  print_preview(tab)
  expect tab.texts(css(".answers strong"))[..2] == [name.trim(), name.trim()]
  expect not tab.overflows_horizontally(css("html, .card, .board, .card :is(input, select, p)"))
}

fn print_rows(count: Int) -> BrowserTab {
  tab = open_harness(one_of_each(wires: like_rows(count, 1, 1)))
  print_preview(tab)
  tab
}

const first_sheet = BoundingBox {
  x: 0.0,
  y: 0.0,
  width: F64(sheet_width),
  height: F64(sheet_height),
}

test "with 55 rows of wires, the drawing is still on the first sheet" {
  set_time_limit(120s)
  expect_inside(print_rows(55).bounding_box(css(".pictures")), first_sheet)
}

// The tests can't see page breaks, but there's none within the first sheet.
test "however long the list is, the drawing prints in the same place and at the same size" {
  set_time_limit(120s)
  usual = print_rows(1).bounding_box(css(".drawing"))
  expect_inside(usual, first_sheet)
  for count in [12, 30, 130] {
    expect print_rows(count).bounding_box(css(".drawing")) == usual
  }
}

test "a lone branch prints without the overview, the parts or where its rows go" {
  tab = open_with_wires(2, 6)
  for label in ["Branches", "Parts to order", "Goes to"] { expect tab.is_visible(label) }
  print_preview(tab)
  for label in ["Branches", "Parts to order", "Goes to"] { expect not tab.is_visible(label) }
}

test "a harness prints its overview and its parts, and then the selected branch" {
  set_time_limit(120s)
  tab = open_harness(doors())
  select(tab, "Left")
  (branches, parts, rows) = (overview(tab), order(tab), table_rows(tab, "#passing", 4))
  print_preview(tab)
  expect [branches.size, parts.size, rows.size] == [4, 6, 4]
  expect overview(tab) == branches
    and order(tab) == parts
    and table_rows(tab, "#passing", 4) == rows
  for name in ["Trunk", "Left", "Right", "Mirror"] {
    expect tab.is_visible(css("#overview td button", text: name))
  }

  expect tab.texts(css(".printed-name")) == ["Left"] and tab.count(css(".wire")) == 21
  boxes = ["#overview", "#order", ".workbench", ".answers"].map(it => tab.bounding_box(css(it)))
  for at in 1..boxes.size { expect boxes[at - 1].y + boxes[at - 1].height <= boxes[at].y }
}

test "the printout marks a picked sleeve, in the overview and on its card" {
  set_time_limit(120s)
  tab = open_harness(harnesses.picked_doors())
  select(tab, "Left")
  expect not tab.is_visible(css("#sleeve .picked"))
  print_preview(tab)
  expect tab.texts(css("#overview td:has(.picked)")) == ["CT-17 Picked", "CT-22 Picked"]
  expect tab.texts(css(".printed-choice")) == ["CT-17 Picked"]
  expect tab.bounding_boxes(css(".picked")).count(mark => mark.width > 0.0) == 3
}

test "a lone branch has no overview on paper, so its card says whether its sleeve was picked" {
  tab = open_with_wires(2, 6)
  is_picked = each(false, true)
  if is_picked { tab.type("Sleeve choice", "CT-22 · Ø 21.80 mm") }
  print_preview(tab)
  expect tab.is_visible(css(".printed-choice")) and not tab.is_visible(css("#sleeve select"))
  expect tab.texts(css(".printed-choice")) == [if is_picked { "CT-22 Picked" } else { "Automatic" }]
}

// A chain of branches with long names, whose rows all pass through the second.
fn long_chain(count: Int) -> Harness {
  var made = harnesses.with_example_lists([branch_of(1, "", none, 100_000, [])])
  for id in 1..count { _ = made.add_branch(id) }
  for id in 1..=count {
    made.change_branch(id, it => {
      it.name = "Puerta delantera izquierda 971-120-AB/{id}"
      it.wires = [RoutedRow { id: 1, diameter: 50, count: if id == 1 { 1 } else { 0 }, goes_to: 2 }]
    })
  }

  made.change_lists(lists => {
    lists.sleeves.push(Sleeve { id: 8, name: "CT-2000-PA6-BLACK", bore: 2000, wall: 20 })
  })

  made
}

const harness_lists =
  "html, :is(#overview, #wires, #order) :is(.data-table, td, th, td input, .alert)"

test "forty branches print in full, with every row's two ends and nothing cut off" {
  set_time_limit(120s)
  tab = open_harness(long_chain(40))
  tab.click(css("#branch-2"))
  print_preview(tab)
  for (list, count) in [("#overview .figures", 40), ("#passing", 39)] {
    rows = tab.bounding_boxes(css("{list} tbody tr"))
    expect rows.size == count
    expect_inside(rows[count - 1], tab.bounding_box(css(list)))
  }

  expect tab.texts(css(".printed-end")) == ["Puerta delantera izquierda 971-120-AB/2"]
  expect tab.is_visible(css(".printed-end")) and not tab.overflows_horizontally(css(harness_lists))
}

test "at any width, the overview, the routes and the parts show every figure" {
  set_time_limit(240s)
  is_long = each(false, true)
  tab = open_on_phone(if is_long { long_chain(9) } else { doors() }, each(false, true))
  tab.click(css(if is_long { "#branch-2" } else { "#branch-4" }))
  for width in screen_widths {
    tab.resize(width, 800)
    expect not tab.overflows_horizontally(css(harness_lists))
    cells = tab.bounding_boxes(css(":is(#overview, #wires, #order) td"))
    expect cells.size == if is_long { 72 + 4 + 32 + 6 } else { 32 + 4 + 4 + 18 }
    expect cells.all(cell => cell.width > 0.0 and cell.x + cell.width <= F64(width))
  }
}

test "clicking and typing at random breaks no harness" {
  set_time_limit(120s)
  open_harness(harnesses.after([:route(4, 5, 2, 3), :route(1, 4, 1, 1)])).run_random_steps(60)
}

test "a pick with a long part number is cut off at no width, nor on paper, whether it fits or not" {
  set_time_limit(240s)
  var made = harnesses.picked_doors()
  made.change_lists(lists => lists.sleeves[4].name = "W".repeat(60))
  made.change_branch(harnesses.left, it => it.settings.fill_limit = 20)
  harnesses.pick(edit made, harnesses.mirror, 5)
  tab = open_harness(made)
  if each(false, true) { tab.click("Español") }
  select(tab, "Left")
  boxes = css("{harness_lists}, #sleeve, #sleeve :is(p, label), .picked")
  for width in screen_widths {
    tab.resize(width, 800)
    expect not tab.overflows_horizontally(boxes)
    expect_inside(tab.bounding_box(css("#sleeve select")), tab.bounding_box(css("#sleeve")))
    right = "#overview tr:has(#branch-3)"
    name = tab.bounding_box(css("{right} span:has(+ .picked)"))
    expect not name.overlaps(tab.bounding_box(css("{right} .picked")))
  }

  print_preview(tab)
  expect not tab.overflows_horizontally(boxes)
}
