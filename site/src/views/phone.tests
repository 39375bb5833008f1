// Nothing is cut off or overlaps, on a phone or at any other width.
import test_tabs { BoundingBox, BrowserTab, css }
import ../example
import ../harnesses { doors, lone, long_chain, one_of_each }
import ../rules/branch { Settings }
import ../rules/grommets { Grommet }
import ../rules/harness { Harness }
import ../rules/sleeves { Sleeve }
import ../rules/wires { WireRow }
import ../steps {
  expect_inside, harness_lists, open_harness, open_with_wires, order, overview, print_preview,
  select,
}

with test_tabs

test "the page fits a phone" {
  tab = open_with_wires(3, 2)
  tab.resize(360, 740)
  expect not tab.overflows_horizontally(css("html"))
}

fn open_on_phone(saved: Harness, is_spanish: Bool) -> BrowserTab {
  tab = open_harness(saved, is_phone: true)
  if is_spanish { tab.click("Español") }
  tab
}

test "on a phone, CT-15's row shows its number, verdict, figures and remove button" {
  set_time_limit(120s)
  (is_spanish, verdict) = each((false, "Too full · 73.5%"), (true, "Muy llena · 73.5%"))
  tab = open_on_phone(example.harness(), is_spanish)
  row = "#sleeve-list tr:has(#sleeve-4)"
  expect [1, 3, 4].map(cell => tab.value(css("{row} td:nth-child({cell}) input")))
    == ["CT-15", "15.40", "1.30"]
  expect tab.texts(css("{row} .badge")) == [verdict]

  parts = tab.bounding_boxes(css("{row} :is(input, .badge, button)"))
  expect parts.size == 5
  for part in parts {
    expect_inside(part, tab.bounding_box(css("#sleeve-list .entries")))
  }

  expect not tab.overflows_horizontally(css("html, .entries, {row} :is(input, .badge)"))
}

const screen_widths = [320, 360, 390, 600, 768, 769, 900, 1100, 1200, 1280]

test "no list is cut off at any width, with the longest figures and verdicts" {
  set_time_limit(120s)
  longest = lone(
    wires: [WireRow { id: 1, diameter: 6, count: 2 }],
    settings: Settings { ..example.settings, fill_limit: 40 },
    sleeves: [
      Sleeve { id: 1, name: "CT-2000-PA6-BLACK", bore: 2000, wall: 20 },
      Sleeve { id: 2, name: "CT-13", bore: 12.7, wall: 1.3 },
    ],
    grommets: [Grommet { id: 1, name: "GR-2000-EPDM", smallest: 2000, largest: 1999.99 }],
  )
  tab = open_on_phone(longest, each(false, true))
  for width in screen_widths {
    tab.resize(width, 800)
    expect not tab.overflows_horizontally(css("html, .entries, td, .numeric input, .badge"))

    // In a card, a long part number has a line to itself. In a table, it scrolls within its field.
    if width <= 768 { expect not tab.overflows_horizontally(css(".entries input")) }
    parts = tab.bounding_boxes(css(".size-lists td :is(input, .badge, button)"))
    expect parts.size == 15
    for index, part in parts { expect not parts[..index].any(other => other.overlaps(part)) }
  }
}

// The box, and 6 pixels all around it.
fn with_margin(box: BoundingBox) -> BoundingBox {
  BoundingBox { x: box.x - 6.0, y: box.y - 6.0, width: box.width + 12.0, height: box.height + 12.0 }
}

test "on a phone, the zoom buttons leave room around the estimate's dimension" {
  tab = open_on_phone(example.harness(), false)
  dimension = tab.bounding_box(css("svg:has(.estimate) text"))
  expect not with_margin(tab.bounding_box(css(".zoomable-buttons"))).overlaps(dimension)
}

// However it's zoomed or dragged, the drawing stays within its frame.
test "at any width, the zoom buttons, the drawing's frame and its key keep clear of each other" {
  set_time_limit(120s)
  is_spanish = each(false, true)
  tab = open_on_phone(one_of_each(), is_spanish)
  tab.click(if is_spanish { "Dibujarlos" } else { "Draw them" })
  for width in screen_widths {
    tab.resize(width, 800)
    buttons = with_margin(tab.bounding_box(css(".zoomable-buttons")))
    (frame, legend) = (tab.bounding_box(css(".zoomable-frame")), tab.bounding_box(css(".legend")))
    expect not buttons.overlaps(frame) and not buttons.overlaps(legend)
    expect not legend.overlaps(frame)
    expect_inside(buttons, tab.bounding_box(css(".drawing")))
  }
}

test "at any width, the overview, the routes and the parts show every figure" {
  set_time_limit(240s)
  is_long = each(false, true)
  tab = open_on_phone(if is_long { long_chain(9) } else { doors() }, each(false, true))
  tab.click(css(if is_long { "#branch-2" } else { "#branch-4" }))
  for width in screen_widths {
    tab.resize(width, 800)
    expect not tab.overflows_horizontally(css(harness_lists))
    cells = tab.bounding_boxes(css(":is(#overview, #wires, #order) td"))
    expect cells.size == if is_long { 72 + 4 + 32 + 6 } else { 32 + 4 + 4 + 18 }
    expect cells.all(cell => cell.width > 0.0 and cell.x + cell.width <= F64(width))
  }
}

test "a pick with a long part number is cut off at no width, nor on paper, whether it fits or not" {
  set_time_limit(240s)
  var made = harnesses.picked_doors()
  made.change_lists(lists => lists.sleeves[4].name = "W".repeat(60))
  made.change_branch(harnesses.left, it => it.settings.fill_limit = 20)
  harnesses.pick(edit made, harnesses.mirror, 5)
  tab = open_harness(made)
  if each(false, true) { tab.click("Español") }
  select(tab, "Left")
  boxes = css("{harness_lists}, #sleeve, #sleeve :is(p, label), .picked")
  for width in screen_widths {
    tab.resize(width, 800)
    expect not tab.overflows_horizontally(boxes)
    expect_inside(tab.bounding_box(css("#sleeve select")), tab.bounding_box(css("#sleeve")))
    right = "#overview tr:has(#branch-3)"
    name = tab.bounding_box(css("{right} span:has(+ .picked)"))
    expect not name.overlaps(tab.bounding_box(css("{right} .picked")))
  }

  print_preview(tab)
  expect not tab.overflows_horizontally(boxes)
}
