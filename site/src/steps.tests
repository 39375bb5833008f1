// Steps that the page tests share.
import json
import test_tabs { BoundingBox, BrowserTab, css, open_blank_tab, open_tab }
import ./harnesses { lone }
import ./rules/harness { Harness }
import ./rules/units { WireDiameter }
import ./rules/wires { WireCount, WireRow }

pub fn enter(tab: BrowserTab, field: Str, text: Str) {
  tab.type(field, text)
  tab.press_in(field, "enter")
}

pub fn add_row(tab: BrowserTab, count: Str, diameter: Str) {
  tab.click("Add a size")
  row = kept(tab).trunk().wires.size
  enter(tab, "Diameter of wire size {row}", diameter)
  enter(tab, "Quantity of wire size {row}", count)
}

// Opens the page in a browser that has kept this text as her work.
pub fn open_kept(text: Str, browser: Str = "tab", is_phone: Bool = false) -> BrowserTab {
  tab = open_blank_tab(browser: browser)
  if is_phone {
    tab.add_touch_screen()
    tab.resize(390, 800)
  }

  tab.store(:local, "job", text)
  tab.visit("/")
  tab
}

pub fn open_harness(saved: Harness, browser: Str = "tab", is_phone: Bool = false) -> BrowserTab {
  open_kept(json.encode(saved), browser: browser, is_phone: is_phone)
}

// Opens the page with the example's size lists, and wires of just one size.
pub fn open_with_wires(count: WireCount, diameter: WireDiameter) -> BrowserTab {
  open_harness(lone(wires: [WireRow { id: 1, diameter, count }]))
}

// Makes the pair, which is two 6 mm wires, as someone would on a first visit.
pub fn enter_pair() -> BrowserTab {
  tab = open_tab("/")
  tab.click("Clear wires")
  add_row(tab, "2", "6")
  tab
}

pub fn open_file(tab: BrowserTab, text: Str, button: Str = "Open file") {
  tab.add_file("branch.json", "application/json", text.bytes)
  tab.type(button, "branch.json")
}

// Leaves the dialog open, with the rows in it.
pub fn start_pasting(tab: BrowserTab, button: Str, rows: Str) {
  tab.click(button)
  tab.paste("Rows from a spreadsheet", rows)
}

pub fn paste_list(tab: BrowserTab, button: Str, rows: Str) {
  start_pasting(tab, button, rows)
  tab.click("Replace the list")
}

pub fn kept_text(tab: BrowserTab) -> Text? { tab.stored(:local, "job") }

pub fn kept(tab: BrowserTab) -> Harness {
  json.try_decode<Harness>(kept_text(tab) else "") else panic("no harness was kept")
}

// Saves a harness as another tab would, just before this one has heard of it.
pub fn keep_unheard(tab: BrowserTab, saved: Harness) {
  tab.store(:local, "job", json.encode(saved), is_heard: false)
}

pub fn select(tab: BrowserTab, branch: Str) { tab.click(css("#overview td button", text: branch)) }

// Picks the first sleeve with this part number for a branch, or "Automatic".
pub fn pick_for(tab: BrowserTab, branch: Str, name: Str) {
  select(tab, branch)
  option = tab.texts(css("#sleeve option")).first_where(it => it.starts_with(name))
  tab.type(css("#sleeve select"), option else panic("{name} isn't listed"))
}

// Returns what the Sleeve card's choice shows.
pub fn choice(tab: BrowserTab) -> Text {
  tab.texts(css("#sleeve option[value='{tab.value(css("#sleeve select"))}']")).join(", ")
}

// Returns each of a table's rows, as its cells with bars between them.
pub fn table_rows(tab: BrowserTab, within: Str, columns: Int) -> List<Text> {
  tab.texts(css("{within} td")).chunks(columns).map(cells => cells.join(" | "))
}

pub fn overview(tab: BrowserTab) -> List<Text> { table_rows(tab, "#overview", 8) }

pub fn order(tab: BrowserTab) -> List<Text> { table_rows(tab, "#order", 3) }

pub data Circle { x: Int, y: Int, radius: Int }

// Reads a circle back from the drawing, in microns.
pub fn circle(tab: BrowserTab, selector: Str) -> Circle {
  parts = ["cx", "cy", "r"].map(name => {
    (tab.attribute(css(selector), name) else "0").to_int() else panic("{name} isn't whole")
  })

  Circle { x: parts[0], y: parts[1], radius: parts[2] }
}

pub fn drawn_wires(tab: BrowserTab) -> List<Circle> {
  List.filled_by(tab.count(css(".wire")), i => circle(tab, "g:nth-of-type({i + 1}) > .wire"))
}

pub fn expect_apart_and_inside(circles: [Circle], radius: Int) {
  for index, a in circles {
    expect a.radius <= radius and a.x.pow(2) + a.y.pow(2) <= (radius - a.radius).pow(2)
    for b in circles[..index] {
      expect (a.x - b.x).pow(2) + (a.y - b.y).pow(2) >= (a.radius + b.radius).pow(2)
    }
  }
}

// Returns a card's figure, and the sentence under it.
pub fn answer(tab: BrowserTab, card: Str) -> List<Text> { tab.texts(css("{card} .answer > *")) }

pub fn expect_inside(inner: BoundingBox, outer: BoundingBox) {
  expect outer.x <= inner.x < inner.x + inner.width <= outer.x + outer.width
  expect outer.y <= inner.y < inner.y + inner.height <= outer.y + outer.height
}

// The page, and each box in the lists of branches, wires and parts that could cut something off.
pub const harness_lists =
  "html, :is(#overview, #wires, #order) :is(.data-table, td, th, td input, .alert)"

// This is as narrow as A4 and as short as US Letter, less margins of 1 cm, in CSS pixels.
pub const sheet_width = 718
pub const sheet_height = 980

pub fn print_preview(tab: BrowserTab) {
  tab.resize(sheet_width, sheet_height)
  tab.set_printing(true)
}
