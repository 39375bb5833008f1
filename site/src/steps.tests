// Steps that the page tests share.
import json
import test_tabs { BrowserTab, css, open_blank_tab, open_tab }
import ./harnesses { lone }
import ./rules/harness { Harness }
import ./rules/units { WireDiameter }
import ./rules/wires { WireCount, WireRow }

pub fn enter(tab: BrowserTab, field: Str, text: Str) {
  tab.type(field, text)
  tab.press_in(field, "enter")
}

pub fn open_harness(saved: Harness, browser: Str = "tab") -> BrowserTab {
  tab = open_blank_tab(browser: browser)
  tab.store(:local, "job", json.encode(saved))
  tab.visit("/")
  tab
}

pub fn open_file(tab: BrowserTab, text: Str, button: Str = "Open file") {
  tab.add_file("branch.json", "application/json", text.bytes)
  tab.type(button, "branch.json")
}

pub fn paste_list(tab: BrowserTab, button: Str, rows: Str) {
  tab.click(button)
  tab.paste("Rows from a spreadsheet", rows)
  tab.click("Replace the list")
}

pub fn kept(tab: BrowserTab) -> Harness? { json.try_decode<Harness>(try tab.stored(:local, "job")) }

pub fn select(tab: BrowserTab, branch: Str) { tab.click(css("#overview td button", text: branch)) }

// Picks the first sleeve with this part number for a branch, or "Automatic".
pub fn pick_for(tab: BrowserTab, branch: Str, name: Str) {
  select(tab, branch)
  option = tab.texts(css("#sleeve option")).first_where(it => it.starts_with(name))
  tab.type(css("#sleeve select"), option else panic("{name} isn't listed"))
}

// Returns what the Sleeve card's choice shows.
pub fn choice(tab: BrowserTab) -> Text {
  tab.texts(css("#sleeve option[value='{tab.value(css("#sleeve select"))}']")).join(", ")
}

// Returns each of a table's rows, as its cells with bars between them.
pub fn table_rows(tab: BrowserTab, within: Str, columns: Int) -> List<Text> {
  tab.texts(css("{within} td")).chunks(columns).map(cells => cells.join(" | "))
}

pub fn overview(tab: BrowserTab) -> List<Text> { table_rows(tab, "#overview", 8) }

pub fn order(tab: BrowserTab) -> List<Text> { table_rows(tab, "#order", 3) }

// Opens the page with the example's size lists, and wires of just one size.
pub fn open_with_wires(count: WireCount, diameter: WireDiameter) -> BrowserTab {
  open_harness(lone(wires: [WireRow { id: 1, diameter, count }]))
}

// Makes the pair, which is two 6 mm wires, as someone would on a first visit.
pub fn enter_pair() -> BrowserTab {
  tab = open_tab("/")
  tab.click("Clear wires")
  tab.click("Add a size")
  enter(tab, "Diameter of wire size 1", "6")
  enter(tab, "Quantity of wire size 1", "2")
  tab
}

// These are the fields that the page has for `harnesses.one_of_each`.
pub const name_fields: List<Text> = [
  "Branch",
  "Part number of sleeve 6",
  "Part number of grommet 6",
]

pub const number_fields: List<Text> = [
  "Diameter of wire size 1", "Quantity of wire size 1", "Factor for the area estimate",
  "Fill limit", "Their outside Ø", "Branch length", "Tape width", "Overlap", "Tape thickness",
  "Bore of sleeve 6", "Wall of sleeve 6", "Smallest diameter for grommet 6",
  "Largest diameter for grommet 6",
]

pub data Circle { x: Int, y: Int, radius: Int }

// Reads a circle back from the drawing, in microns.
pub fn circle(tab: BrowserTab, selector: Str) -> Circle {
  parts = ["cx", "cy", "r"].map(name => {
    (tab.attribute(css(selector), name) else "0").to_int() else panic("{name} isn't whole")
  })

  Circle { x: parts[0], y: parts[1], radius: parts[2] }
}

pub fn drawn_wires(tab: BrowserTab) -> List<Circle> {
  List.filled_by(tab.count(css(".wire")), i => circle(tab, "g:nth-of-type({i + 1}) > .wire"))
}

pub fn expect_apart_and_inside(circles: [Circle], radius: Int) {
  for index, a in circles {
    expect a.radius <= radius and a.x.pow(2) + a.y.pow(2) <= (radius - a.radius).pow(2)
    for b in circles[..index] {
      expect (a.x - b.x).pow(2) + (a.y - b.y).pow(2) >= (a.radius + b.radius).pow(2)
    }
  }
}

// Returns a card's figure, and the sentence under it.
pub fn answer(tab: BrowserTab, card: Str) -> List<Text> { tab.texts(css("{card} .answer > *")) }
