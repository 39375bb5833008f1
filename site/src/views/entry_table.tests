// A new row comes into view, and what's typed next replaces what's in its first field.
import test_tabs { BrowserTab, css, open_tab }
import ../harnesses { like_rows, lone }
import ../rules/grommets { Grommet }
import ../rules/harness { Harness }
import ../rules/sleeves { Sleeve }
import ../rules/units { Mm }
import ../rules/wires { WireRow }
import ../steps { kept, open_harness }

with test_tabs

// Unlike `type`, this neither finds the field nor empties it.
fn type_on(tab: BrowserTab, text: Str) {
  for key in text.chars { tab.press("{key}") }
  tab.press("enter")
}

fn kept_wires(tab: BrowserTab) -> List<WireRow> { kept(tab).trunk().wires.map(row => row.wires()) }

test "a size that's added to 90 rows is one new row of what I type" {
  set_time_limit(120s)
  tab = open_harness(lone(wires: like_rows(90, 1, 1.3)))
  tab.click("Add a size")
  type_on(tab, "4.3")
  expect kept_wires(tab)[90..] == [WireRow { id: 91, diameter: 4.3, count: 1 }]
  expect tab.texts(css("#packed .figure")) == ["14.65 mm"]
}

test "in a short list, what I type doesn't join the 2.00" {
  set_time_limit(120s)
  tab = open_tab("/")
  tab.click("Add a size")
  type_on(tab, "4.3")
  expect kept_wires(tab)[5..] == [WireRow { id: 6, diameter: 4.3, count: 1 }]
  expect tab.count(css(".toast")) == 0
}

// NW-18 sorts into the middle of these.
fn part_number(at: Int) -> Text {
  if at % 2 == 0 { "A-{at}" } else { "Z-{at}" }
}

// Wires with a quantity of 0 make a long list that's quick to pack.
fn lists_of(count: Int) -> Harness {
  lone(
    wires: like_rows(count, 0, 1.3),
    sleeves: List.filled_by(count, at => {
      Sleeve { id: at + 1, name: part_number(at), bore: Mm(at + 1), wall: 1 }
    }),
    grommets: List.filled_by(count, at => {
      Grommet { id: at + 1, name: part_number(at), smallest: Mm(at + 1), largest: Mm(at + 2) }
    }),
  )
}

fn expect_in_view(tab: BrowserTab, list: Str, field: Str, screen_height: Int) {
  expect tab.is_focused(css(field))
  (box, frame) = (tab.bounding_box(css(field)), tab.bounding_box(css("{list} .entries")))
  expect max(frame.y, 0.0) <= box.y
  expect box.y + box.height <= min(frame.y + frame.height, F64(screen_height))

  // A table's headings stay over its rows as they scroll. A phone's cards have none.
  headings = css("{list} th")
  if tab.is_visible(headings) {
    expect not tab.bounding_boxes(headings).any(it => it.overlaps(box))
  }
}

// Each click on a heading sorts by it, and a second reverses that.
const additions: List<(Text, Text, Text, List<Text>, Text)> = [
  ("#wires", "Add a size", "#wire", [], "4.35"),
  ("#sleeve-list", "Add a sleeve", "#sleeve", ["Bore (mm)", "Bore (mm)", "Part number"], "NW-18"),
  ("#grommet-list", "Add a grommet", "#grommet", ["To (mm)", "To (mm)", "Part number"], "NW-18"),
]

test "in any list, of any length and order, a new row is in view and gets what's typed" {
  set_time_limit(240s)
  (count, width, height) = each((0, 1280, 720), (120, 1280, 720), (120, 390, 640), (500, 390, 640))
  tab = open_harness(lists_of(count))
  for (list, button, prefix, headings, text) in additions {
    for sorts in 0..=headings.size {
      if sorts > 0 {
        tab.resize(1280, 720)
        tab.click(css("{list} th button", text: headings[sorts - 1]))
      }

      tab.resize(width, height)
      tab.click(button)
      field = "{prefix}-{count + sorts + 1}"
      expect_in_view(tab, list, field, height)
      type_on(tab, text)
      expect tab.value(css(field)) == text
      expect_in_view(tab, list, field, height)
    }
  }

  made = kept(tab)
  expect made.trunk().wires[count..].map(row => row.diameter) == [4.35]
  expect made.lists.sleeves[count..].map(row => row.name) == List.filled(4, Text("NW-18"))
  expect made.lists.grommets[count..].map(row => row.name) == List.filled(4, Text("NW-18"))
}
