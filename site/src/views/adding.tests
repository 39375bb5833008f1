// A new row comes into view, and what's typed next replaces what's in its first field.
import test_tabs { BrowserTab, css, open_tab }
import ../example
import ../rules/job { Job }
import ../rules/wires { WireRow }
import ../steps { kept, open_with }

with test_tabs

// Unlike `type`, this neither finds the field nor empties it.
fn type_on(tab: BrowserTab, text: Str) {
  for key in text.chars { tab.press("{key}") }
  tab.press("enter")
}

fn kept_wires(tab: BrowserTab) -> List<WireRow> {
  (kept(tab) else panic("nothing was kept")).trunk().wires.map(row => row.wires())
}

fn thin_rows(count: Int) -> List<WireRow> {
  List.filled_by(count, at => WireRow { id: at + 1, diameter: 1.3, count: 1 })
}

test "a size that's added to 90 rows is one new row of what I type" {
  set_time_limit(120s)
  tab = open_with(Job { ..example.branch(), wires: thin_rows(90) })
  tab.click("Add a size")
  type_on(tab, "4.3")
  expect kept_wires(tab)[90..] == [WireRow { id: 91, diameter: 4.3, count: 1 }]
  expect tab.texts(css("#packed .figure")) == ["14.65 mm"]
}

test "in a short list, what I type doesn't join the 2.00" {
  set_time_limit(120s)
  tab = open_tab("/")
  tab.click("Add a size")
  type_on(tab, "4.3")
  expect kept_wires(tab)[5..] == [WireRow { id: 6, diameter: 4.3, count: 1 }]
  expect tab.count(css(".toast")) == 0
}
