// Opening a file in place of a harness that may be in no other.
import json
import test_tabs { BrowserTab, css, open_tab }
import ../example
import ../harnesses { branch_of, doors, left, picked_doors, with_example_lists }
import ../rules/harness { Harness }
import ../rules/harness_file
import ../steps { enter, keep_unheard, kept, open_file, open_harness, overview, select }

with test_tabs

const warning = "Your harness isn’t in a file, and will be replaced in every tab. To keep it, cancel and choose “Save file”."

fn pair() -> Harness {
  with_example_lists([branch_of(1, "Pair", none, 1200, [(2, 6, 1)])])
}

fn open_pair(tab: BrowserTab) { open_file(tab, harness_file.write(pair())) }

test "a file that's opened in a second tab doesn't take my harness unasked" {
  set_time_limit(120s)
  (first, second) = (open_harness(doors()), open_tab("/"))
  open_pair(second)
  expect overview(first).size == 4 and overview(second).size == 4
  expect second.count(css("dialog")) == 1
  second.close()
  first.reload()
  expect kept(first) == doors()
}

fn buttons(tab: BrowserTab) -> List<Text> { tab.texts(css("dialog footer button")) }

fn is_warned(tab: BrowserTab) -> Bool { tab.texts(css("dialog .alert")) == [warning] }

test "I'm asked until my harness is saved, and again once I've changed it" {
  set_time_limit(240s)
  (first, second) = (open_harness(doors()), open_tab("/"))
  open_pair(second)
  expect is_warned(second) and buttons(second) == ["Replace my harness", "Cancel"]
  expect second.is_focused("Cancel")
  second.click("Cancel")
  expect kept(second) == doors() and overview(second).size == 4 and second.is_disabled("Undo")

  first.click("Save file")
  open_pair(second)
  expect buttons(second).is_empty() and kept(second) == pair()
  open_file(second, first.downloads()[0].text())
  expect buttons(second).is_empty() and kept(second) == doors()

  select(second, "Left")
  enter(second, "Branch length", "700")
  second.reload()
  open_pair(second)
  second.click("Replace my harness")
  expect overview(first) == ["Pair | — | 2 | 12.00 mm | CT-13 | 44.6% | GR-18 | 5.14 m"]
  second.click("Undo")
  var longer = doors()
  longer.change_branch(left, it => it.settings.length = 700)
  expect kept(second) == longer and second.is_disabled("Undo")

  // The harness that Undo brought back is still in no file.
  open_pair(second)
  expect is_warned(second)
}

test "there's no question on a first visit, or if the file has my own branches" {
  set_time_limit(120s)
  fresh = open_tab("/", browser: "another")
  open_pair(fresh)
  expect buttons(fresh).is_empty() and kept(fresh) == pair()

  tab = open_harness(picked_doors())
  open_file(tab, harness_file.write(picked_doors()))
  expect buttons(tab).is_empty() and tab.has_text(css(".toasts"), "are open")
}

test "the question about the lists carries the warning, so I'm asked once" {
  set_time_limit(120s)
  tab = open_harness(doors())
  tab.click("Remove grommet 7")
  before = kept(tab)
  open_pair(tab)
  expect is_warned(tab) and buttons(tab) == ["Keep my lists", "Use the file’s lists", "Cancel"]
  tab.press("escape")
  expect buttons(tab).is_empty() and kept(tab) == before

  open_pair(tab)
  tab.click("Keep my lists")
  expect buttons(tab).is_empty() and before.lists.grommets.size == 6
  expect kept(tab) == Harness(pair().branches, before.lists)

  // Nothing has been entered since a file was opened.
  open_file(tab, harness_file.write(doors()))
  expect buttons(tab).size == 3 and not is_warned(tab)
}

test "an answer doesn't cover work that another tab does while I'm being asked" {
  set_time_limit(120s)
  var both = doors()
  both.change_lists(lists => lists.grommets.truncate(6))
  (mine, answer) = each(
    (doors(), "Replace my harness"),
    (Harness(example.harness().branches, both.lists), "Keep my lists"),
  )
  tab = open_harness(mine)
  open_pair(tab)
  keep_unheard(tab, both)
  tab.double_click(answer)
  expect kept(tab) == both and is_warned(tab) and buttons(tab).size == 3
}

test "a harness is no longer the last in a file once another tab has saved a different one" {
  set_time_limit(120s)
  tab = open_harness(doors())
  tab.click("Save file")
  tab.store(:local, "filed", json.encode(picked_doors()), is_heard: false)
  open_pair(tab)
  expect is_warned(tab)
}

test "I'm asked in Spanish on a phone" {
  set_time_limit(120s)
  tab = open_harness(doors())
  tab.resize(320, 640)
  tab.click("Español")
  open_file(tab, harness_file.write(pair()), button: "Abrir")
  expect tab.has_text(css("dialog"), "no está en un archivo y se reemplazará en todas las pestañas")
  expect not tab.overflows_horizontally(css("dialog"))
  tab.click("Reemplazar mi arnés")
  expect kept(tab) == pair()
}
