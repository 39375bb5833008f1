// Opening a file: what comes through, what's refused, and the questions about her lists and her
// harness. Older files are in rules/older_form.tests.
import json
import test_tabs { BrowserTab, css, open_tab }
import ./picking { expect_branch, expect_passed_on, four_sleeves }
import ../example
import ../harnesses { branch_of, doors, left, lone, picked_doors, with_example_lists }
import ../rules/harness { Harness }
import ../rules/harness_file
import ../rules/sleeves { Sleeve }
import ../rules/wires { WireRow }
import ../steps {
  answer, drawn_wires, enter, keep_unheard, kept, kept_text, open_file, open_harness,
  open_with_wires, order, overview, paste_list, pick_for, select,
}

with test_tabs

test "a colleague who opens a saved file sees the same packing" {
  set_time_limit(120s)
  hers = open_with_wires(5, 2)
  enter(hers, "Branch", "Left door")
  hers.click("Save file")
  file = hers.downloads()[0]
  expect file.name == "Left door.json"

  his = open_tab("/", browser: "another")
  open_file(his, file.text())
  expect his.value("Branch") == "Left door" and drawn_wires(his) == drawn_wires(hers)
  his.click("Undo")
  expect his.count(css(".wire")) == 46
}

test "a saved harness opens whole in a new browser, but not with a loop or a lost route" {
  set_time_limit(120s)
  hers = open_harness(doors())
  select(hers, "Mirror")
  hers.click("Save file")
  file = hers.downloads()[0]
  expect file.name == "Trunk.json"

  his = open_tab("/", browser: "another")
  for (written, slip, reason) in [
    (`"Left","leaves_from":1`, `"Left","leaves_from":4`, "leave from each other in a loop."),
    (`"goes_to":4`, `"goes_to":9`, "It leads to a branch that it doesn’t have."),
  ] {
    open_file(his, file.text().replace(written, slip))
    expect his.has_text(css(".toasts"), reason)
      and kept_text(his) is none
      and his.is_disabled("Undo")
    his.click("Dismiss")
  }

  open_file(his, file.text())
  expect kept(his) == doors() and overview(his) == overview(hers) and order(his) == order(hers)
}

test "picks outlast a reload and a file, and pass on if her own lists are kept" {
  set_time_limit(240s)
  hers = open_harness(doors())
  pick_for(hers, "Left", "CT-17")
  pick_for(hers, "Right", "CT-22")
  hers.click("Save file")
  file = hers.downloads()[0].text()
  hers.reload()
  expect_branch(hers, "Left", "CT-17", "28.1")
  expect_branch(hers, "Right", "CT-22", "25.9")

  fresh = open_tab("/", browser: "another")
  open_file(fresh, file)
  expect kept(fresh) == picked_doors() and overview(fresh) == overview(hers)

  his = open_tab("/", browser: "a third")
  paste_list(his, "Paste sleeves", four_sleeves)
  open_file(his, file)
  his.click("Keep my lists")
  expect_passed_on(his)
  open_file(his, file)
  his.click("Use the file’s lists")
  expect kept(his) == picked_doors() and overview(his) == overview(hers)
}

// Files that are refused.

test "the wrong file changes nothing" {
  tab = open_with_wires(5, 2)
  open_file(tab, `{"name":"other"}`)
  expect tab.has_text(css(".toasts"), "That isn’t a harness") and tab.count(css(".wire")) == 5
}

test "a file with a misspelled or missing setting is refused by name, and changes nothing" {
  set_time_limit(120s)
  hers = open_tab("/", browser: "another")
  enter(hers, "Fill limit", "40")
  hers.click("Save file")
  saved = hers.downloads()[0].text()

  tab = open_with_wires(5, 2)
  before = kept_text(tab)
  slips = [
    (`"fill_limit"`, `"fill_limt"`, "“fill_limt”"),
    (`"fill_limit":40,`, "", "“fill_limit”"),
    (`"bore":9.90`, `"bore":9.90,"bor": 20`, "“bor”"),
  ]
  for (written, edited, name) in slips {
    open_file(tab, saved.replace(written, edited))
    expect tab.has_text(css(".toasts"), name)
    expect kept_text(tab) == before and tab.is_disabled("Undo")
    tab.click("Dismiss")
  }

  open_file(tab, saved)
  tab.click("Replace my harness")
  expect answer(tab, "#sleeve")
    == ["CT-22", "Its 21.80 mm bore takes the 15.15 mm taped bundle, and is 36.7% full."]
}

test "a long unknown name stays inside its message" {
  tab = open_with_wires(5, 2)
  name = "fill_limit".repeat(10)
  open_file(tab, json.object().put(name, 40).finish())
  expect tab.has_text(css(".toast"), name) and not tab.overflows_horizontally(css(".toast"))
}

test "a file that picks a sleeve that its list lacks is refused, and changes nothing" {
  set_time_limit(120s)
  tab = open_harness(doors())
  row = `{"id":6,"name":"CT-22","bore":21.80,"wall":1.60},`
  open_file(tab, harness_file.write(picked_doors()).replace(row, ""))
  expect tab.has_text(css(".toasts"), "It picks a sleeve that isn’t in its own list.")
  expect kept(tab) == doors() and tab.is_disabled("Undo")
}

// The question about her lists.

const p18 = Sleeve { id: 1, name: "P-18", bore: 18, wall: 1 }
const q25 = Sleeve { id: 1, name: "Q-25", bore: 25, wall: 1.5 }

fn my_harness() -> Harness { lone(sleeves: [p18]) }

fn his_harness() -> Harness {
  lone(wires: [WireRow { id: 1, diameter: 6, count: 2 }], sleeves: [q25])
}

fn his_file() -> Text { harness_file.write(his_harness()) }

test "opening his file and reloading doesn't lose my lists" {
  tab = open_harness(my_harness())
  open_file(tab, his_file())
  tab.reload()
  expect answer(tab, "#sleeve")[0] == "P-18" and tab.count(css(".wire")) == 46
}

test "with my lists kept, his branch gets my sleeve, and that outlasts a reload" {
  tab = open_harness(my_harness())
  open_file(tab, his_file())
  expect tab.is_focused("Keep my lists")
  tab.click("Keep my lists")
  expect tab.has_text(css(".toasts"), "your size lists are still in use")
  expect tab.count(css("dialog")) == 0 and tab.texts(css("#packed .figure")) == ["12.00 mm"]
  expect answer(tab, "#sleeve")
    == ["P-18", "Its 18.00 mm bore takes the 12.52 mm taped bundle, and is 22.2% full."]
  expect answer(tab, "#grommet")[0] == "GR-22"
  tab.reload()
  expect tab.count(css("#sleeve-list .badge")) == 1 and answer(tab, "#sleeve")[0] == "P-18"
}

test "with the file's lists, his branch gets his sleeve" {
  tab = open_harness(my_harness())
  open_file(tab, his_file())
  tab.click("Use the file’s lists")
  expect tab.has_text(css(".toasts"), "The file’s harness and size lists are open.")
  expect answer(tab, "#sleeve")
    == ["Q-25", "Its 25.00 mm bore takes the 12.52 mm taped bundle, and is 11.5% full."]
  expect answer(tab, "#grommet")[0] == "GR-28"
}

test "one Undo reverses either choice" {
  set_time_limit(120s)
  tab = open_harness(my_harness())
  var his = his_harness()
  his.change_branch(harnesses.trunk, it => (it.name, it.settings.fill_limit) = ("His", 40))
  his.change_lists(lists => lists.grommets.clear())
  open_file(tab, harness_file.write(his))
  tab.click(each("Keep my lists", "Use the file’s lists"))
  expect tab.value("Branch") == "His" and tab.value("Fill limit") == "40"
  tab.click("Undo")
  expect tab.count(css(".wire")) == 46 and answer(tab, "#sleeve")[0] == "P-18"
  expect kept(tab) == my_harness() and tab.is_disabled("Undo")
}

test "if keeping my lists changes nothing, its Undo doesn't take back my last edit" {
  tab = open_harness(his_harness())
  enter(tab, "Part number of sleeve 1", "Mine")
  open_file(tab, his_file())
  tab.click("Keep my lists")
  tab.click("Undo")
  expect answer(tab, "#sleeve")[0] == "Mine"
}

type WayOut = cancel | escape | reload

test "leaving the question changes nothing, and the same file asks again" {
  set_time_limit(120s)
  tab = open_harness(my_harness())
  open_file(tab, his_file())
  expect tab.is_visible("Keep my lists") and kept(tab) == my_harness()
  match each(WayOut.cancel, WayOut.escape, WayOut.reload) {
    :cancel => tab.click("Cancel")
    :escape => tab.press("escape")
    :reload => tab.reload()
  }

  expect tab.count(css("dialog")) == 0 and kept(tab) == my_harness() and tab.is_disabled("Undo")
  expect tab.count(css(".wire")) == 46 and answer(tab, "#sleeve")[0] == "P-18"
  open_file(tab, his_file())
  expect tab.is_visible("Keep my lists")
}

test "there's no question on a first visit, or if the file's lists are exactly mine" {
  set_time_limit(120s)
  tab = open_tab("/")
  open_file(tab, his_file())
  expect tab.count(css("dialog")) == 0 and answer(tab, "#sleeve")[0] == "Q-25"
  open_file(tab, harness_file.write(lone(sleeves: [q25])))
  expect tab.count(css("dialog")) == 0 and tab.count(css(".wire")) == 46
}

test "a file is refused before any question about its lists" {
  tab = open_harness(my_harness())
  open_file(tab, his_file().replace("fill_limit", "fill_limt"))
  expect tab.has_text(css(".toasts"), "“fill_limt”") and tab.count(css("dialog")) == 0
  expect kept(tab) == my_harness()
}

test "lists that are edited in another tab are mine too, before the question or during it" {
  set_time_limit(120s)
  tab = open_with_wires(3, 2)
  keep_unheard(tab, my_harness())
  open_file(tab, his_file())
  expect tab.is_visible("Keep my lists")

  enter(open_tab("/"), "Part number of sleeve 1", "P-18B")
  tab.click("Keep my lists")
  expect tab.count(css(".wire")) == 2 and answer(tab, "#sleeve")[0] == "P-18B"
}

test "the question and the refusals are in Spanish too" {
  set_time_limit(120s)
  tab = open_harness(my_harness())
  tab.click("Español")
  his = his_file()
  open_file(tab, his.replace("fill_limit", "fill_limt"), button: "Abrir")
  expect tab.has_text(css(".toasts"), "Trae “fill_limt”")
  open_file(tab, his.replace(`"fill_limit":70,`, ""), button: "Abrir")
  expect tab.has_text(css(".toasts"), "Le falta “fill_limit”")
  open_file(tab, his, button: "Abrir")
  expect tab.texts(css("dialog footer button"))
    == ["Conservar mis listas", "Usar las listas del archivo", "Cancelar"]
  tab.click("Conservar mis listas")
  expect tab.has_text(css(".toasts"), "sigues usando tus listas")
}

test "a harness's file asks whose lists to use, and mine then size all its branches" {
  set_time_limit(120s)
  tab = open_harness(my_harness())
  open_file(tab, harness_file.write(doors()))
  tab.click("Keep my lists")
  expect order(tab)[0] == "Sleeve P-18 | Ø 18.00 mm | 2.505 m" and overview(tab).size == 4
}

// The question about a harness that's in no file.

const warning = "Your harness isn’t in a file, and will be replaced in every tab. To keep it, cancel and choose “Save file”."

fn pair() -> Harness {
  with_example_lists([branch_of(1, "Pair", none, 1200, [(2, 6, 1)])])
}

fn open_pair(tab: BrowserTab) { open_file(tab, harness_file.write(pair())) }

test "a file that's opened in a second tab doesn't take my harness unasked" {
  set_time_limit(120s)
  (first, second) = (open_harness(doors()), open_tab("/"))
  open_pair(second)
  expect overview(first).size == 4 and overview(second).size == 4
  expect second.count(css("dialog")) == 1
  second.close()
  first.reload()
  expect kept(first) == doors()
}

fn buttons(tab: BrowserTab) -> List<Text> { tab.texts(css("dialog footer button")) }

fn is_warned(tab: BrowserTab) -> Bool { tab.texts(css("dialog .alert")) == [warning] }

test "I'm asked until my harness is saved, and again once I've changed it" {
  set_time_limit(240s)
  (first, second) = (open_harness(doors()), open_tab("/"))
  open_pair(second)
  expect is_warned(second) and buttons(second) == ["Replace my harness", "Cancel"]
  expect second.is_focused("Cancel")
  second.click("Cancel")
  expect kept(second) == doors() and overview(second).size == 4 and second.is_disabled("Undo")

  first.click("Save file")
  open_pair(second)
  expect buttons(second).is_empty() and kept(second) == pair()
  open_file(second, first.downloads()[0].text())
  expect buttons(second).is_empty() and kept(second) == doors()

  select(second, "Left")
  enter(second, "Branch length", "700")
  second.reload()
  open_pair(second)
  second.click("Replace my harness")
  expect overview(first) == ["Pair | — | 2 | 12.00 mm | CT-13 | 44.6% | GR-18 | 5.14 m"]
  second.click("Undo")
  var longer = doors()
  longer.change_branch(left, it => it.settings.length = 700)
  expect kept(second) == longer and second.is_disabled("Undo")

  // The harness that Undo brought back is still in no file.
  open_pair(second)
  expect is_warned(second)
}

test "there's no question on a first visit, or if the file has my own branches" {
  set_time_limit(120s)
  fresh = open_tab("/", browser: "another")
  open_pair(fresh)
  expect buttons(fresh).is_empty() and kept(fresh) == pair()

  tab = open_harness(picked_doors())
  open_file(tab, harness_file.write(picked_doors()))
  expect buttons(tab).is_empty() and tab.has_text(css(".toasts"), "are open")
}

test "the question about the lists carries the warning, so I'm asked once" {
  set_time_limit(120s)
  tab = open_harness(doors())
  tab.click("Remove grommet 7")
  before = kept(tab)
  open_pair(tab)
  expect is_warned(tab) and buttons(tab) == ["Keep my lists", "Use the file’s lists", "Cancel"]
  tab.press("escape")
  expect buttons(tab).is_empty() and kept(tab) == before

  open_pair(tab)
  tab.click("Keep my lists")
  expect buttons(tab).is_empty() and before.lists.grommets.size == 6
  expect kept(tab) == Harness(pair().branches, before.lists)

  // Nothing has been entered since a file was opened.
  open_file(tab, harness_file.write(doors()))
  expect buttons(tab).size == 3 and not is_warned(tab)
}

test "an answer doesn't cover work that another tab does while I'm being asked" {
  set_time_limit(120s)
  var both = doors()
  both.change_lists(lists => lists.grommets.truncate(6))
  (mine, answer) = each(
    (doors(), "Replace my harness"),
    (Harness(example.harness().branches, both.lists), "Keep my lists"),
  )
  tab = open_harness(mine)
  open_pair(tab)
  keep_unheard(tab, both)
  tab.double_click(answer)
  expect kept(tab) == both and is_warned(tab) and buttons(tab).size == 3
}

test "a harness is no longer the last in a file once another tab has saved a different one" {
  set_time_limit(120s)
  tab = open_harness(doors())
  tab.click("Save file")
  tab.store(:local, "filed", json.encode(picked_doors()), is_heard: false)
  open_pair(tab)
  expect is_warned(tab)
}

test "I'm asked in Spanish on a phone" {
  set_time_limit(120s)
  tab = open_harness(doors())
  tab.resize(320, 640)
  tab.click("Español")
  open_file(tab, harness_file.write(pair()), button: "Abrir")
  expect tab.has_text(css("dialog"), "no está en un archivo y se reemplazará en todas las pestañas")
  expect not tab.overflows_horizontally(css("dialog"))
  tab.click("Reemplazar mi arnés")
  expect kept(tab) == pair()
}
