import json
import test_tabs { css, open_tab, role }
import ../harnesses { doors, lone }
import ../rules/harness { Harness }
import ../rules/harness_file
import ../rules/sleeves { Sleeve }
import ../rules/wires { WireRow }
import ../steps {
  answer, drawn_wires, enter, keep_unheard, kept, kept_text, open_file, open_harness, open_kept,
  open_with_wires, order, overview, select,
}

with test_tabs

test "a reload brings back the same wires in the same places" {
  tab = open_with_wires(3, 2)
  enter(tab, "Quantity of wire size 1", "9")
  before = drawn_wires(tab)
  tab.reload()
  expect before.size == 9 and drawn_wires(tab) == before
}

test "each change can be undone and redone" {
  tab = open_with_wires(3, 2)
  expect tab.is_disabled("Undo") and tab.is_disabled("Redo")
  enter(tab, "Quantity of wire size 1", "5")
  tab.click("Clear wires")
  expect tab.count(css(".wire")) == 0
  tab.click("Undo")
  expect tab.count(css(".wire")) == 5
  tab.click("Undo")
  expect tab.value("Quantity of wire size 1") == "3" and tab.is_disabled("Undo")
  tab.click("Redo")
  expect tab.count(css(".wire")) == 5
}

test "two tabs keep each other's changes, and Undo can't erase the other's" {
  set_time_limit(120s)
  first = open_with_wires(3, 2)
  second = open_tab("/")
  first.type("Quantity of wire size 1", "2")
  second.type("Diameter of wire size 1", "5")
  first.press("enter")
  second.press("enter")
  expect first.texts(css("#packed .figure")) == ["10.00 mm"]
  expect second.texts(css("#packed .figure")) == ["10.00 mm"]
  expect first.is_disabled("Undo")
}

test "saved work that can't be read isn't passed off as the person's own" {
  tab = open_kept(`{"wires":[{"id":1,"diameter":-2,"count":3}]}`)
  expect tab.has_text(role(:alert), "so this is the example")
}

test "the page still calculates when the browser won't save" {
  tab = open_with_wires(3, 2)
  tab.set_storage_full(true)
  enter(tab, "Quantity of wire size 1", "2")
  enter(tab, "Diameter of wire size 1", "5")
  expect tab.texts(css("#packed .figure")) == ["10.00 mm"]
}

test "a colleague who opens a saved file sees the same packing" {
  set_time_limit(120s)
  hers = open_with_wires(5, 2)
  enter(hers, "Branch", "Left door")
  hers.click("Save file")
  file = hers.downloads()[0]
  expect file.name == "Left door.json"

  his = open_tab("/", browser: "another")
  his.add_file(file.name, "application/json", file.body)
  his.type("Open file", file.name)
  expect his.value("Branch") == "Left door" and drawn_wires(his) == drawn_wires(hers)
  his.click("Undo")
  expect his.count(css(".wire")) == 46
}

test "the wrong file changes nothing" {
  tab = open_with_wires(5, 2)
  tab.add_file("other.json", "application/json", `{"name":"other"}`.bytes)
  tab.type("Open file", "other.json")
  expect tab.has_text(css(".toasts"), "That isn’t a harness") and tab.count(css(".wire")) == 5
}

test "a file with a misspelled or missing setting is refused by name, and changes nothing" {
  set_time_limit(120s)
  hers = open_tab("/", browser: "another")
  enter(hers, "Fill limit", "40")
  hers.click("Save file")
  saved = hers.downloads()[0].text()

  tab = open_with_wires(5, 2)
  before = kept_text(tab)
  slips = [
    (`"fill_limit"`, `"fill_limt"`, "“fill_limt”"),
    (`"fill_limit":40,`, "", "“fill_limit”"),
    (`"bore":9.90`, `"bore":9.90,"bor": 20`, "“bor”"),
  ]
  for (written, edited, name) in slips {
    open_file(tab, saved.replace(written, edited))
    expect tab.has_text(css(".toasts"), name)
    expect kept_text(tab) == before and tab.is_disabled("Undo")
    tab.click("Dismiss")
  }

  open_file(tab, saved)
  tab.click("Replace my harness")
  expect answer(tab, "#sleeve")
    == ["CT-22", "Its 21.80 mm bore takes the 15.15 mm taped bundle, and is 36.7% full."]
}

test "a long unknown name stays inside its message" {
  tab = open_with_wires(5, 2)
  name = "fill_limit".repeat(10)
  open_file(tab, json.object().put(name, 40).finish())
  expect tab.has_text(css(".toast"), name) and not tab.overflows_horizontally(css(".toast"))
}

const p18 = Sleeve { id: 1, name: "P-18", bore: 18, wall: 1 }
const q25 = Sleeve { id: 1, name: "Q-25", bore: 25, wall: 1.5 }

fn my_harness() -> Harness { lone(sleeves: [p18]) }

fn his_harness() -> Harness {
  lone(wires: [WireRow { id: 1, diameter: 6, count: 2 }], sleeves: [q25])
}

fn his_file() -> Text { harness_file.write(his_harness()) }

test "opening his file and reloading doesn't lose my lists" {
  tab = open_harness(my_harness())
  open_file(tab, his_file())
  tab.reload()
  expect answer(tab, "#sleeve")[0] == "P-18" and tab.count(css(".wire")) == 46
}

test "with my lists kept, his branch gets my sleeve, and that outlasts a reload" {
  tab = open_harness(my_harness())
  open_file(tab, his_file())
  expect tab.is_focused("Keep my lists")
  tab.click("Keep my lists")
  expect tab.has_text(css(".toasts"), "your size lists are still in use")
  expect tab.count(css("dialog")) == 0 and tab.texts(css("#packed .figure")) == ["12.00 mm"]
  expect answer(tab, "#sleeve")
    == ["P-18", "Its 18.00 mm bore takes the 12.52 mm taped bundle, and is 22.2% full."]
  expect answer(tab, "#grommet")[0] == "GR-22"
  tab.reload()
  expect tab.count(css("#sleeve-list .badge")) == 1 and answer(tab, "#sleeve")[0] == "P-18"
}

test "with the file's lists, his branch gets his sleeve" {
  tab = open_harness(my_harness())
  open_file(tab, his_file())
  tab.click("Use the file’s lists")
  expect tab.has_text(css(".toasts"), "The file’s harness and size lists are open.")
  expect answer(tab, "#sleeve")
    == ["Q-25", "Its 25.00 mm bore takes the 12.52 mm taped bundle, and is 11.5% full."]
  expect answer(tab, "#grommet")[0] == "GR-28"
}

test "one Undo reverses either choice" {
  set_time_limit(120s)
  tab = open_harness(my_harness())
  var his = his_harness()
  his.change_branch(harnesses.trunk, it => (it.name, it.settings.fill_limit) = ("His", 40))
  his.change_lists(lists => lists.grommets.clear())
  open_file(tab, harness_file.write(his))
  tab.click(each("Keep my lists", "Use the file’s lists"))
  expect tab.value("Branch") == "His" and tab.value("Fill limit") == "40"
  tab.click("Undo")
  expect tab.count(css(".wire")) == 46 and answer(tab, "#sleeve")[0] == "P-18"
  expect kept(tab) == my_harness() and tab.is_disabled("Undo")
}

test "if keeping my lists changes nothing, its Undo doesn't take back my last edit" {
  tab = open_harness(his_harness())
  enter(tab, "Part number of sleeve 1", "Mine")
  open_file(tab, his_file())
  tab.click("Keep my lists")
  tab.click("Undo")
  expect answer(tab, "#sleeve")[0] == "Mine"
}

type WayOut = cancel | escape | reload

test "leaving the question changes nothing, and the same file asks again" {
  set_time_limit(120s)
  tab = open_harness(my_harness())
  open_file(tab, his_file())
  expect tab.is_visible("Keep my lists") and kept(tab) == my_harness()
  match each(WayOut.cancel, WayOut.escape, WayOut.reload) {
    :cancel => tab.click("Cancel")
    :escape => tab.press("escape")
    :reload => tab.reload()
  }

  expect tab.count(css("dialog")) == 0 and kept(tab) == my_harness() and tab.is_disabled("Undo")
  expect tab.count(css(".wire")) == 46 and answer(tab, "#sleeve")[0] == "P-18"
  open_file(tab, his_file())
  expect tab.is_visible("Keep my lists")
}

test "there's no question on a first visit, or if the file's lists are exactly mine" {
  set_time_limit(120s)
  tab = open_tab("/")
  open_file(tab, his_file())
  expect tab.count(css("dialog")) == 0 and answer(tab, "#sleeve")[0] == "Q-25"
  open_file(tab, harness_file.write(lone(sleeves: [q25])))
  expect tab.count(css("dialog")) == 0 and tab.count(css(".wire")) == 46
}

test "a file is refused before any question about its lists" {
  tab = open_harness(my_harness())
  open_file(tab, his_file().replace("fill_limit", "fill_limt"))
  expect tab.has_text(css(".toasts"), "“fill_limt”") and tab.count(css("dialog")) == 0
  expect kept(tab) == my_harness()
}

test "lists that are edited in another tab are mine too, before the question or during it" {
  set_time_limit(120s)
  tab = open_with_wires(3, 2)
  keep_unheard(tab, my_harness())
  open_file(tab, his_file())
  expect tab.is_visible("Keep my lists")

  enter(open_tab("/"), "Part number of sleeve 1", "P-18B")
  tab.click("Keep my lists")
  expect tab.count(css(".wire")) == 2 and answer(tab, "#sleeve")[0] == "P-18B"
}

test "the question and the refusals are in Spanish too" {
  set_time_limit(120s)
  tab = open_harness(my_harness())
  tab.click("Español")
  his = his_file()
  open_file(tab, his.replace("fill_limit", "fill_limt"), button: "Abrir")
  expect tab.has_text(css(".toasts"), "Trae “fill_limt”")
  open_file(tab, his.replace(`"fill_limit":70,`, ""), button: "Abrir")
  expect tab.has_text(css(".toasts"), "Le falta “fill_limit”")
  open_file(tab, his, button: "Abrir")
  expect tab.texts(css("dialog footer button"))
    == ["Conservar mis listas", "Usar las listas del archivo", "Cancelar"]
  tab.click("Conservar mis listas")
  expect tab.has_text(css(".toasts"), "sigues usando tus listas")
}

test "the same work shows in Spanish" {
  tab = open_with_wires(2, 6)
  tab.click("Español")
  expect tab.texts(css("#packed dd")) == ["12.00 mm", "2 cables ocupan el 50% del círculo"]
  tab.click("English")
  expect tab.is_visible("2 wires fill 50% of the circle")
}

test "a saved harness opens whole in a new browser, but not with a loop or a lost route" {
  set_time_limit(120s)
  hers = open_harness(doors())
  select(hers, "Mirror")
  hers.click("Save file")
  file = hers.downloads()[0]
  expect file.name == "Trunk.json"

  his = open_tab("/", browser: "another")
  for (written, slip, reason) in [
    (`"Left","leaves_from":1`, `"Left","leaves_from":4`, "leave from each other in a loop."),
    (`"goes_to":4`, `"goes_to":9`, "It leads to a branch that it doesn’t have."),
  ] {
    open_file(his, file.text().replace(written, slip))
    expect his.has_text(css(".toasts"), reason)
      and kept_text(his) is none
      and his.is_disabled("Undo")
    his.click("Dismiss")
  }

  open_file(his, file.text())
  expect kept(his) == doors() and overview(his) == overview(hers) and order(his) == order(hers)
}

test "a harness's file asks whose lists to use, and mine then size all its branches" {
  set_time_limit(120s)
  tab = open_harness(my_harness())
  open_file(tab, harness_file.write(doors()))
  tab.click("Keep my lists")
  expect order(tab)[0] == "Sleeve P-18 | Ø 18.00 mm | 2.505 m" and overview(tab).size == 4
}

test "kept work that has a loop isn't passed off as a harness" {
  looped = json.encode(doors()).replace(`"Left","leaves_from":1`, `"Left","leaves_from":4`)
  tab = open_kept(looped)
  expect tab.has_text(role(:alert), "so this is the example")
}
