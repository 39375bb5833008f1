import test_tabs { BrowserTab, css, open_blank_tab, open_tab, role }
import ../example
import ../rules/job { Job }
import ../rules/sleeves { Sleeve }
import ../rules/wires { WireRow }
import ../steps { answer, drawn_wires, enter, open_with, open_with_wires }

with test_tabs

test "a reload brings back the same wires in the same places" {
  tab = open_with_wires(3, 2)
  enter(tab, "Quantity of wire size 1", "9")
  before = drawn_wires(tab)
  tab.reload()
  expect before.size == 9 and drawn_wires(tab) == before
}

test "each change can be undone and redone" {
  tab = open_with_wires(3, 2)
  expect tab.is_disabled("Undo") and tab.is_disabled("Redo")
  enter(tab, "Quantity of wire size 1", "5")
  tab.click("Clear wires")
  expect tab.count(css(".wire")) == 0
  tab.click("Undo")
  expect tab.count(css(".wire")) == 5
  tab.click("Undo")
  expect tab.value("Quantity of wire size 1") == "3" and tab.is_disabled("Undo")
  tab.click("Redo")
  expect tab.count(css(".wire")) == 5
}

test "two tabs keep each other's changes, and Undo can't erase the other's" {
  set_time_limit(120s)
  first = open_with_wires(3, 2)
  second = open_tab("/")
  first.type("Quantity of wire size 1", "2")
  second.type("Diameter of wire size 1", "5")
  first.press("enter")
  second.press("enter")
  expect first.texts(css("#packed .figure")) == ["10.00 mm"]
  expect second.texts(css("#packed .figure")) == ["10.00 mm"]
  expect first.is_disabled("Undo")
}

test "saved work that can't be read isn't passed off as the person's own" {
  tab = open_blank_tab()
  tab.store(:local, "job", `{"wires":[{"id":1,"diameter":-2,"count":3}]}`)
  tab.visit("/")
  expect tab.has_text(role(:alert), "so this is the example")
}

test "work that the browser kept before branches had names still opens" {
  tab = open_blank_tab()
  tab.store(:local, "job", `{"wires":[{"id":1,"diameter":6,"count":2}],"fill_limit":40}`)
  tab.visit("/")
  expect tab.count(css(".wire")) == 2 and tab.value("Fill limit") == "40"
}

test "the page still calculates when the browser won't save" {
  tab = open_with_wires(3, 2)
  tab.set_storage_full(true)
  enter(tab, "Quantity of wire size 1", "2")
  enter(tab, "Diameter of wire size 1", "5")
  expect tab.texts(css("#packed .figure")) == ["10.00 mm"]
}

test "a colleague who opens a saved file sees the same packing" {
  set_time_limit(120s)
  hers = open_with_wires(5, 2)
  enter(hers, "Branch", "Left door")
  hers.click("Save file")
  file = hers.downloads()[0]
  expect file.name == "Left door.json"

  his = open_tab("/", browser: "another")
  his.add_file(file.name, "application/json", file.body)
  his.type("Open file", file.name)
  expect his.value("Branch") == "Left door" and drawn_wires(his) == drawn_wires(hers)
  his.click("Undo")
  expect his.count(css(".wire")) == 46
}

test "the wrong file changes nothing" {
  tab = open_with_wires(5, 2)
  tab.add_file("other.json", "application/json", `{"name":"other"}`.bytes)
  tab.type("Open file", "other.json")
  expect tab.has_text(css(".toasts"), "That isn’t a branch") and tab.count(css(".wire")) == 5
}

fn open_file(tab: BrowserTab, text: Str, button: Str = "Open file") {
  tab.add_file("branch.json", "application/json", text.bytes)
  tab.type(button, "branch.json")
}

test "a file with a misspelled or missing setting is refused by name, and changes nothing" {
  set_time_limit(120s)
  hers = open_tab("/", browser: "another")
  enter(hers, "Fill limit", "40")
  hers.click("Save file")
  saved = hers.downloads()[0].text()

  tab = open_with_wires(5, 2)
  before = tab.stored(:local, "job")
  slips = [
    (`"fill_limit"`, `"fill_limt"`, "“fill_limt”"),
    (`"fill_limit":40,`, "", "“fill_limit”"),
    (`"bore":9.90`, `"bore":9.90,"bor": 20`, "“bor”"),
  ]
  for (written, edited, name) in slips {
    open_file(tab, saved.replace(written, edited))
    expect tab.has_text(css(".toasts"), name)
    expect tab.stored(:local, "job") == before and tab.is_disabled("Undo")
    tab.click("Dismiss")
  }

  open_file(tab, saved)
  expect answer(tab, "#sleeve")
    == ["CT-22", "Its 21.80 mm bore takes the 15.15 mm taped bundle, and is 36.7% full."]
}

fn my_job() -> Job {
  Job { ..example.branch(), sleeves: [Sleeve { id: 1, name: "P-18", bore: 18, wall: 1 }] }
}

fn his_job() -> Job {
  Job {
    ..example.branch(),
    wires: [WireRow { id: 1, diameter: 6, count: 2 }],
    sleeves: [Sleeve { id: 1, name: "Q-25", bore: 25, wall: 1.5 }],
  }
}

test "opening his file and reloading doesn't lose my lists" {
  tab = open_with(my_job())
  open_file(tab, job_file.write(his_job()))
  tab.reload()
  expect answer(tab, "#sleeve")[0] == "P-18" and tab.count(css(".wire")) == 46
}

test "the same work shows in Spanish" {
  tab = open_with_wires(2, 6)
  tab.click("Español")
  expect tab.texts(css("#packed dd")) == ["12.00 mm", "2 cables ocupan el 50% del círculo"]
  tab.click("English")
  expect tab.is_visible("2 wires fill 50% of the circle")
}
