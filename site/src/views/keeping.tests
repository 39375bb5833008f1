// Her work is kept in the browser, and is shared by its tabs.
import json
import test_tabs { css, open_tab, role }
import ../harnesses { doors }
import ../steps {
  drawn_wires, enter, keep_unheard, kept, open_harness, open_kept, open_with_wires, select,
}

with test_tabs

test "a reload brings back the same wires in the same places" {
  tab = open_with_wires(3, 2)
  enter(tab, "Quantity of wire size 1", "9")
  before = drawn_wires(tab)
  tab.reload()
  expect before.size == 9 and drawn_wires(tab) == before
}

test "the page still calculates when the browser won't save" {
  tab = open_with_wires(3, 2)
  tab.set_storage_full(true)
  enter(tab, "Quantity of wire size 1", "2")
  enter(tab, "Diameter of wire size 1", "5")
  expect tab.texts(css("#packed .figure")) == ["10.00 mm"]
}

test "saved work that can't be read isn't passed off as the person's own" {
  tab = open_kept(`{"wires":[{"id":1,"diameter":-2,"count":3}]}`)
  expect tab.has_text(role(:alert), "so this is the example")
}

test "kept work that has a loop isn't passed off as a harness" {
  looped = json.encode(doors()).replace(`"Left","leaves_from":1`, `"Left","leaves_from":4`)
  tab = open_kept(looped)
  expect tab.has_text(role(:alert), "so this is the example")
}

test "two tabs keep each other's changes, and Undo can't erase the other's" {
  set_time_limit(120s)
  first = open_with_wires(3, 2)
  second = open_tab("/")
  first.type("Quantity of wire size 1", "2")
  second.type("Diameter of wire size 1", "5")
  first.press("enter")
  second.press("enter")
  expect first.texts(css("#packed .figure")) == ["10.00 mm"]
  expect second.texts(css("#packed .figure")) == ["10.00 mm"]
  expect first.is_disabled("Undo")
}

test "two tabs at once can't make a loop, or a route to a branch that's gone" {
  set_time_limit(120s)
  var spare = doors()
  _ = spare.add_branch(harnesses.trunk)
  tab = open_harness(spare)

  // The other tab's saves are made just before this one's, and haven't been heard of yet.
  expect spare.remove_branch(5) is none
  keep_unheard(tab, spare)
  tab.type("Branch that wire size 1 goes to", "Branch 5")
  expect kept(tab) == spare and tab.value("Branch that wire size 1 goes to") == "2"

  select(tab, "Left")
  expect spare.change_branch(harnesses.right, it => it.leaves_from = harnesses.left)
  keep_unheard(tab, spare)
  tab.type("Leaves from", "Right")
  expect kept(tab) == spare and tab.value("Leaves from") == "1"
}

test "an entry in a branch that another tab has just removed doesn't land in the trunk" {
  set_time_limit(120s)
  var spare = doors()
  _ = spare.add_branch(harnesses.trunk)
  tab = open_harness(spare)
  select(tab, "Branch 5")
  tab.type("Fill limit", "20")
  keep_unheard(tab, doors())
  tab.press("enter")
  expect kept(tab) == doors() and tab.value("Branch") == "Trunk" and tab.value("Fill limit") == "70"
}
