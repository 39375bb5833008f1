import test_tabs { css }
import ../steps { enter, open_with_wires }

with test_tabs

test "each change can be undone and redone" {
  tab = open_with_wires(3, 2)
  expect tab.is_disabled("Undo") and tab.is_disabled("Redo")
  enter(tab, "Quantity of wire size 1", "5")
  tab.click("Clear wires")
  expect tab.count(css(".wire")) == 0
  tab.click("Undo")
  expect tab.count(css(".wire")) == 5
  tab.click("Undo")
  expect tab.value("Quantity of wire size 1") == "3" and tab.is_disabled("Undo")
  tab.click("Redo")
  expect tab.count(css(".wire")) == 5
}

test "the same work shows in Spanish" {
  tab = open_with_wires(2, 6)
  tab.click("Español")
  expect tab.texts(css("#packed dd")) == ["12.00 mm", "2 cables ocupan el 50% del círculo"]
  tab.click("English")
  expect tab.is_visible("2 wires fill 50% of the circle")
}
