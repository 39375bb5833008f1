import test_tabs { css }
import ../steps { enter, open_with_wires }

with test_tabs

test "an overlap of 7,5 is refused, and isn't taken for 75" {
  tab = open_with_wires(2, 6)
  enter(tab, "Overlap", "7,5")
  expect tab.value("Overlap") == "50"
  expect tab.has_text(css(".toasts"), "Enter a whole number from -300 to 90.")
}
