import test_tabs { css }
import ../harnesses { one_of_each }
import ../steps { enter, number_fields, open_harness, open_with_wires }

with test_tabs

test "an overlap of 7,5 is refused, and isn't taken for 75" {
  tab = open_with_wires(2, 6)
  enter(tab, "Overlap", "7,5")
  expect tab.value("Overlap") == "50"
  expect tab.has_text(css(".toasts"), "Enter a whole number from -300 to 90.")
}

test "every field takes the number that was typed, or keeps the one that it had" {
  set_time_limit(240s)
  tab = open_harness(one_of_each())
  for field in number_fields {
    takes_decimals = tab.value(field).has('.')
    for (typed, meant) in [
      ("1,5", some("1.50")), ("1.7", some("1.70")), ("1 5", none), ("1/2", none),
    ] {
      before = tab.value(field)
      enter(tab, field, typed)
      expect tab.value(field) == if takes_decimals { meant else before } else { before }
    }
  }
}
