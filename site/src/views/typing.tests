// What a field takes, and when an entry counts.
import test_tabs { css }
import ../harnesses { one_of_each }
import ../rules/tape { Tape }
import ../steps { enter, kept_text, open_harness, open_with_wires, print_preview }

with test_tabs

// These are the fields that the page has for `one_of_each`.
const name_fields: List<Text> = ["Branch", "Part number of sleeve 6", "Part number of grommet 6"]

const number_fields: List<Text> = [
  "Diameter of wire size 1", "Quantity of wire size 1", "Factor for the area estimate",
  "Fill limit", "Their outside Ø", "Branch length", "Tape width", "Overlap", "Tape thickness",
  "Bore of sleeve 6", "Wall of sleeve 6", "Smallest diameter for grommet 6",
  "Largest diameter for grommet 6",
]

// A field that's added to the page has to be added to these lists, and so to the tests of them all.
test "the tests know of every field that can be typed in" {
  typed_in = css("input:not([type=checkbox], [type=file])")
  expect open_harness(one_of_each()).count(typed_in) == name_fields.size + number_fields.size
}

test "a diameter that can't be used is put back when the person moves on" {
  tab = open_with_wires(1, 2)
  for text in ["0", "-1", "51", "1.234", "abc", ""] {
    tab.type("Diameter of wire size 1", text)
    tab.press("tab")
    expect tab.value("Diameter of wire size 1") == "2.00"
    expect tab.texts(css("#packed .figure")) == ["2.00 mm"]
  }

  expect tab.has_text(css(".toasts"), "Enter a number from 0.1 to 50, with up to two decimals.")
}

test "the person is told what a quantity may be" {
  tab = open_with_wires(3, 2)
  tab.type("Quantity of wire size 1", "600")
  tab.press("tab")
  expect tab.has_text(css("body"), "Enter a whole number from 0 to 500.")
  expect tab.value("Quantity of wire size 1") == "3" and tab.count(css(".wire")) == 3
}

test "an overlap of 7,5 is refused, and isn't taken for 75" {
  tab = open_with_wires(2, 6)
  enter(tab, "Overlap", "7,5")
  expect tab.value("Overlap") == "50"
  expect tab.has_text(css(".toasts"), "Enter a whole number from -300 to 90.")
}

test "every field takes the number that was typed, or keeps the one that it had" {
  set_time_limit(240s)
  tab = open_harness(one_of_each())
  for field in number_fields {
    takes_decimals = tab.value(field).has('.')
    for (typed, meant) in [
      ("1,5", some("1.50")), ("1.7", some("1.70")), ("1 5", none), ("1/2", none),
    ] {
      before = tab.value(field)
      enter(tab, field, typed)
      expect tab.value(field) == if takes_decimals { meant else before } else { before }
    }
  }
}

test "in any field, no-break spaces around an entry make no difference" {
  set_time_limit(240s)
  (spaced, plain) = (open_harness(one_of_each()), open_harness(one_of_each(), browser: "another"))
  for field in name_fields + number_fields {
    enter(plain, field, "1")
    enter(spaced, field, "\u{a0}1\u{202f}")
    expect kept_text(spaced) == kept_text(plain)
  }
}

test "a quantity that's still being typed is counted before it's printed" {
  tab = open_with_wires(2, 6)
  tab.type("Quantity of wire size 1", "7")
  print_preview(tab)
  expect tab.value("Quantity of wire size 1") == "7"
  expect tab.count(css(".wire")) == 7
}

test "a name that's still being typed is there after a reload" {
  tab = open_with_wires(2, 6)
  tab.type("Branch", "Left door")
  tab.reload()
  expect tab.value("Branch") == "Left door"
}

type Interruption = print | reload

test "in any field, printing or leaving the page does what Enter would have done" {
  set_time_limit(240s)
  interruption = each(Interruption.print, Interruption.reload)
  (hasty, careful) = (open_harness(one_of_each()), open_harness(one_of_each(), browser: "another"))
  for field in name_fields + number_fields {
    before = kept_text(careful)
    enter(careful, field, "1")
    expect kept_text(careful) != before

    hasty.type(field, "1")
    match interruption {
      :print => {
        for tab in [hasty, careful] { tab.set_printing(true) }
        expect hasty.screen() == careful.screen()
        for tab in [hasty, careful] { tab.set_printing(false) }
      }
      :reload => hasty.reload()
    }

    expect kept_text(hasty) == kept_text(careful)
  }
}
