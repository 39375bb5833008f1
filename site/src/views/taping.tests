import test_tabs { css }
import ../steps { answer, enter, enter_pair, open_with_wires }

with test_tabs

// 1200 / 9.5 is 126.3 turns, and each of 127 takes √((12.52π)² + 9.5²) = 40.464 mm.
test "the tape follows the branch's length, and its own width and overlap" {
  tab = open_with_wires(2, 6)
  expect answer(tab, "#tape")
    == ["5.14 m", "It takes 127 turns, and its 2 layers add 0.52 mm to the diameter."]

  // The pitch is 20 mm, and each of 25 turns takes 44.126 mm.
  enter(tab, "Branch length", "500")
  enter(tab, "Tape width", "25")
  enter(tab, "Overlap", "20")
  expect answer(tab, "#tape")[0] == "1.11 m"
  expect tab.texts(css("#tape text")) == ["Pitch 20.00 mm", "Width 25.00 mm"]
  expect tab.attribute(css(".turn:nth-of-type(2)"), "d") == "M20000 6260h25000l10000 -12520h-25000z"

  // The pitch is 50 mm, and each turn takes √((12.26π)² + 50²) = 63.115 mm.
  enter(tab, "Overlap", "-100")
  expect answer(tab, "#tape")
    == ["0.64 m", "It takes 10 turns, and its one layer adds 0.26 mm to the diameter."]
}

test "thicker tape can call for a larger sleeve" {
  tab = open_with_wires(2, 6)
  enter(tab, "Tape thickness", "0,17")
  expect answer(tab, "#sleeve")[0] == "CT-13"
  enter(tab, "Tape thickness", "0.18")
  expect answer(tab, "#sleeve")[0] == "CT-15"
}

test "an overlap that would never move along the branch is refused" {
  tab = open_with_wires(2, 6)
  enter(tab, "Overlap", "100")
  expect tab.has_text(css(".toasts"), "Enter a whole number from -300 to 90.")
  expect tab.value("Overlap") == "50" and answer(tab, "#tape")[0] == "5.14 m"
}

test "an overlap over 90 is refused, and one over 50 adds a layer that the sleeve has to clear" {
  set_time_limit(120s)
  tab = enter_pair()
  enter(tab, "Overlap", "91")
  expect tab.value("Overlap") == "50" and answer(tab, "#tape")[0] == "5.14 m"

  enter(tab, "Overlap", "51")
  expect answer(tab, "#tape")
    == ["5.32 m", "It takes 129 turns, and its 3 layers add 0.78 mm to the diameter."]
  expect answer(tab, "#sleeve")
    == ["CT-15", "Its 15.40 mm bore takes the 12.78 mm taped bundle, and is 30.3% full."]

  enter(tab, "Branch length", "500")
  enter(tab, "Tape width", "25")
  enter(tab, "Overlap", "-100")
  expect answer(tab, "#tape")[0] == "0.64 m" and tab.has_text(css("#tape"), "It takes 10 turns")
  expect answer(tab, "#sleeve")[0] == "CT-13"
}

test "the card says how width and overlap are measured, in either language" {
  tab = open_with_wires(2, 6)
  expect tab.has_text(css("#tape"), "Width and overlap are measured along the branch.")
  tab.click("Español")
  expect tab.has_text(css("#tape"), "El ancho y el traslape se miden a lo largo del ramal.")
}
