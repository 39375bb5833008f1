import test_tabs { css }
import ../steps { answer, enter, open_with_wires }

with test_tabs

test "a grommet whose range is half entered is flagged, and isn't chosen" {
  tab = open_with_wires(2, 6)
  tab.click("Add a grommet")
  enter(tab, "Part number of grommet 8", "Snug")
  enter(tab, "Smallest diameter for grommet 8", "15")
  expect tab.is_visible("Range is backward") and answer(tab, "#grommet")[0] == "GR-18"
  enter(tab, "Largest diameter for grommet 8", "16")
  expect answer(tab, "#grommet")[0] == "Snug"
  tab.click("Remove grommet 8")
  expect answer(tab, "#grommet")[0] == "GR-18"
}

test "of two grommets that tie, only the one that was listed first is marked as chosen" {
  tab = open_with_wires(2, 6)
  enter(tab, "Smallest diameter for grommet 5", "14")
  enter(tab, "Largest diameter for grommet 5", "18")
  expect tab.texts(css("#grommet-list .badge"))[3..5] == ["Chosen", "Fits"]
  expect answer(tab, "#grommet")[0] == "GR-18"
  tab.click("Remove grommet 4")
  expect answer(tab, "#grommet")[0] == "GR-22"
}
