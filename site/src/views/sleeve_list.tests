import test_tabs { css }
import ../steps { answer, enter, enter_pair, open_with_wires, paste_list }

with test_tabs

// Each fill is Σd² = 72 over the bore squared, rounded down.
test "every size says whether it fits, and why not" {
  tab = open_with_wires(2, 6)
  enter(tab, "Fill limit", "40")
  expect tab.texts(css("#sleeve-list .badge")) == [
    "Too narrow", "Too narrow", "Too full · 44.6%", "Chosen · 30.3%", "Fits · 24.3%",
    "Fits · 15.1%", "Fits · 8.6%",
  ]

  // That sleeve is 18 mm outside, where two grommets' ranges meet.
  expect tab.texts(css("#grommet-list .badge"))
    == ["Too tight", "Too tight", "Too tight", "Chosen", "Fits", "Too loose", "Too loose"]
}

// The pair fills exactly 32% of a 15 mm bore.
test "a sleeve that's exactly at the fill limit is too full, and is chosen once it's under" {
  set_time_limit(120s)
  tab = enter_pair()
  paste_list(tab, "Paste sleeves", "S-15\t15\t1\nS-20\t20\t1")
  enter(tab, "Fill limit", "32")
  expect tab.texts(css("#sleeve-list .badge")) == ["Too full · 32.0%", "Chosen · 18.0%"]
  expect answer(tab, "#sleeve")[0] == "S-20"
  expect answer(tab, "#grommet")
    == ["GR-22", "It seals on 18.00 to 22.00 mm, and sits on 22.00 mm."]
  expect tab.texts(css("#grommet-list .badge"))[4..6] == ["Chosen", "Fits"]

  enter(tab, "Fill limit", "33")
  expect answer(tab, "#sleeve")[0] == "S-15" and answer(tab, "#spares")[0] == "Room for 1"
  expect answer(tab, "#grommet")
    == ["GR-18", "It seals on 14.00 to 18.00 mm, and sits on 17.00 mm."]
}

test "a new sleeve is only chosen once it's measured, and no longer when it's removed" {
  tab = open_with_wires(2, 6)
  tab.click("Add a sleeve")
  expect tab.is_focused("Part number of sleeve 8") and answer(tab, "#sleeve")[0] == "CT-13"
  enter(tab, "Bore of sleeve 8", "12.52")
  expect answer(tab, "#sleeve")[0] == "Ø 12.52 mm"
  enter(tab, "Part number of sleeve 8", "PVC-12")
  enter(tab, "Wall of sleeve 8", "0.5")
  expect answer(tab, "#sleeve")[0] == "PVC-12"
  expect answer(tab, "#grommet")
    == ["GR-14", "It seals on 10.00 to 14.00 mm, and sits on 13.52 mm."]
  tab.click("Remove sleeve 8")
  expect answer(tab, "#sleeve")[0] == "CT-13"
}
