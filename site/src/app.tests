// The page as a whole. Each subject has its tests in views/.
import test_tabs { css, open_tab }
import ./harnesses
import ./steps { answer, enter, enter_pair, open_harness, open_with_wires, order }

with test_tabs

// Σd² is 174.52 mm², so the estimate is 1.2 × 13.211 mm.
test "a first visit shows the example beside its estimate" {
  tab = open_tab("/")
  expect tab.texts(css("#packed dd")) == ["14.63 mm", "46 wires fill 82% of the circle"]
  expect tab.texts(css("#estimate dd")) == ["15.85 mm", "1.22 mm more than the packing"]
  expect tab.count(css(".wire")) == 46
}

test "README.md's example shows every figure that it gives" {
  set_time_limit(120s)
  tab = enter_pair()
  expect tab.texts(css("#packed .figure")) == ["12.00 mm"]
  expect tab.texts(css("#estimate dd")) == ["10.18 mm", "1.82 mm too small for this packing"]
  expect answer(tab, "#tape")
    == ["5.14 m", "It takes 127 turns, and its 2 layers add 0.52 mm to the diameter."]
  expect answer(tab, "#sleeve")
    == ["CT-13", "Its 12.70 mm bore takes the 12.52 mm taped bundle, and is 44.6% full."]
  expect answer(tab, "#grommet")
    == ["GR-18", "It seals on 14.00 to 18.00 mm, and sits on 15.30 mm."]
  expect answer(tab, "#spares") == [
    "Room for 24",
    "Another would reach the fill limit. With them the bundle is 12.07 mm, and takes more tape.",
  ]
  expect tab.value("Their outside Ø") == "1.30" and tab.value("Fill limit") == "70"
  expect order(tab) == [
    "Sleeve CT-13 | Ø 12.70 mm | 1.200 m",
    "Grommet GR-18 | 14.00–18.00 mm | 1",
    "Tape | 19 × 0.13 mm | 5.14 m",
  ]

  enter(tab, "Fill limit", "40")
  expect tab.texts(css("#sleeve-list .badge"))[2..4] == ["Too full · 44.6%", "Chosen · 30.3%"]
  expect answer(tab, "#sleeve")[0] == "CT-15"
}

test "clicking and typing at random breaks nothing" {
  set_time_limit(120s)
  open_with_wires(3, 2).run_random_steps(60)
}

test "clicking and typing at random breaks no harness" {
  set_time_limit(120s)
  open_harness(harnesses.after([:route(4, 5, 2, 3), :route(1, 4, 1, 1)])).run_random_steps(60)
}
