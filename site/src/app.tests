import test_tabs { css, open_tab }
import ./steps { open_with_wires }

with test_tabs

// Σd² is 174.52 mm², so the estimate is 1.2 × 13.211 mm.
test "a first visit shows the example beside its estimate" {
  tab = open_tab("/")
  expect tab.texts(css("#packed dd")) == ["14.63 mm", "46 wires fill 82% of the circle"]
  expect tab.texts(css("#estimate dd")) == ["15.85 mm", "1.22 mm more than the packing"]
  expect tab.count(css(".wire")) == 46
}

test "the page fits a phone" {
  tab = open_with_wires(3, 2)
  tab.resize(360, 740)
  expect not tab.overflows_horizontally(css("html"))
}

test "clicking and typing at random breaks nothing" {
  set_time_limit(120s)
  open_with_wires(3, 2).run_random_steps(60)
}

test "a sleeve that's much wider than its bundle is still all in the picture" {
  tab = open_with_wires(1, 1)
  expect tab.bounding_box(css(".sleeve")).height < tab.bounding_box(css("svg:has(.sleeve)")).height
}
