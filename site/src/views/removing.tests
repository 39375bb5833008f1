// One click or double click never removes more than the one thing that she chose.
import test_tabs { BrowserTab, wait }
import ../harnesses { branch_of, doors, right, with_example_lists }
import ../rules/harness { Harness }
import ../steps { kept, open_harness, order, overview, select }

with test_tabs

fn with_door() -> Harness {
  with_example_lists(doors().branches + [branch_of(5, "Door", right, 1200, [(12, 2, 5)])])
}

fn with_lock() -> Harness {
  with_example_lists(with_door().branches + [branch_of(6, "Lock", 5, 1200, [])])
}

test "a double click removes Lock, and leaves Door" {
  set_time_limit(120s)
  tab = open_harness(with_lock())
  select(tab, "Lock")
  tab.double_click("Remove this branch")
  expect kept(tab) == with_door()
  expect overview(tab)[4].starts_with("Door | Right | 12 | 8.07 mm | CT-10")
  expect order(tab).has("Sleeve CT-10 | Ø 9.90 mm | 1.200 m")
  tab.click("Undo")
  expect kept(tab) == with_lock() and tab.is_disabled("Undo")
}

test "two clicks that are two seconds apart remove both" {
  set_time_limit(120s)
  tab = open_harness(with_lock())
  select(tab, "Lock")
  tab.click("Remove this branch")
  wait(2s)
  tab.click("Remove this branch")
  expect kept(tab) == doors()
}
