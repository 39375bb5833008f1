// One click or double click never removes more than the one thing that she chose.
import test_tabs { BrowserTab, css, wait }
import ../harnesses { branch_of, doors, right, with_example_lists }
import ../rules/branch { BranchId }
import ../rules/harness { Harness }
import ../steps { kept, open_harness, order, overview, select }

with test_tabs

fn with_door() -> Harness {
  with_example_lists(doors().branches + [branch_of(5, "Door", right, 1200, [(12, 2, 5)])])
}

fn with_lock() -> Harness {
  with_example_lists(with_door().branches + [branch_of(6, "Lock", 5, 1200, [])])
}

test "a double click removes Lock, and leaves Door" {
  set_time_limit(120s)
  tab = open_harness(with_lock())
  select(tab, "Lock")
  tab.double_click("Remove this branch")
  expect kept(tab) == with_door()
  expect overview(tab)[4].starts_with("Door | Right | 12 | 8.07 mm | CT-10")
  expect order(tab).has("Sleeve CT-10 | Ø 9.90 mm | 1.200 m")
  tab.click("Undo")
  expect kept(tab) == with_lock() and tab.is_disabled("Undo")
}

test "two clicks that are two seconds apart remove both" {
  set_time_limit(120s)
  tab = open_harness(with_lock())
  select(tab, "Lock")
  tab.click("Remove this branch")
  wait(2s)
  tab.click("Remove this branch")
  expect kept(tab) == doors()
}

// Whatever is removed here, another thing that could be removed takes its place.
fn chain() -> Harness {
  with_example_lists(List.filled_by(4, at => {
    id = at + 1
    from: BranchId? = if id == 1 { none } else { at }
    branch_of(id, "B{id}", from, 100, [(1, 1, id), (1, 2, id), (1, 3, id)])
  }))
}

const removers: List<Text> = [
  "Remove this branch", "Clear wires", "Remove wire size 1", "Remove sleeve 2", "Remove grommet 2",
]

test "on any button that removes, a double click or a double tap does just what one click does" {
  set_time_limit(240s)
  is_phone = each(true, false)
  tab = open_harness(chain(), is_phone: is_phone)
  for button in removers {
    var left_over = List<Harness>()
    for is_double in [false, true] {
      select(tab, "B4")
      wait(1s)
      if not is_double {
        tab.click(button)
      } else if is_phone {
        double_tap(tab, button)
      } else {
        tab.double_click(button)
      }

      left_over.push(kept(tab))
      wait(1s)
      tab.click("Undo")
      expect kept(tab) == chain()
    }

    expect left_over[0] != chain() and left_over[1] == left_over[0]
  }
}

// The second tap is on the same spot, whatever is there by then.
fn double_tap(tab: BrowserTab, button: Str) {
  tab.hover(button)
  (target, page) = (tab.bounding_box(button), tab.bounding_box(css("html")))
  (x, y) = (target.x + target.width / 2.0 - page.x, target.y + target.height / 2.0 - page.y)
  for _ in 0..2 {
    tab.finger_down(css("html"), x, y)
    tab.finger_up()
    wait(150ms)
  }
}

test "the keyboard stays on the button, for the branch that's selected next" {
  set_time_limit(120s)
  tab = open_harness(with_lock())
  select(tab, "Lock")
  tab.press_in("Remove this branch", "enter")
  expect kept(tab) == with_door() and tab.is_focused("Remove this branch")
}
