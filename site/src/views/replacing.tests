// Opening a file in place of a harness that may be in no other.
import test_tabs { BrowserTab, css, open_tab }
import ../harnesses { branch_of, doors, with_example_lists }
import ../rules/harness { Harness }
import ../rules/harness_file
import ../steps { kept, open_file, open_harness, overview }

with test_tabs

fn pair() -> Harness {
  with_example_lists([branch_of(1, "Pair", none, 1200, [(2, 6, 1)])])
}

fn open_pair(tab: BrowserTab) { open_file(tab, harness_file.write(pair())) }

test "a file that's opened in a second tab doesn't take my harness unasked" {
  set_time_limit(120s)
  (first, second) = (open_harness(doors()), open_tab("/"))
  open_pair(second)
  expect overview(first).size == 4 and overview(second).size == 4
  expect second.count(css("dialog")) == 1
  second.close()
  first.reload()
  expect kept(first) == doors()
}
