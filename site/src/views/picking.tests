// Picking a branch's sleeve, and what then follows the pick.
import json
import test_tabs { BrowserTab, css, open_tab }
import ../harnesses { doors, picked_doors, picks_of }
import ../rules/harness { Harness }
import ../steps {
  answer, choice, circle, drawn_wires, enter, kept, open_harness, order, overview, pick_for, select,
}

with test_tabs

fn kept_picks(tab: BrowserTab) -> List<Int?> { picks_of(kept(tab) else panic("nothing was kept")) }

fn expect_sleeve(tab: BrowserTab, name: Str, fill: Str) {
  expect answer(tab, "#sleeve")[0] == name
  expect answer(tab, "#sleeve")[1].ends_with(" is {fill}% full.")
}

test "a branch's drawing, fill, spares, verdicts and parts follow its pick, and no wire moves" {
  set_time_limit(120s)
  tab = open_harness(doors())
  (trunk, mirror) = (overview(tab)[0], overview(tab)[2])
  pick_for(tab, "Right", "CT-17")
  expect_sleeve(tab, "CT-17", "41.6")

  select(tab, "Left")
  wires = drawn_wires(tab)
  expect choice(tab) == "Automatic"
  pick_for(tab, "Left", "CT-17")
  expect_sleeve(tab, "CT-17", "28.1")
  expect tab.texts(css("#packed .figure")) == ["10.22 mm"] and drawn_wires(tab) == wires
  expect [".bore", ".sleeve"].map(it => circle(tab, it).radius) == [8600, 10_000]
  expect answer(tab, "#spares")[0] == "Room for 70"
  expect tab.texts(css("#sleeve-list .badge"))[2..5]
    == ["Fits · 51.7%", "Fits · 35.1%", "Chosen · 28.1%"]
  expect overview(tab)[0] == trunk and overview(tab)[2] == mirror
  expect order(tab) == [
    "Sleeve CT-07 | Ø 6.80 mm | 0.300 m",
    "Sleeve CT-17 | Ø 17.20 mm | 2.205 m",
    "Grommet GR-22 | 18.00–22.00 mm | 1",
    "Tape | 19 × 0.13 mm | 10.88 m",
  ]

  pick_for(tab, "Left", "Automatic")
  expect_sleeve(tab, "CT-13", "51.7")
  expect kept_picks(tab) == [none, none, 5, none]
}

test "the grommet follows a pick, which outlasts switching off, and isn't a new branch's" {
  set_time_limit(120s)
  tab = open_harness(doors())
  pick_for(tab, "Trunk", "CT-22")
  expect_sleeve(tab, "CT-22", "36.7")
  expect answer(tab, "#grommet")
    == ["GR-28", "It seals on 22.00 to 28.00 mm, and sits on 25.00 mm."]
  expect answer(tab, "#spares")[0] == "Room for 93"

  tab.click("Sleeve in use")
  expect answer(tab, "#sleeve")[0] == "Not used" and answer(tab, "#grommet")[0] == "GR-18"
  tab.click("Sleeve in use")
  expect answer(tab, "#sleeve")[0] == "CT-22" and choice(tab) == "CT-22 · Ø 21.80 mm"

  tab.click("Add a branch")
  expect choice(tab) == "Automatic" and kept_picks(tab) == [6, none, none, none, none]
}

test "a pick stays while the wires are edited, and is one Undo step" {
  set_time_limit(120s)
  tab = open_harness(doors())
  pick_for(tab, "Left", "CT-17")
  select(tab, "Trunk")
  enter(tab, "Quantity of wire size 1", "10")
  select(tab, "Left")
  expect tab.count(css(".wire")) == 16 and tab.texts(css("#packed .figure")) == ["9.66 mm"]
  expect_sleeve(tab, "CT-17", "25.3")

  tab.click("Undo")
  expect tab.count(css(".wire")) == 21 and choice(tab) == "CT-17 · Ø 17.20 mm"
  tab.click("Undo")
  expect choice(tab) == "Automatic" and kept(tab) == doors() and tab.is_disabled("Undo")
}

test "a sleeve that doesn't fit isn't offered, though any is while there's no bundle" {
  set_time_limit(120s)
  tab = open_tab("/")
  expect tab.texts(css("#sleeve option:disabled"))
    == ["CT-07 · Too narrow", "CT-10 · Too narrow", "CT-13 · Too narrow", "CT-15 · Too full"]
  expect tab.texts(css("#sleeve option:enabled"))
    == ["Automatic", "CT-17 · Ø 17.20 mm", "CT-22 · Ø 21.80 mm", "CT-29 · Ø 28.80 mm"]
  tab.click("Clear wires")
  expect tab.count(css("#sleeve option:enabled")) == 8
}

// Left's Σd² is 83.4, which at 25% needs a bore over 18.264 mm. It's 10.74 mm once it's taped.
test "a pick that stops fitting is kept and says why, but isn't drawn or ordered until it fits" {
  set_time_limit(120s)
  (field, entry, reason, least) = each(
    ("Fill limit", "25", "Too full", "18.27"),
    ("Bore of sleeve 5", "10.73", "Too narrow", "10.92"),
  )
  tab = open_harness(picked_doors())
  select(tab, "Left")
  tab.click("Grommet in use")
  before = tab.value(field)
  enter(tab, field, entry)
  expect answer(tab, "#sleeve")
    == [reason, "You picked CT-17, but this bundle needs a bore of at least {least} mm."]
  expect choice(tab) == "CT-17 · {reason}" and answer(tab, "#grommet")[0] == "—"
  expect tab.count(css(".sleeve, .gauge, #sleeve-list .primary")) == 0
  expect tab.has_text(css("#order .alert"), "lacks a part that fits: Left.")
  expect not order(tab).any(line => line.ends_with("0.605 m") or line.ends_with("1.805 m"))

  enter(tab, field, before)
  expect_sleeve(tab, "CT-17", "28.1")
  expect tab.count(css("#order .alert")) == 0 and choice(tab) == "CT-17 · Ø 17.20 mm"
}

test "a row that another tab has just removed can't be picked" {
  set_time_limit(120s)
  tab = open_harness(doors())
  var theirs = doors()
  theirs.change_lists(lists => lists.sleeves.truncate(6))
  tab.store(:local, "job", json.encode(theirs), is_heard: false)
  tab.type("Sleeve choice", "CT-29 · Ø 28.80 mm")
  expect kept(tab) == theirs and choice(tab) == "Automatic"
}
