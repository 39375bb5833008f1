// Picking a branch's sleeve, and what then follows the pick.
import json
import test_tabs { BrowserTab, becomes_true, css, open_tab }
import ../example
import ../harnesses { doors, picked_doors, picks_of }
import ../rules/harness_file
import ../steps {
  answer, choice, circle, drawn_wires, enter, keep_unheard, kept, open_file, open_harness, order,
  overview, paste_list, pick_for, select,
}

with test_tabs

fn kept_picks(tab: BrowserTab) -> List<Int?> { picks_of(kept(tab)) }

fn expect_sleeve(tab: BrowserTab, name: Str, fill: Str) {
  expect answer(tab, "#sleeve")[0] == name
  expect answer(tab, "#sleeve")[1].ends_with(" is {fill}% full.")
}

test "a branch's drawing, fill, spares, verdicts and parts follow its pick, and no wire moves" {
  set_time_limit(120s)
  tab = open_harness(doors())
  (trunk, mirror) = (overview(tab)[0], overview(tab)[2])
  pick_for(tab, "Right", "CT-17")
  expect_sleeve(tab, "CT-17", "41.6")

  select(tab, "Left")
  wires = drawn_wires(tab)
  expect choice(tab) == "Automatic"
  pick_for(tab, "Left", "CT-17")
  expect_sleeve(tab, "CT-17", "28.1")
  expect tab.texts(css("#packed .figure")) == ["10.22 mm"] and drawn_wires(tab) == wires
  expect [".bore", ".sleeve"].map(it => circle(tab, it).radius) == [8600, 10_000]
  expect answer(tab, "#spares")[0] == "Room for 70"
  expect tab.texts(css("#sleeve-list .badge"))[2..5]
    == ["Fits · 51.7%", "Fits · 35.1%", "Chosen · 28.1%"]
  expect overview(tab)[0] == trunk and overview(tab)[2] == mirror
  expect order(tab) == [
    "Sleeve CT-07 | Ø 6.80 mm | 0.300 m",
    "Sleeve CT-17 | Ø 17.20 mm | 2.205 m",
    "Grommet GR-22 | 18.00–22.00 mm | 1",
    "Tape | 19 × 0.13 mm | 10.88 m",
  ]

  pick_for(tab, "Left", "Automatic")
  expect_sleeve(tab, "CT-13", "51.7")
  expect kept_picks(tab) == [none, none, 5, none]
}

test "the grommet follows a pick, which outlasts switching off, and isn't a new branch's" {
  set_time_limit(120s)
  tab = open_harness(doors())
  pick_for(tab, "Trunk", "CT-22")
  expect_sleeve(tab, "CT-22", "36.7")
  expect answer(tab, "#grommet")
    == ["GR-28", "It seals on 22.00 to 28.00 mm, and sits on 25.00 mm."]
  expect answer(tab, "#spares")[0] == "Room for 93"

  tab.click("Sleeve in use")
  expect answer(tab, "#sleeve")[0] == "Not used" and answer(tab, "#grommet")[0] == "GR-18"
  tab.click("Sleeve in use")
  expect answer(tab, "#sleeve")[0] == "CT-22" and choice(tab) == "CT-22 · Ø 21.80 mm"

  tab.click("Add a branch")
  expect choice(tab) == "Automatic" and kept_picks(tab) == [6, none, none, none, none]
}

test "a pick stays while the wires are edited, and is one Undo step" {
  set_time_limit(120s)
  tab = open_harness(doors())
  pick_for(tab, "Left", "CT-17")
  select(tab, "Trunk")
  enter(tab, "Quantity of wire size 1", "10")
  select(tab, "Left")
  expect tab.count(css(".wire")) == 16 and tab.texts(css("#packed .figure")) == ["9.66 mm"]
  expect_sleeve(tab, "CT-17", "25.3")

  tab.click("Undo")
  expect tab.count(css(".wire")) == 21 and choice(tab) == "CT-17 · Ø 17.20 mm"
  tab.click("Undo")
  expect choice(tab) == "Automatic" and kept(tab) == doors() and tab.is_disabled("Undo")
}

test "a sleeve that doesn't fit isn't offered, though any is while there's no bundle" {
  set_time_limit(120s)
  tab = open_tab("/")
  expect tab.texts(css("#sleeve option:disabled"))
    == ["CT-07 · Too narrow", "CT-10 · Too narrow", "CT-13 · Too narrow", "CT-15 · Too full"]
  expect tab.texts(css("#sleeve option:enabled"))
    == ["Automatic", "CT-17 · Ø 17.20 mm", "CT-22 · Ø 21.80 mm", "CT-29 · Ø 28.80 mm"]
  tab.click("Clear wires")
  expect tab.count(css("#sleeve option:enabled")) == 8
}

// Left's Σd² is 83.4, which at 25% needs a bore over 18.264 mm. It's 10.74 mm once it's taped.
test "a pick that stops fitting is kept and says why, but isn't drawn or ordered until it fits" {
  set_time_limit(120s)
  (field, entry, reason, least) = each(
    ("Fill limit", "25", "Too full", "18.27"),
    ("Bore of sleeve 5", "10.73", "Too narrow", "10.92"),
  )
  tab = open_harness(picked_doors())
  select(tab, "Left")
  tab.click("Grommet in use")
  before = tab.value(field)
  enter(tab, field, entry)
  expect answer(tab, "#sleeve")
    == [reason, "You picked CT-17, but this bundle needs a bore of at least {least} mm."]
  expect choice(tab) == "CT-17 · {reason}" and answer(tab, "#grommet")[0] == "—"
  expect tab.count(css(".sleeve, .gauge, #sleeve-list .primary")) == 0
  expect tab.has_text(css("#order .alert"), "lacks a part that fits: Left.")
  expect not order(tab).any(line => line.ends_with("0.605 m") or line.ends_with("1.805 m"))

  enter(tab, field, before)
  expect_sleeve(tab, "CT-17", "28.1")
  expect tab.count(css("#order .alert")) == 0 and choice(tab) == "CT-17 · Ø 17.20 mm"
}

test "a row that another tab has just removed can't be picked" {
  set_time_limit(120s)
  tab = open_harness(doors())
  var theirs = doors()
  theirs.change_lists(lists => lists.sleeves.truncate(6))
  keep_unheard(tab, theirs)
  tab.type("Sleeve choice", "CT-29 · Ø 28.80 mm")
  expect kept(tab) == theirs and choice(tab) == "Automatic"
}

pub fn expect_branch(tab: BrowserTab, branch: Str, name: Str, fill: Str) {
  select(tab, branch)
  expect_sleeve(tab, name, fill)
}

test "a pick follows its row when that's edited or sorted, and goes with it in one Undo step" {
  set_time_limit(120s)
  tab = open_harness(doors())
  for branch in ["Left", "Right"] { pick_for(tab, branch, "CT-17") }
  enter(tab, "Part number of sleeve 5", "NW-18")
  enter(tab, "Bore of sleeve 5", "18")
  for _ in 0..2 { tab.click(css("#sleeve-list th button", text: "Bore (mm)")) }
  expect tab.value(css("#sleeve-list tr[aria-rowindex='2'] td:first-child input")) == "CT-29"
  expect_branch(tab, "Left", "NW-18", "25.7")
  expect_branch(tab, "Right", "NW-18", "38.0")

  before = kept(tab)
  tab.click("Remove sleeve 5")
  for (branch, name) in [("Left", "CT-13"), ("Trunk", "CT-22"), ("Right", "CT-15")] {
    select(tab, branch)
    expect answer(tab, "#sleeve")[0] == name and choice(tab) == "Automatic"
  }

  tab.click("Undo")
  expect kept(tab) == before and kept_picks(tab) == [none, 5, 5, none]
  expect choice(tab) == "NW-18 · Ø 18.00 mm"
}

pub const four_sleeves = "CT-29\t28.8\t2\nCT-17\t18\t1\nCT-15\t15.4\t1.3\nCT-07\t6.8\t1.2"

// Left's CT-17 and Right's CT-22 have met the four sleeves.
pub fn expect_passed_on(tab: BrowserTab) {
  expect_branch(tab, "Left", "CT-17", "25.7")
  expect choice(tab) == "CT-17 · Ø 18.00 mm"
  expect_branch(tab, "Right", "CT-15", "51.9")
  expect choice(tab) == "Automatic"
  expect order(tab).filter(line => line.starts_with("Sleeve")) == [
    "Sleeve CT-17 | Ø 18.00 mm | 1.805 m",
    "Sleeve CT-15 | Ø 15.40 mm | 0.400 m",
    "Sleeve CT-07 | Ø 6.80 mm | 0.300 m",
  ]
}

test "pasting sleeves passes each pick on by its part number, in one Undo step" {
  set_time_limit(120s)
  tab = open_harness(picked_doors())
  select(tab, "Left")
  paste_list(tab, "Paste sleeves", four_sleeves)
  expect choice(tab) == "CT-17 · Ø 18.00 mm"
  expect_passed_on(tab)
  tab.click("Undo")
  expect kept(tab) == picked_doors() and choice(tab) == "CT-22 · Ø 21.80 mm"
}

// The example's sleeves, with `after` at the end of each cell.
fn example_rows(after: Str, without: Str = "") -> Text {
  sleeves = example.lists.sleeves.filter(it => it.name != without)
  sleeves.map(it => "{it.name}{after}\t{it.bore}{after}\t{it.wall}{after}").join("\n")
}

test "a paste with no-break spaces keeps my pick, and says nothing of picks" {
  set_time_limit(120s)
  tab = open_harness(doors())
  pick_for(tab, "Left", "CT-17")
  rows = example_rows("\u{a0}")
  paste_list(tab, "Paste sleeves", each(example_rows("").replace("7\t", "7\u{a0}\t"), rows))
  expect choice(tab) == "CT-17 · Ø 17.20 mm" and tab.count(css("dialog, .toast")) == 0
  expect_sleeve(tab, "CT-17", "28.1")
}

test "a pick passes on from a list that an older page kept with no-break spaces" {
  set_time_limit(120s)
  var hers = picked_doors()
  hers.change_lists(lists => for edit sleeve in lists.sleeves { sleeve.name += "\u{a0}" })
  tab = open_harness(hers)
  paste_list(tab, "Paste sleeves", example_rows("\u{a0}"))
  expect kept(tab) == picked_doors() and tab.count(css(".toast")) == 0
}

test "a paste, or keeping my lists, names the branches that it puts back on Automatic" {
  set_time_limit(120s)
  message =
    "These branches are back on “Automatic”, since no part number matches their picks: Left, Right."
  tab = open_harness(doors())
  for (branch, name) in [("Left", "CT-17"), ("Right", "CT-17"), ("Trunk", "CT-22")] {
    pick_for(tab, branch, name)
  }

  tab.click("Save file")
  paste_list(tab, "Paste sleeves", example_rows("", without: "CT-17"))
  expect tab.has_text(css(".toasts"), message)
  expect overview(tab).map(line => line.split('|').list()[4].trim()).join(", ")
    == "CT-22 Picked, CT-13, CT-07, CT-15"
  tab.click("Dismiss")

  open_file(tab, tab.downloads()[0].text())
  expect not tab.has_text(css(".toasts"), message)
  tab.click("Keep my lists")
  expect tab.has_text(css(".toasts"), message) and kept_picks(tab) == [5, none, none, none]
}

test "however the sleeves are replaced, just the branches that lose a pick are named" {
  set_time_limit(240s)
  var hers = picked_doors()
  harnesses.pick(edit hers, harnesses.mirror, 2)
  hers.change_branch(harnesses.mirror, it => it.settings.has_sleeve = false)
  hers.change_branch(harnesses.right, it => it.name = "")
  tab = open_harness(hers)
  is_pasted = each(true, false)
  for rows in [example_rows(""), example_rows("", without: "CT-10"), four_sleeves, "\t17.2\t1.4"] {
    paste_list(tab, "Paste sleeves", rows)
    if not is_pasted and rows != example_rows("") {
      wait_out_messages(tab)
      open_file(tab, harness_file.write(hers))
      tab.click("Keep my lists")
    }

    messages = tab.texts(css(".toast")).filter(text => text.contains("“Automatic”")).join(" ")
    for at, name in ["Trunk", "Left", "Branch 3", "Mirror"] {
      is_lost = picks_of(hers)[at] is not none and kept_picks(tab)[at] is none
      expect messages.contains(name) == is_lost
    }

    wait_out_messages(tab)
    tab.store(:local, "job", json.encode(hers))
  }
}

fn wait_out_messages(tab: BrowserTab) {
  expect becomes_true(1m, () => tab.count(css(".toast")) == 0)
}

test "pasting grommets leaves a pick alone, even one that has no part number" {
  set_time_limit(120s)
  tab = open_harness(picked_doors())
  enter(tab, "Part number of sleeve 5", "")
  paste_list(tab, "Paste grommets", "Ring\t14\t15")
  select(tab, "Left")
  expect choice(tab) == "Ø 17.20 mm" and kept_picks(tab) == [none, 5, 6, none]
}

test "picking works in Spanish on a phone" {
  set_time_limit(120s)
  tab = open_harness(doors())
  tab.resize(360, 740)
  tab.click("Español")
  expect choice(tab) == "Automática"
  tab.type("Selección de funda", "CT-22 · Ø 21.80 mm")
  expect overview(tab)[0].contains("| CT-22 Manual | 36.7% | GR-28 |")
  enter(tab, "Límite de llenado", "25")
  expect answer(tab, "#sleeve")
    == ["Muy llena", "Elegiste CT-22, pero este mazo necesita un interior de al menos 26.43 mm."]

  tab.click("Pegar fundas")
  tab.paste("Filas de una hoja de cálculo", four_sleeves)
  tab.click("Reemplazar la lista")
  expect tab.has_text(css(".toasts"), "Este ramal volvió a “Automática”")
  expect tab.has_text(css(".toasts"), "su funda elegida: Trunk.")
}
