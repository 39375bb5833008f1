import test_tabs { BrowserTab, css, open_tab }
import ../example
import ../harnesses { lone }
import ../rules/branch { Seat, Settings }
import ../rules/grommets { Grommet }
import ../rules/harness { Harness }
import ../rules/wires { WireRow }
import ../steps {
  add_row, answer, circle, drawn_wires, enter, enter_pair, expect_apart_and_inside, open_harness,
  open_with_wires, paste_list, pick_for,
}

with test_tabs

const more_may_fit = "The wires stay as drawn. More may fit this sleeve if you enter them."

// Two 6 mm wires have Σd² = 72, which is 44.6% of 12.7² and 30.3% of 15.4².
test "a lower fill limit moves up to the next sleeve, and the grommet follows" {
  tab = open_with_wires(2, 6)
  expect answer(tab, "#sleeve")
    == ["CT-13", "Its 12.70 mm bore takes the 12.52 mm taped bundle, and is 44.6% full."]
  expect answer(tab, "#grommet")
    == ["GR-18", "It seals on 14.00 to 18.00 mm, and sits on 15.30 mm."]
  expect [".taped", ".bore", ".sleeve"].map(it => circle(tab, it).radius) == [6260, 6350, 7650]
  expect tab.attribute(css(".gauge span"), "style") == "width: 44.6%;"
  expect tab.attribute(css(".gauge i"), "style") == "left: 70%;"

  enter(tab, "Fill limit", "44")
  expect answer(tab, "#sleeve")[0] == "CT-15"
  enter(tab, "Fill limit", "30")
  expect answer(tab, "#sleeve")[0] == "CT-17" and answer(tab, "#grommet")[0] == "GR-22"

  tab.type("It sits on", "The taped bundle")
  expect answer(tab, "#grommet")
    == ["GR-14", "It seals on 10.00 to 14.00 mm, and sits on 12.52 mm."]
}

// At 25%, Σd² = 450 needs a bore over √1800 = 42.426 mm.
test "when nothing in a list fits, the page offers nothing and says what's needed" {
  tab = open_with_wires(2, 15)
  expect answer(tab, "#sleeve")
    == ["None fits", "Add a sleeve with a bore of at least 30.52 mm to your list."]
  expect answer(tab, "#grommet") == ["—", "It sits on the sleeve, so that has to be found first."]
  expect tab.count(css(".bore")) == 0
  enter(tab, "Fill limit", "25")
  expect answer(tab, "#sleeve")[1] == "Add a sleeve with a bore of at least 42.43 mm to your list."

  enter(tab, "Diameter of wire size 1", "20")
  tab.type("It sits on", "The taped bundle")
  expect answer(tab, "#grommet")
    == ["None fits", "Add a grommet that seals on 40.52 mm to your list."]
}

test "spares are counted, and are only drawn when they're asked for" {
  tab = open_with_wires(2, 6)
  wires = drawn_wires(tab)
  enter(tab, "Their outside Ø", "3.9")
  expect answer(tab, "#spares") == ["Room for 2", "No gap is left for another."]
  expect tab.count(css(".spare")) == 0

  tab.click("Draw them")
  expect tab.count(css(".spare")) == 2 and drawn_wires(tab) == wires
  spares = [circle(tab, "g + .spare"), circle(tab, ".spare + .spare")]
  expect spares.all(spare => spare.radius == 1950)
  expect_apart_and_inside(wires + spares, 6000)

  // One spare makes the sleeve 54.1% full, and two make it 63.5%.
  enter(tab, "Fill limit", "63")
  expect answer(tab, "#spares") == ["Room for 1", "Another would reach the fill limit."]
  enter(tab, "Their outside Ø", "0.1")
  expect answer(tab, "#spares") == ["At least 300", "The count stops there. {more_may_fit}"]
}

test "spares that need the room in the sleeve say how much the bundle grows" {
  tab = open_with_wires(2, 6)
  enter(tab, "Their outside Ø", "4.05")

  // Each is √(5.025² − 3²) = 4.031 mm from the middle.
  expect answer(tab, "#spares") == [
    "Room for 2",
    "No gap is left for another. With them the bundle is 12.12 mm, and takes more tape.",
  ]
  tab.click("Draw them")
  expect [".bundle", ".taped"].map(it => circle(tab, it).radius) == [6060, 6320]
  tab.type("They may go", "In the gaps only")
  expect answer(tab, "#spares") == ["No room", "No gap is left for another. {more_may_fit}"]
}

// Two more 6 mm wires need 16.92 mm with the tape. CT-17 has that, and GR-14 doesn't.
test "when the sleeve has gaps that the grommet rules out, the grommet is given as the reason" {
  tab = open_with_wires(2, 6)
  enter(tab, "Bore of sleeve 3", "1")
  enter(tab, "Bore of sleeve 4", "1")
  enter(tab, "Their outside Ø", "6")
  expect answer(tab, "#spares")[0] == "Room for 2"
  tab.type("It sits on", "The taped bundle")
  expect answer(tab, "#spares")
    == ["No room", "The grommet has no room for another. {more_may_fit}"]
  tab.type("They may go", "In the gaps only")
  expect answer(tab, "#spares") == ["No room", "No gap is left for another. {more_may_fit}"]
}

test "the example's “No room” says that more may fit, until one more would pass the limit" {
  set_time_limit(120s)
  tab = open_tab("/")
  enter(tab, "Their outside Ø", "2.1")
  expect answer(tab, "#spares") == ["No room", "No gap is left for another. {more_may_fit}"]

  // One more would make it 70.9% full.
  enter(tab, "Quantity of wire size 3", "15")
  expect answer(tab, "#sleeve")[0] == "CT-17" and tab.has_text(css("#sleeve"), "is 69.4% full")
  expect answer(tab, "#spares") == ["No room", "No gap is left for another."]
}

test "it isn't said that more may fit if the spares fill the sleeve, or there's no sleeve" {
  set_time_limit(120s)
  full = open_harness(lone(settings: Settings { ..example.settings, fill_limit: 40 }))
  expect answer(full, "#spares")[0] == "Room for 9"
  expect not full.has_text(css("#spares"), more_may_fit)
  bare = open_harness(lone(sleeves: []), browser: "another")
  expect answer(bare, "#spares")[1] == "No gap is left for another."
}

test "that more may fit is said in Spanish too" {
  tab = open_tab("/")
  tab.click("Español")
  expect tab.has_text(css("#spares"), "Si capturas más, puede que quepan en esta funda.")
}

test "without its sleeve, a branch's grommet sits on the tape, and all comes back with the sleeve" {
  set_time_limit(120s)
  tab = open_tab("/")
  enter(tab, "Fill limit", "69")
  expect tab.count(css(".sleeve, .key-sleeve")) == 2 and tab.count(css("#sleeve-list .badge")) == 7
  tab.click("Sleeve in use")
  expect answer(tab, "#sleeve") == ["Not used", "This branch has no sleeve."]
  expect answer(tab, "#grommet")
    == ["GR-18", "It seals on 14.00 to 18.00 mm, and sits on 15.15 mm."]
  expect tab.value("It sits on") == "on_tape" and tab.is_disabled("It sits on")
  expect answer(tab, "#spares") == ["No room", "No gap is left for another."]
  expect tab.count(css(".sleeve, .key-sleeve, #sleeve-list .badge")) == 0

  tab.reload()
  tab.click("Sleeve in use")
  expect tab.value("Fill limit") == "69" and tab.value("It sits on") == "on_sleeve"
  expect answer(tab, "#grommet")[0] == "GR-22" and answer(tab, "#spares")[0] == "Room for 15"
}

test "a grommet that's switched off has no verdicts, and no longer limits the spares" {
  tab = open_with_wires(2, 6)
  for sleeve in [3, 4] { enter(tab, "Bore of sleeve {sleeve}", "1") }
  enter(tab, "Their outside Ø", "6")
  tab.type("It sits on", "The taped bundle")
  expect answer(tab, "#spares")[0] == "No room" and tab.count(css("#grommet-list .badge")) == 7

  tab.click("Grommet in use")
  expect answer(tab, "#grommet") == ["Not used", "This branch has no grommet."]
  expect answer(tab, "#spares")[0] == "Room for 2" and tab.count(css("#grommet-list .badge")) == 0
  tab.click("Undo")
  expect tab.value("It sits on") == "on_tape" and answer(tab, "#grommet")[0] == "GR-14"
}

test "a pick makes room for spares, which a grommet on the tape takes away until it's off" {
  set_time_limit(120s)
  tab = enter_pair()
  pick_for(tab, "Branch 1", "CT-17")
  enter(tab, "Their outside Ø", "6")
  expect answer(tab, "#grommet")[0] == "GR-22" and answer(tab, "#spares")[0] == "Room for 2"
  expect tab.has_text(css("#spares"), "With them the bundle is 16.40 mm")

  tab.type("It sits on", "The taped bundle")
  expect answer(tab, "#grommet")[0] == "GR-14"
  expect answer(tab, "#spares")
    == ["No room", "The grommet has no room for another. {more_may_fit}"]
  tab.click("Grommet in use")
  expect answer(tab, "#spares")[0] == "Room for 2"
}

test "I'm warned if entering the spares would lose my sleeve, whether it's picked or not" {
  set_time_limit(120s)
  tab = open_with_wires(9, 4.1)
  enter(tab, "Their outside Ø", "2.1")
  if each(false, true) { tab.type("Sleeve choice", "CT-15 · Ø 15.40 mm") }
  expect tab.texts(css("#packed .figure")) == ["14.82 mm"] and answer(tab, "#sleeve")[0] == "CT-15"
  expect answer(tab, "#spares") == ["Room for 2", "No gap is left for another."]
  expect warning(tab) == ["{packed_again} Then CT-15 wouldn’t fit."]

  add_row(tab, "2", "2.1")
  expect tab.texts(css("#sleeve-list .badge"))[3] == "Too narrow"
}

const packed_again = "Entering them would pack the bundle again."

fn warning(tab: BrowserTab) -> List<Text> { tab.texts(css("#spares .alert")) }

test "the warning follows the spares' size and the sleeve, on paper too" {
  set_time_limit(120s)
  tab = open_with_wires(11, 3.1)
  enter(tab, "Their outside Ø", "1.1")
  expect answer(tab, "#spares")[0] == "Room for 5"
  for is_printing in [true, false] {
    tab.set_printing(is_printing)
    expect warning(tab) == ["{packed_again} Then CT-13 wouldn’t fit."]
  }

  tab.type("Sleeve choice", "CT-29 · Ø 28.80 mm")
  expect warning(tab).is_empty() and tab.has_text(css("#spares"), more_may_fit)
  tab.click("Undo")
  enter(tab, "Their outside Ø", "5")
  expect answer(tab, "#spares")[0] == "No room" and warning(tab).is_empty()
}

test "the example has no warning, and keeps CT-17 with its 15 spares entered" {
  set_time_limit(120s)
  tab = open_tab("/")
  expect answer(tab, "#spares")[0] == "Room for 15" and warning(tab).is_empty()
  expect tab.has_text(css("#spares"), more_may_fit)
  add_row(tab, "15", "1.3")
  expect tab.texts(css("#packed .figure")) == ["15.61 mm"] and answer(tab, "#sleeve")[0] == "CT-17"
}

fn tight_grommet(seat: Seat) -> Harness {
  lone(
    wires: [WireRow { id: 1, diameter: 4.1, count: 9 }],
    settings: Settings { ..example.settings, seat, spare_diameter: 2.1 },
    grommets: [Grommet { id: 1, name: "GR-15", smallest: 14, largest: 15.4 }],
  )
}

test "I'm warned if the grommet would stop sealing on the tape, until it's switched off" {
  set_time_limit(120s)
  tab = open_harness(tight_grommet(:on_sleeve))
  tab.click("Sleeve in use")
  expect answer(tab, "#grommet")[1] == "It seals on 14.00 to 15.40 mm, and sits on 15.34 mm."
  expect answer(tab, "#spares")[0] == "Room for 2"
  expect warning(tab) == ["{packed_again} Then GR-15 wouldn’t seal."]
  tab.click("Grommet in use")
  expect answer(tab, "#spares")[0] == "Room for 2" and warning(tab).is_empty()

  tab.click("Undo")
  add_row(tab, "2", "2.1")
  expect answer(tab, "#grommet")[1] == "Add a grommet that seals on 15.50 mm to your list."
}

test "one warning names both parts, in place of saying that more may fit" {
  set_time_limit(120s)
  tab = enter_pair()
  enter(tab, "Diameter of wire size 1", "4.1")
  enter(tab, "Quantity of wire size 1", "9")
  enter(tab, "Their outside Ø", "2.1")
  paste_list(tab, "Paste grommets", "GR-15\t14\t15.4")
  tab.type("It sits on", "The taped bundle")
  expect answer(tab, "#spares")[0] == "Room for 2"
  expect warning(tab) == ["{packed_again} Then CT-15 wouldn’t fit. Then GR-15 wouldn’t seal."]
  expect not tab.has_text(css("#spares"), more_may_fit)
}

test "a warning names both parts if both would be lost, in Spanish on a phone too" {
  set_time_limit(120s)
  tab = open_harness(tight_grommet(:on_tape))
  tab.resize(320, 640)
  tab.click("Español")
  expect warning(tab) == [
    "Si los capturas, el mazo se acomoda de nuevo. Entonces CT-15 ya no serviría. Entonces GR-15 ya no sellaría.",
  ]
  expect not tab.overflows_horizontally(css("html, #spares"))
}
