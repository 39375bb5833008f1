import test_tabs { css, role }
import ../steps { answer, enter_pair, kept, open_with_wires, paste_list, start_pasting }

with test_tabs

test "pasted lists take the place of the old ones, until that's undone" {
  tab = open_with_wires(2, 6)
  paste_list(tab, "Paste sleeves", "Big\t30\t2\nSmall\t13\t1")
  paste_list(tab, "Paste grommets", "Ring\t14\t15")
  expect answer(tab, "#sleeve")[0] == "Small" and answer(tab, "#grommet")[0] == "Ring"
  expect tab.count(css("#sleeve-list .badge")) == 2
  tab.click("Undo")
  expect answer(tab, "#grommet")[0] == "GR-18"
}

test "a paste with a bad line changes nothing, and stays to be mended" {
  tab = open_with_wires(2, 6)
  tab.click("Paste sleeves")
  tab.click("Replace the list")
  expect tab.is_visible("Paste at least one row.")
  tab.paste("Rows from a spreadsheet", "Big\t30\t2\nSmall\t13")
  tab.click("Replace the list")
  expect tab.has_text(role(:dialog), "Line 2 ")
  tab.click("Cancel")
  expect answer(tab, "#sleeve")[0] == "CT-13" and tab.is_disabled("Undo")
}

test "pasted grommets lose their heading, keep their order for a tie, and outlast a bad paste" {
  set_time_limit(120s)
  tab = enter_pair()
  paste_list(tab, "Paste grommets", "Pieza\tDe\tA\nB\t14,5\t16\nA\t15\t16\nC\t10\t20")
  expect tab.texts(css("#grommet-list .badge")) == ["Chosen", "Fits", "Fits"]
  tab.click(css("#grommet-list th button", text: "Part number"))
  expect tab.texts(css("#grommet-list .badge")) == ["Fits", "Chosen", "Fits"]
  expect answer(tab, "#grommet")[0] == "B"

  before = kept(tab)
  paste_list(tab, "Paste grommets", "D\t14\t16\n\nE\t1,200\t16")
  expect tab.has_text(role(:dialog), "Line 3 ") and kept(tab) == before
  tab.click("Cancel")
  tab.click("Remove grommet 1")
  expect answer(tab, "#grommet")[0] == "A"
}

test "a stray click beside the dialog doesn't throw away the rows in it" {
  tab = open_with_wires(2, 6)
  start_pasting(tab, "Paste sleeves", "Big\t30\t2")
  tab.point_at(css("dialog"), 10.0, -40.0)
  tab.pointer_down()
  tab.pointer_up()
  expect tab.count(css("dialog")) == 1
  tab.click("Replace the list")
  expect answer(tab, "#sleeve")[0] == "Big"
}

test "Escape closes the dialog, and changes nothing" {
  tab = open_with_wires(2, 6)
  start_pasting(tab, "Paste sleeves", "Big\t30\t2")
  tab.press("escape")
  expect tab.count(css("dialog")) == 0 and answer(tab, "#sleeve")[0] == "CT-13"
}
