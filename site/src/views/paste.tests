import test_tabs { css, role }
import ../steps { answer, open_with_wires }

with test_tabs

test "pasted lists take the place of the old ones, until that's undone" {
  tab = open_with_wires(2, 6)
  tab.click("Paste sleeves")
  tab.paste("Rows from a spreadsheet", "Big\t30\t2\nSmall\t13\t1")
  tab.click("Replace the list")
  tab.click("Paste grommets")
  tab.paste("Rows from a spreadsheet", "Ring\t14\t15")
  tab.click("Replace the list")
  expect answer(tab, "#sleeve")[0] == "Small" and answer(tab, "#grommet")[0] == "Ring"
  expect tab.count(css("#sleeve-list .badge")) == 2
  tab.click("Undo")
  expect answer(tab, "#grommet")[0] == "GR-18"
}

test "a paste with a bad line changes nothing, and stays to be mended" {
  tab = open_with_wires(2, 6)
  tab.click("Paste sleeves")
  tab.click("Replace the list")
  expect tab.is_visible("Paste at least one row.")
  tab.paste("Rows from a spreadsheet", "Big\t30\t2\nSmall\t13")
  tab.click("Replace the list")
  expect tab.has_text(role(:dialog), "Line 2 ")
  tab.click("Cancel")
  expect answer(tab, "#sleeve")[0] == "CT-13" and tab.is_disabled("Undo")
}

test "a stray click beside the dialog doesn't throw away the rows in it" {
  tab = open_with_wires(2, 6)
  tab.click("Paste sleeves")
  tab.paste("Rows from a spreadsheet", "Big\t30\t2")
  tab.point_at(css("dialog"), 10.0, -40.0)
  tab.pointer_down()
  tab.pointer_up()
  expect tab.count(css("dialog")) == 1
  tab.click("Replace the list")
  expect answer(tab, "#sleeve")[0] == "Big"
}

test "Escape closes the dialog, and changes nothing" {
  tab = open_with_wires(2, 6)
  tab.click("Paste sleeves")
  tab.paste("Rows from a spreadsheet", "Big\t30\t2")
  tab.press("escape")
  expect tab.count(css("dialog")) == 0 and answer(tab, "#sleeve")[0] == "CT-13"
}
