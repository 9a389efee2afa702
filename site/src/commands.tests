import test_tabs { css }
import ./helpers { enter, open_page, open_street, tags }
import ./rules/helpers as rules

with test_tabs

const row = [(20, 30, "4 10"), (40, 30, "5 12"), (60, 30, "6 20")]

test "the keys step through the days, undo, and hook a gauge back" {
  tab = open_street(row)
  tab.press("]")
  enter(tab, "Garden 1", "11")
  tab.click("Unhook Garden 2")
  tab.press("escape")
  expect tags(tab) == "1: 11.0, 2: 12.0, 3: 20.0"
  tab.press("ctrl+z")
  expect tags(tab) == "1: 10.0, 2: 12.0, 3: 20.0"
  tab.press("p")
  expect tab.is_visible("Pause")
}

test "a field keeps its letters, and the help lists the keys" {
  tab = open_street(row)
  tab.press_in("Garden 1", "p")
  expect tab.is_visible("Play the month")
  tab.click("How it works")
  expect tab.has_text(css("dialog"), "Play or pause")
  expect tab.is_visible("One reading can cover several days")
  expect tab.is_visible("A dry spell is the days since the last rain")
  tab.press("escape")
  expect tab.count(css("dialog")) == 0
}

test "Ctrl+Shift+Z redoes a change, and a new change ends Redo" {
  tab = open_page(rules.away("", others: ""))
  enter(tab, "Ann", "5")
  tab.click("Undo")
  expect tab.value("Ann") == "" and tab.count(css("input:focus")) == 0
  tab.press("ctrl+shift+z")
  expect tab.value("Ann") == "5"

  tab.click("Undo")
  expect tab.is_enabled("Redo")
  enter(tab, "Bo", "2")
  expect tab.is_disabled("Redo") and tab.value("Ann") == ""
}
