import test_tabs { css, open_tab, wait }
import ./helpers { enter, open_street, summary, tags }

with test_tabs

const row = [(20, 30, "4 10"), (40, 30, "- 12"), (60, 30, "6 20")]

test "a reading goes on the tarp, and is still there after a reload" {
  tab = open_street(row)
  enter(tab, 2, "7,5")
  expect tab.is_focused("Garden 3")
  tab.reload()
  expect tags(tab) == "1: 4.0, 2: 7.5, 3: 6.0" and tab.value("Garden 2") == "7.5"
}

test "clearing a reading makes it blank, and not dry" {
  tab = open_street(row)
  enter(tab, 1, "")
  expect summary(tab) == "6.0 mm. 1 of 3 gauges read."
  enter(tab, 1, "0")
  expect summary(tab) == "0 to 6.0 mm, wettest at Garden 3. 2 of 3 gauges read."
}

test "a mistake is explained, and leaves the old reading" {
  tab = open_street(row)
  enter(tab, 3, "-2")
  expect tab.texts(css(".gauges [role=alert]")) == ["“-2” wasn't saved. Rain can't be less than 0."]
  expect tab.value("Garden 3") == "6" and tab.is_disabled("Undo")
  enter(tab, 3, "2")
  expect tab.count(css(".gauges [role=alert]")) == 0 and tags(tab) == "1: 4.0, 2: blank, 3: 2.0"
}

test "a mistake is still explained after going straight on to the next day" {
  tab = open_street(row)
  tab.type("Garden 2", "9mm")
  tab.click("Next day")
  expect tab.has_text(css("body"), "Garden 2, Mar 1: “9mm” wasn't saved.")
}

test "a reading that's left half entered is kept for its own day and unit" {
  tab = open_street(row)
  tab.type("Garden 2", "9")
  tab.click("Next day")
  expect tags(tab) == "1: 10.0, 2: 12.0, 3: 20.0"
  tab.type("Garden 1", "11")
  tab.click("Inches")
  enter(tab, 2, "0.5")
  tab.click("Millimeters")
  expect tags(tab) == "1: 11.0, 2: 12.7, 3: 20.0"
  tab.click("Today")
  expect tags(tab) == "1: 4.0, 2: 9.0, 3: 6.0"
}

test "a reading that's still being typed is kept through a reload" {
  tab = open_street(row)
  tab.type("Garden 2", "9")
  tab.reload()
  expect tags(tab) == "1: 4.0, 2: 9.0, 3: 6.0"
}

test "a reading that's still being typed is kept when a finger picks another day" {
  tab = open_street(row)
  tab.type("Garden 2", "9")
  tab.tap("Day of the month")
  expect tags(tab) == "1: blank, 2: blank, 3: blank"
  tab.click("Today")
  expect tags(tab) == "1: 4.0, 2: 9.0, 3: 6.0"
}

test "going to a field stops the month from playing on under it" {
  tab = open_street(row)
  tab.click("Play the month")
  tab.type("Garden 2", "9")
  wait(3s)
  tab.press("enter")
  expect tags(tab) == "1: 4.0, 2: 9.0, 3: 6.0"
}

test "changes can be undone and redone" {
  tab = open_street(row)
  enter(tab, 1, "5")
  enter(tab, 2, "8")
  tab.click("Undo")
  tab.click("Undo")
  expect tags(tab) == "1: 4.0, 2: blank, 3: 6.0" and tab.is_disabled("Undo")
  tab.click("Redo")
  expect tags(tab) == "1: 5.0, 2: blank, 3: 6.0"
}

test "two tabs keep each other's readings, and neither can undo the other's" {
  first = open_street(row)
  second = open_tab("/")
  enter(first, 1, "5")
  first.type("Garden 3", "7")
  enter(second, 2, "8")
  expect first.is_disabled("Undo")
  first.press_in("Garden 3", "enter")
  expect tags(first) == "1: 5.0, 2: 8.0, 3: 7.0" and tags(second) == tags(first)
}

test "if the browser has no room for a reading, the page says so" {
  tab = open_street(row)
  tab.set_storage_full(true)
  enter(tab, 1, "5")
  expect tab.has_text(css("[role=alert]"), "couldn't be saved")
}
