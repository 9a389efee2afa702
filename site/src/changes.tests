import json
import test_tabs { BrowserTab, css }
import ./helpers { drop, file, open_sharing, open_street, saved }
import ./rules/helpers as rules
import ./rules/notebook { Notebook }

with test_tabs

const running_sheet = "Date (mm),Garden 1\n2027-03-01,50\n2027-03-02,9\n2027-03-03,3\n"

fn open_garden(readings: Str) -> BrowserTab { open_street([(20, 30, readings)]) }

fn has_readings(tab: BrowserTab, readings: Str) -> Bool {
  saved(tab).neighborhood == rules.street([(20, 30, readings)])
}

fn listed(tab: BrowserTab) -> List<Text> { tab.texts(css(".changes tbody tr", showing: "Garden")) }

fn tick_count(tab: BrowserTab) -> Int { tab.count(css(".changes input:checked")) }

test "only the ticked readings change, one Undo reverses a file, and Cancel takes nothing" {
  tab = open_garden("5 8")
  drop(tab, [file(running_sheet)])
  expect listed(tab) == ["Garden 1, Mar 1, 2027 5 mm 50 mm", "Garden 1, Mar 2, 2027 8 mm 9 mm"]
  expect tick_count(tab) == 0 and has_readings(tab, "5 8")
  tab.click("Select Garden 1, Mar 2, 2027")
  tab.click("Accept")
  expect has_readings(tab, "5 9 3") and tab.is_visible("Added 1 reading, and changed 1.")
  tab.click("Undo")
  expect has_readings(tab, "5 8") and tab.is_disabled("Undo")

  drop(tab, [file(running_sheet)])
  tab.click("Cancel")
  expect has_readings(tab, "5 8")
  expect tab.is_visible("dropped: Cancelled, so nothing was taken from this file.")

  drop(tab, [file("Date (mm),Garden 1\n2027-03-01,5\n2027-03-02,\n2027-03-03,3\n")])
  expect listed(tab).is_empty() and has_readings(tab, "5 8 3")
}

test "one tick takes them all, even those that are out of sight" {
  tab = open_garden("1 ".repeat(31))
  drop(tab, [
    file("Date (mm),Garden 1\n" + List.filled_by(31, i => "{rules.march(i + 1)},2\n").join("")),
  ])
  tab.click(css(".changes thead input"))
  tab.click("Accept")
  expect has_readings(tab, "2 ".repeat(31))
}

test "each file has a question of its own, and cancelling one goes on to the next" {
  tab = open_garden("5 8")
  drop(tab, ["a.csv", "b.csv"].map(name => file(running_sheet, name)))
  tab.click(css(".changes thead input"))
  expect tab.is_visible("a.csv would change 2 readings") and tick_count(tab) == 3
  if each(false, true) { tab.press("escape") } else { tab.click("Cancel") }
  expect tab.is_visible("b.csv would change 2 readings") and tick_count(tab) == 0
  tab.click("Accept")
  expect has_readings(tab, "5 8 3")
  expect tab.texts(css("dialog [role=alert]"))
    == ["a.csv: Cancelled, so nothing was taken from this file."]
}

test "if another tab changes the readings meanwhile, the question is asked afresh" {
  tab = open_garden("5 8")
  drop(tab, [file(running_sheet)])
  tab.click(css(".changes thead input"))
  elsewhere = Notebook { ..saved(tab), neighborhood: rules.street([(20, 30, "6 9 4")]) }
  tab.store(:local, "notebook", json.encode(elsewhere))
  tab.click("Accept")
  expect listed(tab) == ["Garden 1, Mar 1, 2027 6 mm 50 mm", "Garden 1, Mar 3, 2027 4 mm 3 mm"]
  expect tick_count(tab) == 0 and has_readings(tab, "6 9 4")
}

test "amounts are listed in the page's unit, unless they'd look the same" {
  tab = open_garden("5 127")
  tab.click("Inches")
  drop(tab, [file("Date (mm),Garden 1\n2027-03-01,5.001\n2027-03-02,12.7\n")])
  expect listed(tab) == ["Garden 1, Mar 1, 2027 5 mm 5.001 mm", "Garden 1, Mar 2, 2027 5 in 0.5 in"]
}

test "our own sheet, saved in inches, asks nothing" {
  tab = open_garden("5 8")
  tab.click("Inches")
  open_sharing(tab)
  tab.click("Save a CSV")
  drop(tab, [file(tab.downloads()[0].text())])
  expect tab.is_visible("Added 0 readings, and changed 0.") and has_readings(tab, "5 8")
}

test "another number of days is a change to tick, and a cell that overlaps is skipped and named" {
  tab = open_garden("2 - - 18/3")
  drop(tab, [file("Date (mm),Garden 1\n2027-03-03,5\n2027-03-04,18\n2027-03-05,1\n")])
  expect listed(tab) == ["Garden 1, Mar 4, 2027 18 mm (3 days) 18 mm (1 day)"]
  tab.click("Accept")
  expect has_readings(tab, "2 - - 18/3 1") and tab.is_visible("Added 1 reading, and changed 0.")
  expect tab.texts(css("dialog [role=alert]")) == [
    "dropped: Skipped 1 cell for overlapping a reading that was already here: Garden 1, Mar 3, 2027.",
  ]

  for (rows, row) in [("2027-03-03,5\n2027-03-04,18 (3 days)", 4), ("2027-03-04,18 (32 days)", 3)] {
    drop(tab, [file("Date (mm),Garden 1\n2027-03-09,7\n{rows}\n")])
    expect tab.has_text(css("dialog [role=alert]"), "Nothing was added. Row {row}: ")
    expect has_readings(tab, "2 - - 18/3 1")
  }
}

test "both sides of a change can be seen on a phone" {
  tab = open_garden("- 1234/2")
  tab.resize(360, 740)
  drop(tab, [file("Date (mm),Garden 1\n2027-03-02,1234.567 (12 days)\n")])
  expect listed(tab)[0].contains("1234.567 mm (12 days)")
  (cell, dialog) =
    (tab.bounding_box(css(".changes td", showing: "12 days")), tab.bounding_box(css(".changes")))
  expect cell.x + cell.width <= dialog.x + dialog.width
}
