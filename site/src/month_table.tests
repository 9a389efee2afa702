import clock { FakeClock }
import test_tabs { BrowserTab, css, wait }
import time
import ./helpers { open_still_sample, open_street, tags }

with test_tabs

fn table_rows(tab: BrowserTab, name: Str = "Garden") -> List<Text> {
  tab.texts(css(".month tbody tr", showing: name))
}

test "the table has each garden's total, wettest first, with blanks filled and owned up to" {
  tab = open_street([(20, 30, "4 10 1"), (40, 30, "5 - 0"), (60, 30, "6 20 2"), (5, 5, "")])
  expect table_rows(tab) == [
    "Garden 3 28.0 mm 3 of 3 Too soon",
    "Garden 2 ≈20.0 mm 2 of 3 Too soon",
    "Garden 1 15.0 mm 3 of 3 Too soon",
    "Garden 4 No readings 0 of 3 Too soon",
  ]
}

test "a gauge that runs low stands out" {
  steady = "10 10 10 10 10 - 10"
  tab = open_street([(48, 32, "7 7 6 7 7 - 7"), (8, 32, steady), (88, 32, steady)])
  expect table_rows(tab)[2] == "Garden 1 41.0+ mm 6 of 7 70%"
  expect tab.texts(css(".leans")) == ["70%"]
}

test "a day's bar leads to its reading" {
  tab = open_street([(20, 30, "4 10"), (40, 30, "5 - 0"), (60, 30, "6 20")])
  expect tab.attribute(css("[title='Mar 2: 10.0 mm'] i"), "style") == "height: 50%;"
  tab.click(css("[title='Mar 2: 20.0 mm']"))
  expect tab.is_focused("Garden 3") and tab.value("Garden 3") == "20"
}

const two_days = [(20, 30, "6 7"), (40, 30, "4 5"), (60, 30, "2 3")]

fn clock_at(moment: Str) -> FakeClock {
  FakeClock { ms: (time.parse(moment) else panic("that's a moment")).ms() }
}

test "a month that's over owns up to its unread last days, as its tarp does"
    with Clock = clock_at("2027-04-15T09:00:00Z") {
  tab = open_street(two_days)
  tab.click("Previous month")
  expect table_rows(tab)[0] == "Garden 1 13.0+ mm 2 of 31 Too soon"
  tab.click("Month so far")
  tab.type("Day of the month", "31")
  expect tags(tab) == "1: 13.0+, 2: 9.0+, 3: 5.0+"
}

test "this month's totals run to today, even if the page was opened yesterday"
    with Clock = clock_at("2027-03-02T23:50:00Z") {
  tab = open_street(two_days)
  expect table_rows(tab)[0] == "Garden 1 13.0 mm 2 of 2 Too soon"
  wait(11m)
  expect table_rows(tab)[0] == "Garden 1 13.0+ mm 2 of 3 Too soon"
}

test "a total has a ? from the day of its garden's flagged reading, until that's confirmed" {
  tab = open_still_sample()
  tab.click("Month so far")
  tab.type("Day of the month", "13")
  expect tags(tab).contains("Priya: 30.3?,") and tags(tab).ends_with("Nguyens: 32.4")
  tab.type("Day of the month", "14")
  expect tags(tab).ends_with("Nguyens: 80.0?")
  expect tags(tab).contains("School: ≈48.9, Priya: 33.9?,")
  expect table_rows(tab, name: "Nguyens")[0].starts_with("Nguyens 153.7+? mm")

  tab.click(css("[role=tab]", showing: "Second look"))
  tab.click("It's right: Nguyens, Oct 14")
  expect table_rows(tab, name: "Nguyens")[0].starts_with("Nguyens 153.7+ mm")
  expect tags(tab).ends_with("Nguyens: 80.0")
}

test "a long reading's days are one band, which leads to it, and aren't blank or dry" {
  tab = open_street([(20, 30, "2 - - 0/3")])
  part = "part of 0 mm for Mar 2 to Mar 4"
  expect tab.count(css(".strip [title$='{part}'] .covered")) == 3
  expect tab.count(css(".strip .blank")) == 27 and tab.count(css(".strip .dry")) == 0
  tab.click(css("[title='Mar 2: {part}']"))
  expect tab.is_focused("Garden 1") and tab.value("Days covered by Garden 1") == "3"
}
