import clock { FakeClock }
import test_tabs { BrowserTab, css, open_tab, wait }
import time
import ./helpers { enter, enter_days, open_page, open_street, tags }
import ./rules/helpers as rules

with test_tabs

fn table_rows(tab: BrowserTab, name: Str = "Garden") -> List<Text> {
  tab.texts(css(".month tbody tr", showing: name))
}

test "the table has each garden's total, wettest first, with blanks filled and owned up to" {
  tab = open_street([(20, 30, "4 10 1"), (40, 30, "5 - 0"), (60, 30, "6 20 2"), (5, 5, "")])
  expect table_rows(tab) == [
    "Garden 3 0 days 28.0 mm 3 of 3 Too soon",
    "Garden 2 0 days ≈20.0 mm 2 of 3 Too soon",
    "Garden 1 0 days 15.0 mm 3 of 3 Too soon",
    "Garden 4 Unknown No readings 0 of 3 Too soon",
  ]
}

test "a gauge that runs low stands out" {
  steady = "10 10 10 10 10 - 10"
  tab = open_street([(48, 32, "7 7 6 7 7 - 7"), (8, 32, steady), (88, 32, steady)])
  expect table_rows(tab)[2] == "Garden 1 0 days 41.0+ mm 6 of 7 70%"
  expect tab.texts(css(".leans")) == ["70%"]
}

test "a day's bar leads to its reading" {
  tab = open_street([(20, 30, "4 10"), (40, 30, "5 - 0"), (60, 30, "6 20")])
  expect tab.attribute(css("[title='Mar 2: 10.0 mm'] i"), "style") == "height: 50%;"
  tab.click(css("[title='Mar 2: 20.0 mm']"))
  expect tab.is_focused("Garden 3") and tab.value("Garden 3") == "20"
}

const two_days = [(20, 30, "6 7"), (40, 30, "4 5"), (60, 30, "2 3")]

fn clock_at(moment: Str) -> FakeClock {
  FakeClock { ms: (time.parse(moment) else panic("that's a moment")).ms() }
}

test "a month that's over owns up to its unread last days, as its tarp does"
    with Clock = clock_at("2027-04-15T09:00:00Z") {
  tab = open_street(two_days)
  tab.click("Previous month")
  expect table_rows(tab)[0] == "Garden 1 Unknown 13.0+ mm 2 of 31 Too soon"
  tab.click("Month so far")
  tab.type("Day of the month", "31")
  expect tags(tab) == "1: 13.0+, 2: 9.0+, 3: 5.0+"
}

test "this month's totals run to today, even if the page was opened yesterday"
    with Clock = clock_at("2027-03-02T23:50:00Z") {
  tab = open_street(two_days)
  expect table_rows(tab)[0] == "Garden 1 0 days 13.0 mm 2 of 2 Too soon"
  wait(11m)
  expect table_rows(tab)[0] == "Garden 1 0 days 13.0+ mm 2 of 3 Too soon"
}

test "a total has a ? from the day of its garden's flagged reading, until that's confirmed" {
  tab = open_page()
  tab.click("Month so far")
  tab.type("Day of the month", "13")
  expect tags(tab).contains("Priya: 30.3?,") and tags(tab).ends_with("Nguyens: 32.4")
  tab.type("Day of the month", "14")
  expect tags(tab).ends_with("Nguyens: 80.0?")
  expect tags(tab).contains("School: ≈48.9, Priya: 33.9?,")
  expect table_rows(tab, name: "Nguyens")[0].starts_with("Nguyens 0 days 153.7+? mm")

  tab.click(css("[role=tab]", showing: "Second look"))
  tab.click("It's right: Nguyens, Oct 14")
  expect table_rows(tab, name: "Nguyens")[0].starts_with("Nguyens 0 days 153.7+ mm")
  expect tags(tab).ends_with("Nguyens: 80.0")
}

test "a long reading's days are one band, which leads to it, and aren't blank or dry" {
  tab = open_street([(20, 30, "2 - - 0/3")])
  part = "part of 0 mm for Mar 2 to Mar 4"
  expect tab.count(css(".strip [title$='{part}'] .covered")) == 3
  expect tab.count(css(".strip .blank")) == 27 and tab.count(css(".strip .dry")) == 0
  tab.click(css("[title='Mar 2: {part}']"))
  expect tab.is_focused("Garden 1") and tab.value("Days covered by Garden 1") == "3"
}

fn spells(tab: BrowserTab) -> Text { tab.texts(css(".dry-spell")).join(", ") }

fn spells_on(tab: BrowserTab, day: Int) -> Text {
  tab.type("Day of the month", "{day}")
  spells(tab)
}

test "a dry spell follows the chosen day, in both units and both views" {
  set_time_limit(2m)
  tab = open_street([(20, 30, "5 0 0 0 2")])
  tab.click(each("Millimeters", "Inches", "Month so far"))
  for i, spell in ["0 days", "1 day", "2 days", "3 days", "0 days"] {
    expect spells_on(tab, i + 1) == spell
    expect tab.is_visible("Dry spells count up to and including March {i + 1}, 2027.")
  }
}

test "a trace of rain ends a dry spell until it's undone, and so does another tab's" {
  tab = open_street([(20, 30, "5 0 0 0 2")])
  tab.type("Day of the month", "3")
  enter(tab, "Garden 1", "0.01")
  expect spells_on(tab, 4) == "1 day"
  tab.click("Undo")
  expect spells(tab) == "3 days"

  other = open_tab("/")
  other.click("Next day")
  enter(other, "Garden 1", "1")
  expect spells(tab) == "2 days"
}

test "a dry spell runs back into last year" {
  var place = rules.street([(20, 30, "")])
  rained = time.Date.of(2026, 12, 20) else panic("that's a date")
  for date in rained.through(rules.march(2)) {
    place.record(1, date, if date == rained { 3000 } else { 0 })
  }

  tab = open_page(place)
  expect spells_on(tab, 2) == "72 days"
  for _ in 0..3 { tab.click("Previous month") }
  expect spells_on(tab, 31) == "11 days"
  expect tab.is_visible("Dry spells count up to and including December 31, 2026.")
}

test "a dry spell is unknown before a garden's first reading" {
  tab = open_street([(20, 30, "- - 0 0"), (40, 30, "")])
  expect spells_on(tab, 2) == "Unknown, Unknown"
  expect spells_on(tab, 3) == "1 day, Unknown"
  expect spells_on(tab, 4) == "2 days, Unknown"
}

test "a flagged reading is rain, whether or not it's confirmed" {
  tab = open_page(rules.away("4 30 0", others: "4 0 0"))
  expect spells_on(tab, 3) == "1 day, 2 days, 2 days, 2 days"
  tab.click(css("[role=tab]", showing: "Second look"))
  tab.click("It's right: Ann, Mar 2")
  expect spells(tab) == "1 day, 2 days, 2 days, 2 days"
}

test "a blank isn't dry because the neighbors were, but a long reading of 0 is" {
  tab = open_page(rules.away("5 - - 0 0", others: "4 0 0 0 0"))
  expect spells_on(tab, 3) == "Unknown, 2 days, 2 days, 2 days"
  expect spells_on(tab, 4) == "At least 1 day, 3 days, 3 days, 3 days"
  enter_days(tab, "Ann", "3")
  expect spells(tab) == "3 days, 3 days, 3 days, 3 days"
  enter(tab, "Ann", "1")
  expect spells(tab) == "Unknown, 3 days, 3 days, 3 days"
  expect spells_on(tab, 5) == "At least 1 day, 4 days, 4 days, 4 days"
}

test "dry spells sort by their number, with unknown ones last" {
  tab = open_street([
    (20, 30, "0 1 0 0 0 0 0 0 0 0 0 0"),
    (40, 30, "0 0 0 0 0 0 0 0 0 1 0 0"),
    (60, 30, "0 0 1 0 0 0 0 0 0 0 0 0"),
    (20, 50, "2"),
    (40, 50, "0 0 0 0 0 0 - 0 0 0 0 0"),
  ])

  tab.type("Day of the month", "12")
  tab.click("Dry spell")
  expect spells(tab) == "2 days, At least 5 days, 9 days, 10 days, Unknown"
  tab.click("Dry spell")
  expect spells(tab) == "10 days, 9 days, At least 5 days, 2 days, Unknown"
  expect table_rows(tab).map(row => row.words().list()[1]) == ["1", "3", "5", "2", "4"]
  expect spells_on(tab, 9) == "9 days, 7 days, 6 days, At least 2 days, Unknown"
}

test "the dry spell and all 31 days of the strip are in sight on a phone or a tablet" {
  set_time_limit(2m)
  tab = open_page()
  tab.type("Day of the month", "20")
  expect table_rows(tab, name: "Marisol")[0].starts_with("Marisol 0 days")
  tab.type("Day of the month", "19")
  for width in [320, 360, 700, 768, 769, 844, 992] {
    tab.resize(width, 740)
    expect table_rows(tab, name: "Marisol")[0].starts_with("Marisol 3 days")
    expect not tab.overflows_horizontally(css("html, .month td"))

    room = tab.bounding_box(css(".month > header"))
    days = tab.bounding_boxes(css(".strip span"))
    expect days.size == 11 * 31 and days.all(day => day.width >= 5.0)
    for box in days + tab.bounding_boxes(css(".dry-spell, .leans")) {
      expect room.x <= box.x and box.x + box.width <= room.x + room.width + 0.5
    }
  }
}
