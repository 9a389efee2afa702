import test_tabs { BrowserTab, css, wait }
import ./helpers { open_street, summary, tags }

with test_tabs

const row = [(20, 30, "4 10 - 1 0"), (40, 30, "5 - - 40 0"), (60, 30, "6 20 - 1 0")]

fn heading(tab: BrowserTab) -> Text { tab.texts(css(".scene h2")).join("") }

test "the bars tell wet days from dry ones and unknown ones" {
  tab = open_street(row)
  expect tab.count(css(".days .wet")) == 3 and tab.count(css(".days .dry")) == 1
  expect tab.count(css(".days .unknown")) == 27
  expect tab.texts(css(".days .flagged")) == ["4"]

  // The 1st averages 5, and the 2nd is the wettest at 15, since its blank isn't averaged in.
  expect tab.attribute(css(".days li:nth-child(1) .wet"), "style") == "height: 33%;"
  expect tab.attribute(css(".days li:nth-child(2) .wet"), "style") == "height: 100%;"
}

test "the month so far fills in blanks, and says when days are missing" {
  tab = open_street(row)
  tab.click("Month so far")
  tab.type("Day of the month", "2")
  expect heading(tab) == "Mar 1 to Mar 2, 2027"
  expect tags(tab) == "1: 14.0, 2: ≈20.0, 3: 26.0"
  tab.type("Day of the month", "3")
  expect summary(tab)
    == "14.0 to 26.0 mm, wettest at Garden 3. Nobody read on 1 day, so there may have been more."
}

test "the month so far is only called dry if every day of it was read" {
  tab = open_street([(20, 30, "0 0"), (40, 30, "0 0"), (60, 30, "")])
  tab.click("Month so far")
  tab.type("Day of the month", "2")
  expect summary(tab) == "Dry."
  tab.type("Day of the month", "31")
  expect summary(tab)
    == "Dry on the days that were read. Nobody read on 29 days, so there may have been more."
}

test "playing starts from the 1st, and stops at the last reading" {
  tab = open_street(row)
  tab.type("Day of the month", "20")
  tab.click("Play the month")
  expect heading(tab) == "Monday, March 1, 2027"
  wait(1200ms)
  expect heading(tab) == "Tuesday, March 2, 2027"
  wait(6s)
  expect heading(tab) == "Friday, March 5, 2027" and tab.is_visible("Play the month")
}

test "playing can be paused and resumed, and choosing a day stops it" {
  tab = open_street(row)
  tab.click("Play the month")
  wait(1200ms)
  tab.click("Pause")
  wait(3s)
  tab.click("Resume")
  expect heading(tab) == "Tuesday, March 2, 2027"
  tab.type("Day of the month", "1")
  wait(3s)
  expect heading(tab) == "Monday, March 1, 2027" and tab.is_visible("Play the month")
}

test "a click on a bar chooses that day" {
  tab = open_street(row)
  width = tab.bounding_box("Day of the month").width
  for (day, within) in [(2, 0.85), (30, 0.15), (16, 0.5)] {
    tab.point_at("Day of the month", width * (F64(day - 1) + within) / 31.0, 20.0)
    tab.pointer_down()
    tab.pointer_up()
    expect tab.texts(css(".days .chosen")) == ["{day}"]
  }
}

test "a shorter month keeps the day in range, and an empty one can't be played" {
  tab = open_street(row)
  tab.type("Day of the month", "31")
  tab.click("Previous month")
  expect heading(tab) == "Sunday, February 28, 2027" and tab.is_disabled("Play the month")
  tab.click("Next month")
  tab.type("Day of the month", "31")
  expect heading(tab) == "Wednesday, March 31, 2027"
}

test "covered days are played and totaled, though they have no tarp of their own" {
  tab = open_street([(20, 30, "2 - - 18/3"), (40, 30, "")])
  tab.click("Play the month")
  wait(6s)
  expect heading(tab) == "Thursday, March 4, 2027" and tab.count(css(".days .wet")) == 1
  expect summary(tab) == "Only readings of several days cover this one, so it has no tarp."
  expect tags(tab) == "1: part of a long reading, 2: blank"
  expect tab.is_visible("The tarp goes up with the first one-day reading.")
  tab.click("Month so far")
  expect summary(tab) == "20.0 mm." and tags(tab) == "1: 20.0, 2: blank"
}
