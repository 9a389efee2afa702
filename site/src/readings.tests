import test_tabs { BrowserTab, css, open_tab, wait }
import ./helpers { enter, enter_days, open_page, open_street, running_tags, saved, summary, tags }
import ./rules/helpers as rules

with test_tabs

const row = [(20, 30, "4 10"), (40, 30, "- 12"), (60, 30, "6 20")]

test "a reading goes on the tarp, and is still there after a reload" {
  tab = open_street(row)
  enter(tab, "Garden 2", "7,5")
  expect tab.is_focused("Garden 3")
  tab.reload()
  expect tags(tab) == "1: 4.0, 2: 7.5, 3: 6.0" and tab.value("Garden 2") == "7.5"
}

test "clearing a reading makes it blank, and not dry" {
  tab = open_street(row)
  enter(tab, "Garden 1", "")
  expect summary(tab) == "6.0 mm. 1 of 3 gauges read."
  enter(tab, "Garden 1", "0")
  expect summary(tab) == "0 to 6.0 mm, wettest at Garden 3. 2 of 3 gauges read."
}

test "a mistake is explained, and leaves the old reading" {
  tab = open_street(row)
  enter(tab, "Garden 3", "-2")
  expect tab.texts(css(".gauges [role=alert]")) == ["“-2” wasn't saved. Rain can't be less than 0."]
  expect tab.value("Garden 3") == "6" and tab.is_disabled("Undo")
  enter(tab, "Garden 3", "2")
  expect tab.count(css(".gauges [role=alert]")) == 0 and tags(tab) == "1: 4.0, 2: blank, 3: 2.0"
}

test "a mistake is still explained after going straight on to the next day" {
  tab = open_street(row)
  tab.type("Garden 2", "9mm")
  tab.click("Next day")
  expect tab.has_text(css("body"), "Garden 2, Mar 1: “9mm” wasn't saved.")
}

test "a reading that's left half entered is kept for its own day and unit" {
  tab = open_street(row)
  tab.type("Garden 2", "9")
  tab.click("Next day")
  expect tags(tab) == "1: 10.0, 2: 12.0, 3: 20.0"
  tab.type("Garden 1", "11")
  tab.click("Inches")
  enter(tab, "Garden 2", "0.5")
  tab.click("Millimeters")
  expect tags(tab) == "1: 11.0, 2: 12.7, 3: 20.0"
  tab.click("Today")
  expect tags(tab) == "1: 4.0, 2: 9.0, 3: 6.0"
}

test "a reading that's still being typed is kept through a reload" {
  tab = open_street(row)
  tab.type("Garden 2", "9")
  tab.reload()
  expect tags(tab) == "1: 4.0, 2: 9.0, 3: 6.0"
}

test "a reading that's still being typed is kept when a finger picks another day" {
  tab = open_street(row)
  tab.type("Garden 2", "9")
  tab.tap("Day of the month")
  expect tags(tab) == "1: blank, 2: blank, 3: blank"
  tab.click("Today")
  expect tags(tab) == "1: 4.0, 2: 9.0, 3: 6.0"
}

test "going to a field stops the month from playing on under it" {
  tab = open_street(row)
  tab.click("Play the month")
  tab.type("Garden 2", "9")
  wait(3s)
  tab.press("enter")
  expect tags(tab) == "1: 4.0, 2: 9.0, 3: 6.0"
}

test "changes can be undone and redone" {
  tab = open_street(row)
  enter(tab, "Garden 1", "5")
  enter(tab, "Garden 2", "8")
  tab.click("Undo")
  tab.click("Undo")
  expect tags(tab) == "1: 4.0, 2: blank, 3: 6.0" and tab.is_disabled("Undo")
  tab.click("Redo")
  expect tags(tab) == "1: 5.0, 2: blank, 3: 6.0"
}

test "two tabs keep each other's readings, and neither can undo the other's" {
  first = open_street(row)
  second = open_tab("/")
  enter(first, "Garden 1", "5")
  first.type("Garden 3", "7")
  enter(second, "Garden 2", "8")
  expect first.is_disabled("Undo")
  first.press_in("Garden 3", "enter")
  expect tags(first) == "1: 5.0, 2: 8.0, 3: 7.0" and tags(second) == tags(first)
}

fn open_the_4th(ann: Str, others: Str = "2 4 6 8") -> BrowserTab {
  tab = open_page(rules.away(ann, others))
  tab.type("Day of the month", "4")
  tab
}

fn alerts(tab: BrowserTab) -> List<Text> { tab.texts(css(".gauges [role=alert]")) }

test "a reading covers 1 day until its Days say more, and each change can be undone" {
  tab = open_the_4th("2")
  enter(tab, "Ann", "18")
  expect tab.value("Days covered by Ann") == "1"
  tab.press_in("Ann", "tab")
  tab.press("3")
  tab.press("enter")
  expect tab.is_focused("Bo") and tab.texts(css(".covers")) == ["Covers Mar 2 to Mar 4."]
  enter(tab, "Ann", "27")
  expect running_tags(tab) == "2.0 ≈8.0 ≈17.0 29.0"
  enter_days(tab, "Ann", "")
  for ann in ["2 - - 27", "2 - - 27/3", "2 - - 18/3", "2 - - 18"] {
    expect saved(tab).neighborhood == rules.away(ann)
    tab.click("Undo")
  }
}

test "Enter and Tab both still go from one new reading to the next" {
  tab = open_street([(20, 30, ""), (40, 30, "")])
  tab.type("Garden 1", "5")
  tab.press(each("enter", "tab"))
  expect tab.is_focused("Garden 2") and tab.value("Days covered by Garden 1") == "1"
}

test "setting the days in inches leaves the amount as it was, even if the field is left half typed" {
  tab = open_the_4th("2 - - 18")
  tab.click("Inches")
  tab.type("Days covered by Ann", "3")
  tab.reload()
  expect saved(tab).neighborhood == rules.away("2 - - 18/3")
}

test "a second reading for a day is refused, and so is a bad number of days" {
  set_time_limit(2m)
  tab = open_the_4th("2 - - 18/3")
  enter_days(tab, "Ann", "4")
  expect alerts(tab) == ["“4” days wasn't saved. Another reading already covers Mar 1."]
  for days in ["0", "1.5", "32"] {
    enter_days(tab, "Ann", days)
    expect alerts(tab)
      == ["“{days}” days wasn't saved. A reading covers a whole number of days, from 1 to 31."]
  }

  expect tab.value("Days covered by Ann") == "3"
  tab.click("Previous day")
  enter(tab, "Ann", "0")
  expect alerts(tab) == ["“0” wasn't saved. Another reading already covers Mar 3."]
  expect saved(tab).neighborhood == rules.away("2 - - 18/3") and tab.is_disabled("Undo")
}

test "a covered day leads to its reading, and clearing that blanks all its days" {
  tab = open_the_4th("2 - - 18/3")
  tab.click("Previous day")
  expect tab.attribute("Ann", "placeholder") == "covered"
  expect tab.texts(css(".covers")) == ["Part of 18.0 mm for Mar 2 to Mar 4. Go to Mar 4"]
  tab.click("Go to Mar 4 for Ann")
  expect tab.is_focused("Ann") and tab.value("Ann") == "18"
  enter(tab, "Ann", "")
  expect saved(tab).neighborhood == rules.away("2") and running_tags(tab).ends_with(" ≈20.0")
}

test "the list says when a long reading couldn't be checked" {
  tab = open_the_4th("2 - - 18/3", others: "2 4 - 8")
  expect tab.has_text(css(".covers"), "It couldn't be checked")
    and tab.count(css(".prediction")) == 3
  expect running_tags(tab) == "2.0 ≈8.0 ≈14.0 20.0" and tags(tab).contains("Bo: 14.0+,")
}

test "two tabs can't cover one day twice" {
  first = open_the_4th("2 - - 18")
  second = open_tab("/")
  first.type("Days covered by Ann", "3")
  second.type("Day of the month", "3")
  enter(second, "Ann", "6")
  first.press_in("Days covered by Ann", "enter")
  expect alerts(first) == ["“3” days wasn't saved. Another reading already covers Mar 3."]
  expect saved(first).neighborhood == rules.away("2 - 6 18")
}

test "a finger can set the days on a phone" {
  tab = open_the_4th("2 - - 18")
  tab.resize(360, 740)
  tab.tap("Days covered by Ann")
  expect tab.attribute("Days covered by Ann", "inputmode") == "numeric"
  tab.press("3")
  tab.tap("Previous day")
  expect saved(tab).neighborhood == rules.away("2 - - 18/3")
  expect not tab.overflows_horizontally(css("html"))
}

test "no name breaks within a word on a phone, even one that's too long to go beside its fields" {
  tab = open_page()
  tab.click(css("[role=tab]", showing: "Map"))
  tab.type("Name of Walt", "Featherstonehaughs")
  tab.click(css("[role=tab]", showing: "Readings"))
  for width in [320, 360] {
    tab.resize(width, 740)
    line = tab.bounding_box(css(".gauges label", text: "Hiro")).height
    for name in ["Okafors", "Lindqvist", "Allotments", "Nguyens", "Featherstonehaughs"] {
      expect tab.bounding_box(css(".gauges label", text: name)).height == line
    }

    expect not tab.overflows_horizontally(css("html, .pane, .gauges li, .gauges label"))
  }
}
