import test_tabs { BrowserTab, css }
import ./helpers { open_street, tags }

with test_tabs

const steady = "10 10 10 10 10 10"

const slips = [
  (48, 32, "10 100 10 0"),
  (28, 32, steady),
  (68, 32, steady),
  (48, 12, steady),
  (48, 52, steady),
]

fn second_look(gardens: [(Int, Int, Str)]) -> BrowserTab {
  tab = open_street(gardens)
  tab.click(css("[role=tab]", showing: "Second look"))
  tab
}

test "the month's surprises are listed with their predictions" {
  tab = second_look(slips)
  expect tab.texts(css(".flag-count")) == ["2"]
  expect tab.texts(css(".verdict"))
    == ["28 readings in March were each predicted from the other gauges. 2 deserve another look."]
  expect tab.texts(css(".surprise h3")) == ["Garden 1, Mar 2", "Garden 1, Mar 4"]
  expect tab.texts(css(".surprise p")) == [
    "Read 100.0 mm, where the others predict 10.0. Did a decimal point slip?",
    "Read 0 mm, where the others predict 10.0. Was it really read? If not, it should be blank.",
  ]

  tab.click("Show me Garden 1, Mar 4")
  expect tab.is_visible("Garden 1, unhooked on Mar 4")
}

test "correcting a reading takes you to its field, and clears the flag" {
  tab = second_look(slips)
  tab.click("Correct Garden 1, Mar 2")
  expect tab.is_focused("Garden 1") and tab.value("Garden 1") == "100"
  tab.type("Garden 1", "10")
  tab.press("enter")
  expect tab.texts(css(".flag-count")) == ["1"] and tags(tab).starts_with("1: 10.0,")
}

test "a reading that's right stays on the tarp, and can be flagged again" {
  tab = second_look(slips)
  tab.click("It's right: Garden 1, Mar 2")
  expect tab.texts(css(".confirmed span")) == ["Garden 1, Mar 2: 100.0 mm is right."]
  expect tab.texts(css(".days .flagged")) == ["4"]
  tab.type("Day of the month", "2")
  expect tags(tab).starts_with("1: 100.0,")
  tab.click("Flag again: Garden 1, Mar 2")
  expect tab.texts(css(".flag-count")) == ["2"]
}

test "a gauge that always runs low is pointed out, though none of its readings is flagged" {
  tab = second_look([(48, 32, "7 7 6 7 7 7"), (8, 32, steady), (88, 32, steady)])
  expect tab.count(css(".surprise")) == 0 and tab.count(css(".flag-count")) == 0
  expect tab.texts(css(".habit h3")) == ["Garden 1 runs low"]
  expect tab.texts(css(".habit p"))[0].starts_with("Over 6 wet days, it typically caught 70% of")
}

test "with too few readings, it says what's needed" {
  tab = second_look([(48, 32, "7"), (8, 32, "90")])
  expect tab.texts(css(".verdict"))
    == ["Nothing in March can be checked yet. That takes 3 readings on the same day."]
}
