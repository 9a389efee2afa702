import test_tabs { css, open_tab }
import ./helpers { enter, open_page, open_street, point_on_map, summary, tags }
import ./rules/helpers as rules

with test_tabs

test "a first visit opens on the sample's storm" {
  tab = open_tab("/")
  expect tab.is_visible("Wednesday, October 14, 2026")
  expect summary(tab).ends_with("wettest at Nguyens. 10 of 11 gauges read.")
}

test "README.md's example runs as shown" {
  set_time_limit(2m)
  tab = open_page()
  tab.click("Start your own")
  for (name, x, y) in [("Ann", 24, 30), ("Bo", 40, 20), ("Cy", 60, 10), ("Di", 60, 50)] {
    point_on_map(tab, x, y)
    tab.pointer_down()
    tab.pointer_up()
    enter(tab, css(":focus"), name)
  }

  tab.click("Readings")
  for (name, reading) in [("Ann", "100"), ("Bo", "10"), ("Cy", "10"), ("Di", "10")] {
    enter(tab, name, reading)
  }

  expect summary(tab) == "10.0 to 100.0 mm, wettest at Ann. 4 of 4 gauges read."
  tab.click(css("[role=tab]", showing: "Second look"))
  expect tab.texts(css(".surprise p"))
    == ["Read 100.0 mm, where the others predict 10.0. Did a decimal point slip?"]
  tab.click("Show me Ann, Mar 1")
  expect summary(tab)
    == "It read 100.0 mm. The others predict 10.0, and allow 5.5 to 14.5. That's surprisingly wet."
  tab.click("Correct Ann, Mar 1")
  enter(tab, css(":focus"), "10")
  expect summary(tab) == "10.0 mm. 4 of 4 gauges read." and tab.count(css(".flag-count")) == 0
}

test "the caption and the legend follow the unit, which is remembered" {
  tab = open_street([(20, 30, "5"), (40, 30, "-"), (60, 30, "33")])
  expect summary(tab) == "5.0 to 33.0 mm, wettest at Garden 3. 2 of 3 gauges read."
  expect tab.texts(css(".legend .step")).join(" ") == "0 5 10 15 20 25 30 35"
  expect tab.attribute(css(".legend .step:last-child span"), "style")
    == "background-color: rgb(46, 48, 134);"

  tab.click("Inches")
  tab.reload()
  expect summary(tab) == "0.20 to 1.30 in, wettest at Garden 3. 2 of 3 gauges read."
  expect tags(tab) == "1: 0.20, 2: blank, 3: 1.30"
  expect tab.texts(css(".legend .step")).join(" ") == "0 0.2 0.4 0.6 0.8 1 1.2 1.4"
}

test "the caption names two gardens that tie for wettest, and counts three" {
  tab = open_page(rules.neighbors(["8", "8", "5", "5"]))
  expect summary(tab) == "5.0 to 8.0 mm, wettest at Ann and Bo. 4 of 4 gauges read."
  enter(tab, "Cy", "8")
  expect summary(tab) == "5.0 to 8.0 mm, wettest at 3 gardens. 4 of 4 gauges read."
}

test "a day of blanks isn't called dry, and a day of zeros is" {
  blanks = open_street([(20, 30, "-"), (40, 30, "-")])
  expect summary(blanks) == "No gauge was read, so this day is unknown, not dry."
  zeros = open_street([(20, 30, "0"), (40, 30, "0")])
  expect summary(zeros) == "Dry. 2 of 2 gauges read."
}

test "each panel fits a phone" {
  tab = open_page()
  tab.resize(360, 740)
  for pane in ["Second look", "Map", "Readings"] {
    tab.click(css("[role=tab]", showing: pane))
    expect not tab.overflows_horizontally(css("html"))
  }
}

test "clicking and typing at random breaks nothing" {
  set_time_limit(3m)
  open_page().run_random_steps(40)
}
