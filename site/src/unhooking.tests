import test_tabs { css, wait }
import ./helpers { enter, open_street, summary, tags }

with test_tabs

// The first garden is as far from each of the others, so its prediction is their average of 12.
const cross = [
  (48, 32, "30"), (28, 32, "10"), (68, 32, "14"), (48, 12, "10"), (48, 52, "14"), (5, 5, "-"),
]

test "an unhooked gauge is predicted from the others, whatever it reads itself" {
  tab = open_street(cross)
  tab.click("Unhook Garden 1")
  expect tags(tab).starts_with("1: ≈12.0, 2: 10.0, 3: 14.0")
  expect summary(tab)
    == "It read 30.0 mm. The others predict 12.0, and allow 2.9 to 21.4. That's surprisingly wet."

  enter(tab, "Garden 1", "13")
  expect tags(tab).starts_with("1: ≈12.0,")
  expect summary(tab)
    == "It read 13.0 mm. The others predict 12.0, and allow 2.9 to 21.4. No surprise."
  tab.click("Hook it back")
  expect tags(tab).starts_with("1: 13.0,")
}

test "each reading has its prediction beside it, and a blank has none" {
  tab = open_street(cross)
  expect tab.count(css(".prediction")) == 5
  expect tab.texts(css(".prediction.flagged")) == ["≈12.0"]
}

test "the tour unhooks each gauge that was read, and then says what it found" {
  tab = open_street(cross)
  tab.click("Month so far")
  tab.click("Unhook each gauge in turn")
  for garden in 1..=5 {
    expect tab.texts(css(".scene h2")) == ["Garden {garden}, unhooked on Mar 1"]
    wait(if garden == 1 { 4050ms } else { 2s })
  }

  expect tab.is_visible("Checked 5 gauges, and found 1 surprise.")
  expect tags(tab).starts_with("1: 30.0, 2: 10.0")
}

test "anything else that's chosen ends the tour, and hooks the gauge back" {
  set_time_limit(2m)
  tab = open_street(cross)
  tab.click("Unhook each gauge in turn")
  tab.click(each("Stop unhooking", "Hook it back", "Next day", "Play the month"))
  wait(2500ms)
  expect not tab.has_text(css(".scene h2"), "unhooked") and not tab.is_visible("Stop unhooking")
}

test "two gauges are too few to check" {
  tab = open_street([(10, 10, "1"), (20, 20, "90")])
  expect tab.is_disabled("Unhook each gauge in turn") and tab.count(css(".prediction")) == 0
}

test "a reading that's just past the limit doesn't look as if it were allowed" {
  tab = open_street([(20, 30, "0"), (40, 30, "0"), (60, 30, "0")])
  tab.click("Inches")
  enter(tab, "Garden 1", "0.08")
  tab.click("Unhook Garden 1")
  expect summary(tab)
    == "It read 0.08 in. The others predict 0, and allow 0 to 0.07. That's surprisingly wet."
}
