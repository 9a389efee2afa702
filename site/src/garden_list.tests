import json
import test_tabs { BrowserTab, css }
import ./helpers { open_map, open_street, saved, tags }
import ./rules/helpers as rules

with test_tabs

fn names(tab: BrowserTab) -> List<Text> { saved(tab).neighborhood.gardens.map(it => it.name) }

test "a garden with readings is removed only if you agree, and an empty one at once" {
  tab = open_map(rules.with_a_dry_day_in_february("5 8"))
  before = saved(tab)
  tab.click("Remove Ann")
  expect saved(tab) == before and tab.is_visible("Remove Ann and its 3 readings?")
  tab.click("Cancel")
  expect saved(tab) == before

  tab.click("Remove Ann")
  tab.click("Remove")
  expect names(tab) == ["Bo"]
  tab.click("Undo")
  expect saved(tab) == before

  tab.click("Remove Bo")
  expect names(tab) == ["Ann"] and tab.count(css("dialog[open]")) == 0
}

test "a yes doesn't cover readings that another tab added while it was asked" {
  tab = open_map(rules.neighbors(["5", ""]))
  tab.click("Remove Ann")
  var elsewhere = saved(tab)
  elsewhere.neighborhood.record(1, rules.february(20), 7000)
  tab.store(:local, "notebook", json.encode(elsewhere))
  tab.click("Remove")
  expect saved(tab) == elsewhere and tab.is_visible("Remove Ann and its 2 readings?")
}

test "gardens can still be removed when the browser has no room to save" {
  tab = open_map(rules.neighbors(["5", ""]))
  tab.set_storage_full(true)
  tab.click("Add a garden")
  tab.click("Remove Garden 3")
  tab.click("Remove Ann")
  tab.click("Remove")
  expect tags(tab) == "Bo: blank"
}

test "a full map says that it has no room for another garden, and nothing changes" {
  tab = open_street(List.filled_by(60, i => (i, 10, "")))
  tab.click("Map")
  tab.click("Add a garden")
  expect tab.is_visible("The map has no room for another garden.")
  expect names(tab).size == 60 and tab.count(css("[aria-label='Garden list'] li")) == 60
  expect tab.is_disabled("Undo")
}
