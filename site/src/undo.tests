// The questions that come before readings are taken away, and the Undo that they promise.
import json
import test_tabs { BrowserTab, css }
import ./helpers { choose, drop, enter, file, open_map, open_page, saved, tags }
import ./rules/helpers as rules
import ./rules/notebook { Notebook }
import ./rules/sample { alder_creek }

with test_tabs

const ann_has_five = rules.neighbors(["5", ""])

type Way = remove | remove_by_key | start_afresh | show_sample | open_copy

fn ask(tab: BrowserTab, way: Way) {
  match way {
    :remove => tab.click("Remove Ann")
    :remove_by_key => tab.press_in("Remove Ann", "enter")
    :start_afresh => choose(tab, "Start a new neighborhood")
    :show_sample => choose(tab, "Show the sample")
    :open_copy => drop(tab, [file(json.encode(Notebook()))])
  }
}

test "nothing that would take a garden's readings does so without a yes" {
  set_time_limit(3m)
  tab = open_map(each(ann_has_five, rules.with_a_dry_day_in_february("")))
  before = saved(tab)
  ask(tab, each(Way.all))
  expect saved(tab) == before and tab.is_visible("Cancel")
  tab.press("escape")
  expect saved(tab) == before
}

test "someone's own neighborhood is only replaced if they agree, and Undo brings it back" {
  tab = open_page(ann_has_five)
  choose(tab, "Show the sample")
  tab.click("Cancel")
  expect tags(tab) == "Ann: 5.0, Bo: blank"
  choose(tab, "Show the sample")
  tab.click("Replace")
  expect tags(tab).starts_with("Okafors: 24.3,")
  tab.click("Undo")
  expect tags(tab) == "Ann: 5.0, Bo: blank"
}

test "each question that promises Undo says what ends it" {
  set_time_limit(3m)
  tab = open_map(ann_has_five)
  ask(tab, each(Way.all))
  for words in ["Undo brings them back", "a reload", "a change in another tab", "ends Undo"] {
    expect tab.has_text(css("dialog.confirm"), words)
  }
}

// Moves a garden this many paces east with the arrow keys, and then back. Each pace is a change.
fn pace_to_and_fro(tab: BrowserTab, garden: Str, paces: Int) {
  tab.click("Map")
  tab.focus("Move {garden} with the arrow keys")
  for key in ["right", "left"] {
    for _ in 0..paces { tab.press(key) }
  }
}

// Presses Undo again and again, and returns false if it runs out before it comes to this notebook.
fn undoes_to(tab: BrowserTab, wanted: Notebook) -> Bool {
  while saved(tab) != wanted {
    if tab.is_disabled("Undo") { return false }
    tab.press("ctrl+z")
  }

  true
}

// Adds a garden, so that there is one, and then makes 110 changes in each round.
fn change_much(tab: BrowserTab, rounds: Int = 1) {
  tab.click("Map")
  tab.click("Add a garden")
  for _ in 0..rounds {
    pace_to_and_fro(tab, saved(tab).neighborhood.gardens[0].name, 55)
  }
}

test "whatever a question says Undo will bring back comes back, however many changes follow" {
  set_time_limit(10m)
  way = each(Way.all)
  tab = open_map(ann_has_five)
  before = saved(tab)
  ask(tab, way)
  tab.click(css("dialog.confirm .danger"))

  // One way to remove and one to replace go on longer. It would be slow for them all.
  change_much(tab, rounds: if way is :remove | :show_sample { 3 } else { 1 })
  expect undoes_to(tab, before)
  expect tags(tab) == "Ann: 5.0, Bo: blank"
}

test "whatever a notice says Undo will bring back comes back, however many changes follow" {
  set_time_limit(5m)
  tab = open_page()
  enter(tab, "Walt", "6")
  tab.click("Map")
  tab.click("Add a garden")
  before = saved(tab)
  if each(false, true) {
    tab.click("Remove Garden 12")
    expect tab.has_text(css(".toast"), "Undo brings it back")
  } else {
    tab.click("Readings")
    tab.click("Today")
    enter(tab, "Walt", "9")
    expect tab.has_text(css(".toast"), "Undo reverses this")
  }

  change_much(tab)
  expect undoes_to(tab, before)
}

test "a step to undo holds far less memory than the notebook's text, so none need be forgotten" {
  set_time_limit(3m)
  tab = open_page()
  pace_to_and_fro(tab, "Okafors", 10)
  before = tab.memory()
  pace_to_and_fro(tab, "Okafors", 50)
  expect (tab.memory() - before) / 100 < json.encode(alder_creek).size / 2
}
