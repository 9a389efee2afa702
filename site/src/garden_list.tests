import json
import test_tabs { BrowserTab, css }
import ./helpers {
  choose, drop, enter, file, open_page, open_street, pace_to_and_fro, saved, tags, undoes_to,
}
import ./rules/helpers as rules
import ./rules/neighborhood { Neighborhood }
import ./rules/notebook { Notebook }

with test_tabs

const ann_has_five = rules.neighbors(["5", ""])

// Ann has a dry day in February, as well as these readings in March.
fn with_february(ann: Str) -> Neighborhood {
  var place = rules.neighbors([ann, ""])
  place.record(1, rules.february(20), 0) catch _ { panic("the day is free") }
  place
}

fn open_map(place: Neighborhood) -> BrowserTab {
  tab = open_page(place)
  tab.click("Map")
  tab
}

fn names(tab: BrowserTab) -> List<Text> { saved(tab).neighborhood.gardens.map(it => it.name) }

test "a garden with readings is removed only if you agree, and an empty one at once" {
  tab = open_map(with_february("5 8"))
  before = saved(tab)
  tab.click("Remove Ann")
  expect saved(tab) == before and tab.is_visible("Remove Ann and its 3 readings?")
  tab.click("Cancel")
  expect saved(tab) == before

  tab.click("Remove Ann")
  tab.click("Remove")
  expect names(tab) == ["Bo"]
  tab.click("Undo")
  expect saved(tab) == before

  tab.click("Remove Bo")
  expect names(tab) == ["Ann"] and tab.count(css("dialog[open]")) == 0
}

type Way = remove | remove_by_key | start_afresh | show_sample | open_copy

fn ask(tab: BrowserTab, way: Way) {
  match way {
    :remove => tab.click("Remove Ann")
    :remove_by_key => tab.press_in("Remove Ann", "enter")
    :start_afresh => choose(tab, "Start a new neighborhood")
    :show_sample => choose(tab, "Show the sample")
    :open_copy => drop(tab, [file(json.encode(Notebook()))])
  }
}

test "nothing that would take a garden's readings does so without a yes" {
  set_time_limit(3m)
  tab = open_map(each(ann_has_five, with_february("")))
  before = saved(tab)
  ask(tab, each(Way.all))
  expect saved(tab) == before and tab.is_visible("Cancel")
  tab.press("escape")
  expect saved(tab) == before
}

test "each question that promises Undo says what ends it" {
  set_time_limit(3m)
  tab = open_map(ann_has_five)
  ask(tab, each(Way.all))
  for words in ["Undo brings them back", "a reload", "a change in another tab", "ends Undo"] {
    expect tab.has_text(css("dialog.confirm"), words)
  }
}

fn change_much(tab: BrowserTab) {
  tab.click("Map")
  tab.click("Add a garden")
  pace_to_and_fro(tab, names(tab).last() else panic("one was added"), 55)
}

test "whatever a question says Undo will bring back comes back, however many changes follow" {
  set_time_limit(5m)
  tab = open_map(ann_has_five)
  before = saved(tab)
  ask(tab, each(Way.all))
  tab.click(css("dialog.confirm .danger"))
  change_much(tab)
  expect undoes_to(tab, before)
}

test "so does whatever a notice says that Undo will bring back" {
  set_time_limit(5m)
  tab = open_page()
  enter(tab, "Walt", "6")
  tab.click("Map")
  tab.click("Add a garden")
  before = saved(tab)
  if each(false, true) {
    tab.click("Remove Garden 12")
    expect tab.has_text(css(".toast"), "Undo brings it back")
  } else {
    tab.click("Readings")
    tab.click("Today")
    enter(tab, "Walt", "9")
    expect tab.has_text(css(".toast"), "Undo reverses this")
  }

  change_much(tab)
  expect undoes_to(tab, before)
}

test "a yes doesn't cover readings that another tab added while it was asked" {
  tab = open_map(ann_has_five)
  tab.click("Remove Ann")
  var elsewhere = saved(tab)
  elsewhere.neighborhood.record(1, rules.february(20), 7000)
  tab.store(:local, "notebook", json.encode(elsewhere))
  tab.click("Remove")
  expect saved(tab) == elsewhere and tab.is_visible("Remove Ann and its 2 readings?")
}

test "gardens can still be removed when the browser has no room to save" {
  tab = open_map(ann_has_five)
  tab.set_storage_full(true)
  tab.click("Add a garden")
  tab.click("Remove Garden 3")
  tab.click("Remove Ann")
  tab.click("Remove")
  expect tags(tab) == "Bo: blank"
}

test "a full map says that it has no room for another garden, and nothing changes" {
  tab = open_street(List.filled_by(60, i => (i, 10, "")))
  tab.click("Map")
  tab.click("Add a garden")
  expect tab.is_visible("The map has no room for another garden.")
  expect names(tab).size == 60 and tab.count(css("[aria-label='Garden list'] li")) == 60
  expect tab.is_disabled("Undo")
}
