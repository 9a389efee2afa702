import json
import test_tabs { BrowserTab, css }
import time { Date }
import ./helpers { choose, drop, open_street, saved, tags }
import ./rules/notebook { Notebook }

with test_tabs

const february = Date.of(2027, 2, 20) else panic("that's a date")

// Opens the map, where Ann has these readings in March, and perhaps a dry day in February.
fn open_ann(in_march: Str, has_february: Bool) -> BrowserTab {
  tab = open_street([(20, 30, in_march), (60, 30, "")])
  var book = saved(tab)
  book.neighborhood.rename_garden(1, "Ann") catch _ { panic("the name is free") }
  if has_february { book.neighborhood.record(1, february, 0) }
  tab.store(:local, "notebook", json.encode(book))
  tab.click("Map")
  tab
}

fn names(tab: BrowserTab) -> List<Text> { saved(tab).neighborhood.gardens.map(it => it.name) }

test "a garden with readings is removed only if you agree, and an empty one at once" {
  tab = open_ann("5 8", true)
  before = saved(tab)
  tab.click("Remove Ann")
  expect saved(tab) == before and tab.is_visible("Remove Ann and its 3 readings?")
  tab.click("Cancel")
  expect saved(tab) == before

  tab.click("Remove Ann")
  tab.click("Remove")
  expect names(tab) == ["Garden 2"]
  tab.click("Undo")
  expect saved(tab) == before

  tab.click("Remove Garden 2")
  expect names(tab) == ["Ann"] and tab.count(css("dialog[open]")) == 0
}

type Way = remove | remove_by_key | start_afresh | show_sample | open_copy

test "nothing that would take a garden's readings does so without a yes" {
  set_time_limit(3m)
  (in_march, has_february) = each(("5", false), ("", true))
  tab = open_ann(in_march, has_february)
  before = saved(tab)
  match each(Way.all) {
    :remove => tab.click("Remove Ann")
    :remove_by_key => tab.press_in("Remove Ann", "enter")
    :start_afresh => choose(tab, "Start a new neighborhood")
    :show_sample => choose(tab, "Show the sample")
    :open_copy => {
      choose(tab, "Share and back up")
      drop(tab, json.encode(Notebook()))
    }
  }

  expect saved(tab) == before and tab.is_visible("Cancel")
  tab.press("escape")
  expect saved(tab) == before
}

test "a yes doesn't cover readings that another tab added while it was asked" {
  tab = open_ann("5", false)
  tab.click("Remove Ann")
  var elsewhere = saved(tab)
  elsewhere.neighborhood.record(1, february, 7000)
  tab.store(:local, "notebook", json.encode(elsewhere))
  tab.click("Remove")
  expect saved(tab) == elsewhere and tab.is_visible("Remove Ann and its 2 readings?")
}

test "gardens can still be removed when the browser has no room to save" {
  tab = open_ann("5", false)
  tab.set_storage_full(true)
  tab.click("Add a garden")
  tab.click("Remove Garden 3")
  tab.click("Remove Ann")
  tab.click("Remove")
  expect tags(tab) == "2: blank"
}
