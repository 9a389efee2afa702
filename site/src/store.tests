import json
import random
import test_tabs { BrowserTab, css }
import ./helpers { choose, drop, enter, file, is_in_sight, open_page, open_sharing, saved }
import ./rules/amount { Unit }
import ./rules/helpers as rules
import ./rules/sample { alder_creek }

with test_tabs

type Way = typed | typed_blank | sheet | empty_sheet

test "the sample stays one just until it gains a reading in another month, by any way" {
  set_time_limit(3m)
  (way, is_its_month) = (each(Way.all), each(false, true))
  tab = open_page()
  has_reading = way is :typed | :sheet
  written = if has_reading { "1.5" } else { " " }
  if way is :typed | :typed_blank {
    if not is_its_month { tab.click("Today") }
    enter(tab, "Walt", written)
  } else {
    date = if is_its_month { "2026-10-14" } else { "2027-03-01" }
    drop(tab, [file("Date (mm),Walt\n{date},{written}\n")])
    if has_reading and is_its_month {
      tab.click("Select Walt, Oct 14, 2026")
      tab.click("Accept")
    }
  }

  is_labeled = tab.is_visible("Start your own")
  expect is_labeled == (is_its_month or not has_reading)

  // Made-up rain is only ever there under its label, and goes only with it.
  kept = if tab.stored(:local, "notebook") is none { copy alder_creek } else { saved(tab) }
  made_up = alder_creek.neighborhood.gardens.sum(
    garden => garden.readings.count((date, reading) => {
      kept.neighborhood.garden(garden.id)?.amount_on(date) == reading.amount
    })
  )

  expect (made_up > 0) == is_labeled
}

// The rows of a saved CSV, under its headings.
fn saved_rows(tab: BrowserTab) -> List<Text> {
  open_sharing(tab)
  tab.click("Save a CSV")
  tab.click("Close")
  tab.downloads()[0].text().lines()[1..].map(row => "{row}")
}

test "making the sample your own removes its made-up readings, as one step" {
  set_time_limit(3m)
  tab = open_page()
  tab.type("Day of the month", "2")
  enter(tab, "Walt", "6")
  before = saved(tab)
  if each(Way.typed, Way.sheet) == :typed {
    tab.click("Today")
    enter(tab, "Walt", "9")
  } else {
    drop(tab, [file("Date (mm),Walt\n2027-03-01,9\n")])
  }

  expect tab.has_text(css("body"), "made-up readings were removed")
  expect saved(tab).neighborhood.gardens.size == 11 and saved(tab).sketch == alder_creek.sketch
  expect saved_rows(tab) == ["2026-10-02,,,,,,,,,,6,", "2027-03-01,,,,,,,,,,9,"]
  tab.click("Undo")
  expect saved(tab) == before and tab.is_visible("This is Alder Creek, a made-up sample.")
}

test "a garden that takes the place of one of the sample's keeps its own dry day" {
  tab = open_page()
  tab.click("Map")
  tab.click("Remove Nguyens")
  tab.click("Remove")
  tab.click("Add a garden")
  tab.click("Readings")
  tab.type("Day of the month", "1")
  enter(tab, "Garden 11", "0")
  tab.click("Today")
  enter(tab, "Garden 11", "9")
  expect saved_rows(tab) == ["2026-10-01,,,,,,,,,,,0", "2027-03-01,,,,,,,,,,,9"]
}

const warning = css("[role=alert]", showing: "Save a copy")

fn dismiss_all(tab: BrowserTab) {
  while tab.count("Dismiss") > 0 { tab.click("Dismiss") }
}

test "with storage full, a warning stays in sight until everything has been saved" {
  set_time_limit(3m)
  (width, height) = each((1280, 800), (320, 568))
  tab = open_page(rules.neighbors(["", "", ""]))
  tab.resize(width, height)
  tab.click("Next day")
  tab.set_storage_full(true)
  enter(tab, "Ann", "7")
  dismiss_all(tab)
  expect is_in_sight(tab, warning, width, height) and tab.has_text(warning, "couldn't be saved")
  enter(tab, "Bo", "8")
  expect is_in_sight(tab, warning, width, height)
  drop(tab, [file("Date (mm),Cy\n2027-03-02,3\n")])
  expect is_in_sight(tab, warning, width, height)

  tab.click("Save a copy")
  expect json.decode<Notebook>(tab.downloads()[0].text()).neighborhood
    == rules.neighbors(["- 7", "- 8", "- 3"])

  tab.set_storage_full(false)
  tab.click("Previous day")
  enter(tab, "Bo", "2")
  expect tab.count(warning) == 0
  tab.reload()
  expect saved(tab).neighborhood == rules.neighbors(["- 7", "2 8", "- 3"])
    and tab.value("Bo") == "2"
}

type Change = typed(Int) | sheet | other_unit | undo | redo

fn make(tab: BrowserTab, change: Change) {
  match change {
    :typed(amount) => enter(tab, "Ann", "{amount}")
    :sheet => drop(tab, [file("Date (mm),Bo\n2027-03-01,3\n")])
    :other_unit => tab.click(css("[aria-label=Unit] [aria-pressed=false]"))
    :undo => if tab.is_enabled("Undo") { tab.click("Undo") }
    :redo => if tab.is_enabled("Redo") { tab.click("Redo") }
  }
}

// Whether a reload would show what the page does now.
fn looks_as_stored(tab: BrowserTab) -> Bool {
  kept = if tab.stored(:local, "uses_inches") == "true" { Unit.inches } else { Unit.millimeters }
  tab.attribute(kept.word, "aria-pressed") == "true" and saved(tab).neighborhood.gardens.all(it => {
    tab.value(it.name) == (it.amount_on(rules.march(1)).map(amount => kept.in_full(amount)) else "")
  })
}

// Each change is made with the storage either full or not.
fn warns_just_while_unsaved(changes: [(Change, Bool)]) -> Bool {
  tab = open_page(rules.neighbors(["", "", ""]))
  for (change, is_full) in changes {
    tab.set_storage_full(is_full)
    make(tab, change)
    dismiss_all(tab)
    if (tab.count(warning) == 0) != looks_as_stored(tab) { return false }
  }

  true
}

test "after any changes, there's a warning just if a reload would lose one" {
  set_time_limit(3m)
  kinds = [Change.typed(1), :typed(2), :sheet, :other_unit, :undo, :redo]
  var chance = random.new(each(1..=5))
  changes = List.filled_by(20, _ => (kinds[chance.below(kinds.size)], chance.below(2) == 0))
  expect warns_just_while_unsaved(changes)
}

test "there's a warning just if a reload would lose a change, after each kind and its reverse" {
  set_time_limit(3m)
  (first, second) =
    each((Change.typed(1), Change.undo), (:other_unit, :other_unit), (:sheet, :undo))
  expect warns_just_while_unsaved([(first, true), (second, true), (:redo, true)])
}

test "a first visit has nothing to lose once its only change is undone" {
  tab = open_page()
  tab.set_storage_full(true)
  enter(tab, "Walt", "6")
  expect tab.count(warning) == 1
  tab.click("Undo")
  expect tab.count(warning) == 0
}

test "once there's room, any change saves all that was waiting" {
  (first, second) = each((Change.typed(1), Change.other_unit), (:other_unit, :typed(1)))
  tab = open_page(rules.neighbors(["", "", ""]))
  tab.set_storage_full(true)
  make(tab, first)
  tab.set_storage_full(false)
  make(tab, second)
  expect looks_as_stored(tab) and tab.count(warning) == 0
}

test "a tab with unsaved changes goes on warning, and never erases what another tab saved" {
  set_time_limit(3m)
  tab = open_page(rules.neighbors(["", "", ""]))
  tab.set_storage_full(true)
  enter(tab, "Ann", "7")
  tab.set_storage_full(false)
  elsewhere = Notebook { ..saved(tab), neighborhood: rules.neighbors(["", "", "9"]) }
  tab.store(:local, "notebook", json.encode(elsewhere))
  change = each(Change.undo, :typed(1), :sheet, :other_unit)
  make(tab, change)
  expect saved(tab) == elsewhere

  // After Undo there's nothing left to save, so the tab catches up.
  if change == :undo {
    expect tab.count(warning) == 0 and tab.value("Cy") == "9" and tab.is_disabled("Redo")
  } else {
    expect tab.count(warning) == 1
  }
}

test "a tab that catches up with another, once its own change is taken back, has nothing to undo" {
  tab = open_page(rules.neighbors(["", "", ""]))
  tab.set_storage_full(true)
  enter(tab, "Ann", "7")
  tab.set_storage_full(false)
  elsewhere = Notebook { ..saved(tab), neighborhood: rules.neighbors(["", "", "9"]) }
  tab.store(:local, "notebook", json.encode(elsewhere))
  enter(tab, "Ann", " ")
  expect tab.value("Cy") == "9" and tab.count(warning) == 0 and tab.is_disabled("Undo")
}

test "no dialog hides the warning, and it hides none of a dialog or the top bar" {
  set_time_limit(3m)
  (width, height) = each((1280, 800), (320, 568))
  tab = open_page(rules.neighbors(["5", "", ""]))
  tab.resize(width, height)
  tab.set_storage_full(true)
  enter(tab, "Ann", "7")
  for way in ["How it works", "Show the sample", "Share and back up", "A CSV's question"] {
    match way {
      "How it works" => tab.click(way)
      "A CSV's question" => drop(tab, [file("Date (mm),Ann\n2027-03-01,1\n")])
      else => choose(tab, way)
    }

    expect is_in_sight(tab, warning, width, height) and not tab.overflows_horizontally(warning)
    box = tab.bounding_box(warning)
    expect tab.bounding_boxes(css("dialog")).all(it => not it.overlaps(box))
    if way != "Share and back up" { tab.press("escape") }
  }

  tab.click("Close")
  tab.scroll_by(warning, 0.0, -5000.0)
  expect not tab.bounding_box(css(".masthead")).overlaps(tab.bounding_box(warning))
}

test "storage that can't be read is left alone until the next change, which sets it aside" {
  tab = open_page()
  tab.store(:local, "notebook", "[oops")
  tab.reload()
  damage = css(".page > [role=alert]", showing: "couldn't be read")
  expect tab.is_visible(damage) and tab.is_visible("This is Alder Creek, a made-up sample.")
  expect tab.stored(:local, "notebook") == "[oops" and tab.stored(:local, "notebook.unread") is none

  enter(tab, "Walt", "6")
  expect tab.count(damage) == 0 and tab.stored(:local, "notebook.unread") == "[oops"
  expect saved(tab).neighborhood.garden_named("Walt")?.amount_on(sample.opening_day) == 6000
}
