import json
import random
import test_tabs { BrowserTab, TestFile, css, open_tab, wait }
import time { Date }
import ./helpers {
  drop, enter, file, is_in_sight, open_page, open_sharing, open_street, running_tags, saved,
  summary, tags,
}
import ./rules/helpers as rules
import ./rules/notebook { Notebook }

with test_tabs

const pair = [(20, 30, "4"), (60, 30, "-")]

fn sheet(name: Str, gardens: Str, rows: Str) -> TestFile {
  file("Date (mm),{gardens}\n{rows}\n", name)
}

test "a newcomer leaves the sample, adds a garden, and enters today's reading" {
  tab = open_tab("/")
  tab.click("Start your own")
  expect summary(tab) == "There are no gardens on the map yet."
    and not tab.is_visible("Start your own")
  tab.click("Add a garden")
  tab.click("Readings")
  enter(tab, "Garden 1", "3")
  tab.reload()
  expect tab.is_visible("Monday, March 1, 2027") and summary(tab) == "3.0 mm. 1 of 1 gauge read."
}

test "a saved copy opens in another browser" {
  tab = open_street(pair)
  open_sharing(tab)
  tab.click("Save a copy")
  tab.click("Save a CSV")
  expect tab.downloads()[1].text().ends_with("2027-03-01,4,\r\n")

  other = open_tab("/", browser: "neighbor")
  drop(other, [file(tab.downloads()[0].text())])
  expect tags(other) == "1: 4.0, 2: blank"
}

test "a neighbor's sheet is added whole, or not at all" {
  tab = open_street(pair)
  drop(tab, [file(`{"gardens": 3}`)])
  expect tab.is_visible("dropped: That isn't a copy saved by this page.")
  drop(tab, [file("Date (in),Garden 2\n2027-03-01,1\n2027-03-02,lots\n")])
  expect tab.has_text(css("dialog [role=alert]"), "Nothing was added. Row 3: “lots”.")
  drop(tab, [file("Date (in),Garden 2\n2027-03-01,0.5\n")])
  expect tab.is_visible("Added 1 reading, and changed 0.") and tags(tab) == "1: 4.0, 2: 12.7"
}

test "a bad sheet among good ones is named, and the others are all taken in" {
  tab = open_street(pair)
  drop(tab, [
    sheet("ann.csv", "Garden 1", "2027-03-01,7"),
    sheet("bo.csv", "Garden 2", "2027-03-01,lots"),
    sheet("cy.csv", "Garden 2", "2027-03-01,9"),
  ])
  tab.click("Select Garden 1, Mar 1, 2027")
  tab.click("Accept")
  expect tags(tab) == "1: 7.0, 2: 9.0"
  expect tab.has_text(css("dialog [role=alert]"), "bo.csv: Nothing was added. Row 2: “lots”.")
}

test "each of several files is either taken in or named as refused" {
  set_time_limit(3m)
  tab = open_street([(20, 30, ""), (40, 30, ""), (60, 30, "")])
  are_good = [each(false, true), each(false, true), each(false, true)]
  files = List.filled_by(are_good.size, i => {
    good = "Date (mm),Garden {i + 1}\n2027-03-01,5\n"
    bad: List<List<u8>> = [[0xff, 0xfe], concat(["\{}"]), concat([good, "oops"])]
    TestFile { name: "file {i}", body: if are_good[i] { good.bytes } else { bad[i][..] } }
  })

  drop(tab, files)
  problems = tab.texts(css("dialog [role=alert]"))
  for i, is_good in are_good {
    expect tab.value("Garden {i + 1}") == if is_good { "5" } else { "" }
    expect problems.any(problem => problem.starts_with("file {i}: ")) == not is_good
  }
}

test "a sheet for another month makes the sample someone's own, as typing does" {
  tab = open_page()
  drop(tab, [file("Date (mm),Walt\n2027-03-01,9\n")])
  tab.reload()
  expect tab.is_visible("Monday, March 1, 2027") and not tab.is_visible("Start your own")
}

test "a saved sheet is marked as UTF-8 for a spreadsheet, and still opens here" {
  tab = open_street(pair)
  tab.click("Map")
  tab.type("Name of Garden 1", "Müller")
  open_sharing(tab)
  tab.click("Save a CSV")
  expect tab.downloads()[0].body.starts_with("\u{feff}Date (mm),Müller,")

  drop(tab, tab.downloads())
  expect tab.is_visible("Added 0 readings, and changed 0.")
}

test "a neighbor's old sheet doesn't undo a correction" {
  tab = open_street([(20, 30, "50")])
  enter(tab, "Garden 1", "5")
  drop(tab, [file("Date (mm),Garden 1\n2027-03-01,50\n")])
  expect tags(tab) == "1: 5.0"
  tab.click("Accept")
  expect tags(tab) == "1: 5.0" and tab.is_visible("Added 0 readings, and changed 0.")
}

test "a long reading lasts through a CSV, a saved copy and a reload" {
  set_time_limit(3m)
  tab = open_page(rules.away("2 - - 18/3"))
  open_sharing(tab)
  tab.click("Save a copy")
  tab.click("Save a CSV")
  (saved_copy, saved_sheet) = (tab.downloads()[0].text(), tab.downloads()[1].text())
  drop(tab, [file(saved_copy.replace(`"days":3`, `"days":4`))])
  expect tab.is_visible("dropped: That isn't a copy saved by this page.")
  drop(tab, [file(saved_sheet)])
  expect tab.is_visible("Added 0 readings, and changed 0.") and tab.count(css("dialog")) == 0

  for text in [saved_copy, saved_sheet] {
    unread = open_page(rules.away("", others: ""))
    drop(unread, [file(text)])
    if text == saved_copy { unread.click("Replace") }
    unread.reload()
    expect running_tags(unread) == "2.0 ≈6.0 ≈12.0 20.0"
  }
}

// Ann has 5, 0 and 0 on January 1 to 3, Bo has nothing, and Cy has 0 for the 2nd to the 4th. They
// come by a sheet, since how many dialogs Chromium closes at one Escape depends on earlier clicks.
fn open_january() -> BrowserTab {
  tab = open_page(rules.neighbors(["", "", ""]))
  drop(tab, [
    file("Date (mm),Ann,Cy\n2027-01-01,5\n2027-01-02,0\n2027-01-03,0\n2027-01-04,,0 (3 days)\n"),
  ])
  tab
}

fn reported(tab: BrowserTab) -> List<Text> { tab.texts(css("[role=alert]")) }

const cancelled = "Cancelled, so nothing was taken from this file."

test "Escape at each of three questions leaves every file and skipped cell named" {
  set_time_limit(3m)
  tab = open_january()
  var wanted = saved(tab)
  drop(tab, [
    sheet("a.csv", "Ann", "2027-01-01,9"),
    sheet("b.csv", "Ann", "2027-01-02,9"),
    sheet("c.csv", "Ann", "2027-01-03,9"),
    sheet("d.csv", "Bo", "2027-01-08,6\n2027-01-09,lots"),
    sheet("e.csv", "Cy", "2027-01-03,5\n2027-01-09,6"),
  ])
  for _ in 0..3 { tab.press("escape") }
  expect reported(tab) == [
    "a.csv: {cancelled}",
    "b.csv: {cancelled}",
    "c.csv: {cancelled}",
    "d.csv: Nothing was added. Row 3: “lots”. Write a number such as 4.5, with up to three decimals, or leave it blank.",
    "e.csv: Skipped 1 cell for overlapping a reading that was already here: Cy, Jan 3, 2027.",
  ]

  wanted.neighborhood.record(3, Date.of(2027, 1, 9) else panic("that's a date"), 6000)
  expect saved(tab) == wanted
}

table Fate        | is_asked_about: Bool | report: Str? {
  taken           | false                | none
  accepted        | true                 | none
  sheet_cancelled | true                 | "Cancelled"
  copy_cancelled  | true                 | "Cancelled"
  refused         | false                | "Nothing was added"
  partly_skipped  | false                | "Skipped 1 cell"
}

// A file that will meet this fate in `open_january`, whatever the other files do.
fn file_for(name: Str, fate: Fate, day: Int) -> TestFile {
  match fate {
    :taken => sheet(name, "Bo", "{rules.march(day)},1")
    :accepted | :sheet_cancelled => sheet(name, "Ann", "2027-01-01,9")
    :copy_cancelled => file(json.encode(Notebook()), name)
    :refused => sheet(name, "Bo", "2027-01-09,lots")
    :partly_skipped => sheet(name, "Cy", "2027-01-03,5")
  }
}

test "the dialog closes if a file is wholly taken in, and otherwise stays open" {
  set_time_limit(3m)
  fate = each(Fate.all)
  tab = open_january()
  drop(tab, [file_for("a.csv", fate, 1)])
  if fate.is_asked_about {
    tab.click(if fate == :accepted { "Accept" } else { "Cancel" })
  }

  expect tab.texts(css("dialog h2")) == if fate.report is none { [] } else { ["Share and back up"] }
}

type Exit = button | escape | click_outside

test "however the dialogs are answered or closed, what wasn't taken in is named until dismissed" {
  set_time_limit(3m)
  (exit, cancels_by_key) = (each(Exit.all), each(false, true))
  tab = open_january()
  var fates = Fate.all.map(it => it) + [Fate.sheet_cancelled, :copy_cancelled]
  var chance = random.new(2 * Int(exit) + if cancels_by_key { 1 } else { 0 })
  chance.shuffle(edit fates)

  names = List.filled_by(fates.size, i => "file {i}")
  drop(tab, List.filled_by(fates.size, i => file_for(names[i], fates[i], i + 1)))
  for fate in fates.filter(it => it.is_asked_about) {
    if fate == :accepted {
      tab.click("Accept")
    } else if cancels_by_key {
      tab.press("escape")
    } else {
      tab.click("Cancel")
    }
  }

  open_sharing(tab)
  match exit {
    :button => tab.click("Close")
    :escape => tab.press("escape")
    :click_outside => {
      tab.point_at(css("dialog"), -20.0, 20.0)
      tab.pointer_down()
      tab.pointer_up()
    }
  }

  wanted = List
    .filled_by(fates.size, i => fates[i].report.map(it => "{names[i]}: {it}"))
    .filter_map(it => it)
  shown = reported(tab)
  expect tab.count(css("dialog")) == 0 and shown.size == wanted.size
  for i, start in wanted { expect shown[i].starts_with(start) }

  // Neither time nor a later file takes it away.
  wait(1m)
  open_sharing(tab)
  expect tab.is_focused("Save a copy")
  drop(tab, [file("Date (mm),Bo\n2027-03-20,1\n")])
  expect reported(tab) == shown
  tab.click("Dismiss this list")
  expect reported(tab).is_empty()
}

test "on a phone, the list is in sight, in the dialog and then on the page, however long it is" {
  set_time_limit(3m)
  tab = open_january()
  tab.resize(320, 568)
  names = List.filled_by(each(1, 20), i => "a_rather_long_name_for_a_file_of_readings_{i}.csv")
  drop(tab, names.map(name => file_for(name, :partly_skipped, 1)))
  first = css("[role=alert]", showing: names[0])
  expect is_in_sight(tab, first, 320, 568)
  wait(10s)  // Toasts cover the button for a moment.
  tab.click("Close")
  tab.focus("Cy")
  expect is_in_sight(tab, "Cy", 320, 568) and not tab.overflows_horizontally(css("html"))
  expect is_in_sight(tab, first, 320, 568) and is_in_sight(tab, "Dismiss this list", 320, 568)
}

test "a copy with a name that the map would refuse is refused, with the reason, and asks nothing" {
  set_time_limit(3m)
  tab = open_page(rules.neighbors(["4", "9"]))
  before = saved(tab)
  open_sharing(tab)
  tab.click("Save a copy")
  for (name, reason) in [
    ("Ann", "Another garden has that name."),
    ("ann", "Another garden has that name."),
    ("", "A garden needs a name."),
    ("Bo and all the grandchildren", "That name is too long for the map."),
  ] {
    drop(tab, [file(tab.downloads()[0].text().replace(`"Bo"`, "\"{name}\""))])
    expect tab.count(css("dialog.confirm")) == 0 and saved(tab) == before
    expect reported(tab)
      == ["dropped: Nothing was changed. The copy has a garden named “{name}”. {reason}"]
    tab.click("Dismiss this list")
  }
}

test "a browser that already keeps two gardens named Ann opens with both, and one can be renamed" {
  tab = open_page(rules.neighbors(["4", "9"]))
  mended = saved(tab)
  tab.store(:local, "notebook", json.encode(mended).replace(`"Bo"`, `"Ann"`))
  tab.reload()
  expect tags(tab) == "Ann: 4.0, Ann: 9.0" and reported(tab).is_empty()
  tab.click("Map")
  enter(tab, css("#name-2"), "Bo")
  expect saved(tab) == mended
}

test "a sheet that overlaps itself is refused by its row's number, past blank lines and columns" {
  tab = open_page(rules.away("", others: ""))
  drop(tab, [file("Date (mm),Ann,,Bo\n\n2027-03-03,,,5\n\n2027-03-04,1,,18 (3 days)", "a.csv")])
  expect reported(tab) == [
    "a.csv: Nothing was added. Row 5: a reading of 3 days covers 2027-03-03, which has another in the same column.",
  ]

  expect saved(tab).neighborhood == rules.away("", others: "")
}

test "the latest files are listed first, in their own order, and skipped cells go by garden" {
  tab = open_page(rules.neighbors(["- - - 18/3", "- - - 18/3", "", ""]))
  drop(tab, [file("Date (mm),Zed", "a.csv")])
  drop(tab, [file("Date (mm),Bo,Ann\n2027-03-02,1,\n2027-03-03,,2", "b.csv"), file("", "c.csv")])
  expect tab.is_visible("3 files not wholly taken in")
  expect reported(tab) == [
    "b.csv: Skipped 2 cells for overlapping a reading that was already here: Ann, Mar 3, 2027; Bo, Mar 2, 2027.",
    "c.csv: Nothing was added. That file is empty.",
    "a.csv: Nothing was added. There's no garden named “Zed”. Add it to the map first.",
  ]
}
