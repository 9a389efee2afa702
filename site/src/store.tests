import test_tabs { BrowserTab, css }
import ./helpers { choose, drop, open_still_sample, saved }
import ./rules/sample { alder_creek }

with test_tabs

type Way = typed | typed_blank | sheet | empty_sheet

test "the sample stays one just until it gains a reading in another month, by any way" {
  set_time_limit(3m)
  (way, is_its_month) = (each(Way.all), each(false, true))
  tab = open_still_sample()
  has_reading = way is :typed | :sheet
  written = if has_reading { "1.5" } else { " " }
  if way is :typed | :typed_blank {
    if not is_its_month { tab.click("Today") }
    tab.type("Walt", written)
    tab.press("enter")
  } else {
    date = if is_its_month { "2026-10-14" } else { "2027-03-01" }
    tab.click("Menu")
    tab.click("Share and back up")
    tab.add_file("walt.csv", "text/csv", "Date (mm),Walt\n{date},{written}\n".bytes)
    tab.drop_files(css(".drop-zone"), ["walt.csv"])
    if has_reading and is_its_month {
      tab.click("Select Walt, Oct 14, 2026")
      tab.click("Accept")
    }
  }

  is_labeled = tab.is_visible("Start your own")
  expect is_labeled == (is_its_month or not has_reading)

  // Made-up rain is only ever there under its label, and goes only with it.
  kept = if tab.stored(:local, "notebook") is none { copy alder_creek } else { saved(tab) }
  made_up = alder_creek.neighborhood.gardens.sum(
    garden => garden.readings.count((date, reading) => {
      kept.neighborhood.garden(garden.id)?.amount_on(date) == reading.amount
    })
  )

  expect (made_up > 0) == is_labeled
}

fn write_down(tab: BrowserTab, garden: Str, reading: Str) {
  tab.type(garden, reading)
  tab.press("enter")
}

// The rows of a saved CSV, under its headings.
fn saved_rows(tab: BrowserTab) -> List<Text> {
  choose(tab, "Share and back up")
  tab.click("Save a CSV")
  tab.click("Close")
  tab.downloads()[0].text().lines()[1..].map(row => "{row}")
}

test "making the sample your own removes its made-up readings, as one step" {
  set_time_limit(3m)
  tab = open_still_sample()
  tab.type("Day of the month", "2")
  write_down(tab, "Walt", "6")
  before = saved(tab)
  if each(Way.typed, Way.sheet) == :typed {
    tab.click("Today")
    write_down(tab, "Walt", "9")
  } else {
    choose(tab, "Share and back up")
    drop(tab, "Date (mm),Walt\n2027-03-01,9\n")
  }

  expect tab.has_text(css("body"), "made-up readings were removed")
  expect saved(tab).neighborhood.gardens.size == 11 and saved(tab).sketch == alder_creek.sketch
  expect saved_rows(tab) == ["2026-10-02,,,,,,,,,,6,", "2027-03-01,,,,,,,,,,9,"]
  tab.click("Undo")
  expect saved(tab) == before and tab.is_visible("This is Alder Creek, a made-up sample.")
}

test "a garden that takes the place of one of the sample's keeps its own dry day" {
  tab = open_still_sample()
  tab.click("Map")
  tab.click("Remove Nguyens")
  tab.click("Remove")
  tab.click("Add a garden")
  tab.click("Readings")
  tab.type("Day of the month", "1")
  write_down(tab, "Garden 11", "0")
  tab.click("Today")
  write_down(tab, "Garden 11", "9")
  expect saved_rows(tab) == ["2026-10-01,,,,,,,,,,,0", "2027-03-01,,,,,,,,,,,9"]
}
