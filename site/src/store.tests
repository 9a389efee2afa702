import test_tabs { css }
import ./helpers { open_still_sample }

with test_tabs

type Way = typed | typed_blank | sheet | empty_sheet

test "the sample stays one just until it gains a reading in another month, by any way" {
  set_time_limit(3m)
  (way, is_its_month) = (each(Way.all), each(false, true))
  tab = open_still_sample()
  has_reading = way is :typed | :sheet
  written = if has_reading { "1.5" } else { " " }
  if way is :typed | :typed_blank {
    if not is_its_month { tab.click("Today") }
    tab.type("Walt", written)
    tab.press("enter")
  } else {
    date = if is_its_month { "2026-10-14" } else { "2027-03-01" }
    tab.click("Menu")
    tab.click("Share and back up")
    tab.add_file("walt.csv", "text/csv", "Date (mm),Walt\n{date},{written}\n".bytes)
    tab.drop_files(css(".drop-zone"), ["walt.csv"])
    if has_reading and is_its_month {
      tab.click("Select Walt, Oct 14, 2026")
      tab.click("Accept")
    }
  }

  expect tab.is_visible("Start your own") == (is_its_month or not has_reading)
}
