// Holds a CSV's cells against the readings that are here, to find which differ and which don't fit.
import time { Date }
import ../garden { Catch, Garden }
import ../neighborhood { Neighborhood }
import ./parsing { Sheet, SheetProblem, read_sheet }

// A reading that's here, and the other amount or number of days that a file has for it.
pub data Change { garden_id: Int, date: Date, here: Catch, in_file: Catch }

// The readings that the file would change, which are the ones to ask about.
pub fn changes_in(place: Neighborhood, text: Str) -> List<Change> fails SheetProblem {
  claim if succeeds and read_sheet(place, text) returns sheet {
    (every change in result {
      any garden in place.gardens { change_to(sheet, garden, change.date) == change }
    })
      and (every garden in place.gardens {
        every date: Date {
          if change_to(sheet, garden, date) is some(change) { result.has(change) }
        }
      })
  }

  sheet = read_sheet(place, text)
  place.gardens.flat_map(garden => changes_to(sheet, garden))
}

// A cell is skipped if it overlaps a reading that the garden already has under another date.
pub fn is_skipped(sheet: Sheet, garden: Garden, date: Date) -> Bool {
  sheet.catch_for(garden.id, date) is some(caught) and not garden.can_take(date, caught.days)
}

pub fn change_to(sheet: Sheet, garden: Garden, date: Date) -> Change? {
  claim match (garden.catch_on(date), sheet.catch_for(garden.id, date)) {
    (some(here), some(in_file)) if not is_skipped(sheet, garden, date) => {
      is_alike = here.days == in_file.days
        and sheet.unit.in_full(here.amount) == sheet.unit.in_full(in_file.amount)
      result == if is_alike { none } else { Change { garden_id: garden.id, date, here, in_file } }
    }
    else => result is none
  }

  (here, in_file) = (try garden.catch_on(date), try sheet.catch_for(garden.id, date))

  // An inch's three places are coarser than what's saved, so this compares as the file would.
  is_same_amount = sheet.unit.in_full(here.amount) == sheet.unit.in_full(in_file.amount)
  if (is_same_amount and here.days == in_file.days) or is_skipped(sheet, garden, date) {
    return none
  }

  Change { garden_id: garden.id, date, here, in_file }
}

fn changes_to(sheet: Sheet, garden: Garden) -> List<Change> {
  claim every change in result { change_to(sheet, garden, change.date) == change }
  claim every date: Date {
    if change_to(sheet, garden, date) is some(change) { result.has(change) }
  }

  dates = garden.readings.keys().sorted()
  prove every date: Date {
    if change_to(sheet, garden, date) is some(change) { dates.has(date) and change.date == date }
  }

  dates.filter_map(date => change_to(sheet, garden, date))
}
