// Merges a CSV's readings into a neighborhood.
import time { Date }
import ../garden { Garden }
import ../neighborhood { Neighborhood, have_same_map }
import ./comparing { Change, change_to, is_skipped }
import ./parsing { Sheet, SheetProblem, read_sheet }

// `skipped` has the garden's id and the day of each cell that overlaps a reading which was here
// already, under another date.
pub data Merged {
  neighborhood: Neighborhood,
  added: Int,
  replaced: Int,
  skipped: List<(Int, Date)> = [],
}

// Adds the file's new readings, and makes just those of its changes that were ticked. An empty cell
// erases nothing, so each neighbor can send in a sheet that has only their own readings.
pub fn merge(into: Neighborhood, text: Str, ticked: Set<Change>) -> Merged fails SheetProblem {
  claim if succeeds { have_same_map(result.neighborhood.gardens, into.gardens) }

  // Whatever the file holds, no reading is erased.
  claim if succeeds {
    every position, garden in result.neighborhood.gardens {
      every date: Date {
        if into.gardens[position].readings.has(date) { garden.readings.has(date) }
      }
    }
  }

  // A reading keeps its amount, days and confirmation, unless just that change to it was ticked.
  claim if succeeds {
    every position, garden in result.neighborhood.gardens {
      every date: Date {
        if into.gardens[position].readings.get(date) is some(was) {
          garden.readings.get(date) == was
            or (garden.catch_on(date) is some(in_file)
              and into.gardens[position].catch_on(date) is some(here)
              and ticked.has(Change { garden_id: garden.id, date, here, in_file }))
        }
      }
    }
  }

  claim if succeeds and read_sheet(into, text) returns sheet {
    every position, garden in result.neighborhood.gardens {
      every date: Date {
        is_merged(garden, into.gardens[position], date, sheet, ticked)
      }
    }
  }

  // No cell is skipped in silence, or for no reason.
  claim if succeeds and read_sheet(into, text) returns sheet {
    has_skipped_just(sheet, result.skipped, into)
  }

  merge_into(read_sheet(into, text), into, ticked)
}

fn merge_into(sheet: Sheet, place: Neighborhood, ticked: Set<Change>) -> Merged {
  claim have_same_map(result.neighborhood.gardens, place.gardens)
  claim every position, garden in result.neighborhood.gardens {
    every date: Date {
      is_merged(garden, place.gardens[position], date, sheet, ticked)
    }
  }

  claim has_skipped_just(sheet, result.skipped, place)

  var merged = Merged { neighborhood: place, added: 0, replaced: 0 }
  for (id, date), cell in sheet.cells {
    invariant every other: Int {
      every day: Date {
        merged.skipped.has((other, day))
          == (not _rest.has((other, day))
            and place.garden(other) is some(it)
            and is_skipped(sheet, it, day))
      }
    }

    invariant have_same_map(merged.neighborhood.gardens, place.gardens)
    invariant every position, garden in merged.neighborhood.gardens {
      was = place.gardens[position]
      every day: Date {
        if _rest.has((was.id, day)) {
          garden.readings.get(day) == was.readings.get(day)
        } else {
          is_merged(garden, was, day, sheet, ticked)
        }
      }
    }

    garden = place.garden(id) else continue
    if is_skipped(sheet, garden, date) {
      merged.skipped.push((id, date))
      continue
    }

    if not garden.readings.has(date) {
      merged.added += 1
    } else if change_to(sheet, garden, date) is some(change) and ticked.has(change) {
      merged.replaced += 1
    } else {
      continue
    }

    merged.neighborhood.record(id, date, cell.caught.amount, cell.caught.days) catch _ {
      panic("the cell overlaps neither another cell nor what was here")
    }
  }

  merged
}

// A blank or a ticked reading has what the file gives for that garden and day, if anything. Any
// other day is as it was, and so is one whose cell is skipped.
spec fn is_merged(now: Garden, was: Garden, date: Date, sheet: Sheet, ticked: Set<Change>) -> Bool {
  is_ticked = change_to(sheet, was, date) is some(change) and ticked.has(change)
  if is_ticked or not (was.readings.has(date) or is_skipped(sheet, was, date)) {
    now.catch_on(date) == sheet.catch_for(was.id, date)
  } else {
    now.readings.get(date) == was.readings.get(date)
  }
}

spec fn has_skipped_just(sheet: Sheet, skipped: [(Int, Date)], place: Neighborhood) -> Bool {
  every id: Int {
    every date: Date {
      skipped.has((id, date))
        == (place.garden(id) is some(garden) and is_skipped(sheet, garden, date))
    }
  }
}
