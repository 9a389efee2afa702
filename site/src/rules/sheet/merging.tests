import ../garden { Catch }
import ../helpers as rules { march, street }
import ./comparing { changes_in }
import ./helpers { Day, Line, merge_all, pair, sheet_of, unread }
import ./writing { write_sheet }

test "one neighbor's sheet adds and corrects their readings, and erases none" {
  merged = merge_all(pair, "date (mm);garden 1\n2027-03-01;\n2027-03-02;8,0\n2027-03-03;1\n;\n")
  expect merged == Merged {
    neighborhood: street([(10, 10, "5 8 1"), (20, 20, "- - 127")]),
    added: 1,
    replaced: 1,
  }
}

test "a sheet fills blanks, lists what differs, and changes just what's ticked" (
  lines: List<Line>,
  is_swapped: Bool,
  has_semicolons: Bool,
  ticks: (Bool, Bool, Bool),
) {
  separator = if has_semicolons { ";" } else { "," }
  ids = if is_swapped { [2, 1] } else { [1, 2] }
  var text = ["Date (mm)", "Garden {ids[0]}", "Garden {ids[1]}"].join(separator)
  var written = copy unread
  for line in lines {
    text.add("\n{march(line.day)}")
    for column, cell in [line.first, line.second] {
      if column == 1 and line.is_cut_short { break }
      text.add("{separator}{cell.written}")
      if cell.amount is some(amount) { written.record(ids[column], march(line.day), amount) }
    }
  }

  var confirmed = copy pair
  for (id, day) in [(1, 1), (1, 3), (2, 3)] { confirmed.set_confirmed(id, march(day), true) }

  var model = Merged { neighborhood: confirmed, added: 0, replaced: 0 }
  var listed = List<Change>(), ticked = Set<Change>()
  for garden in confirmed.gardens {
    for date in march(1).through(march(4)) {
      in_file = written.garden(garden.id)?.catch_on(date) else continue
      if garden.catch_on(date) is some(here) {
        if here == in_file { continue }
        change = Change { garden_id: garden.id, date, here, in_file }
        listed.push(change)
        if not [ticks.0, ticks.1, ticks.2][listed.size - 1] { continue }
        ticked.add(change)
        model.replaced += 1
      } else {
        model.added += 1
      }

      model.neighborhood.record(garden.id, date, in_file.amount)
    }
  }

  expect changes_in(confirmed, text) == listed
  expect merge(confirmed, text, ticked) == model
}

test "a tick counts only for the amounts that were listed" {
  stale = Change {
    garden_id: 1,
    date: march(1),
    here: Catch { amount: 4000 },
    in_file: Catch { amount: 50_000 },
  }

  expect merge(pair, "Date (mm),Garden 1\n2027-03-01,50\n", Set.of([stale])).neighborhood == pair
}

test "a sheet of empty cells leaves even a confirmation in place" {
  var confirmed = copy pair
  confirmed.set_confirmed(1, march(1), true)
  expect merge_all(confirmed, "Date (mm),Garden 1,Garden 2\n2027-03-01,,\n2027-03-02, ,\n")
    == Merged { neighborhood: confirmed, added: 0, replaced: 0 }
}

const trip = street([(24, 30, "2 - - 18/3")])

test "a cell that overlaps a reading here is skipped, even if a tick shortens that reading" {
  text = sheet_of([(3, "5"), (4, "18"), (5, "1")])
  expect changes_in(trip, text).map(it => (it.date, it.here.days, it.in_file.days))
    == [(march(4), 3, 1)]
  skipped: List<(Int, Date)> = [(1, march(3))]
  expect merge(trip, text, Set())
    == Merged { neighborhood: street([(24, 30, "2 - - 18/3 1")]), added: 1, replaced: 0, skipped }
  expect merge_all(trip, text)
    == Merged { neighborhood: street([(24, 30, "2 - - 18 1")]), added: 1, replaced: 1, skipped }
}

test "a change that would reach back to another reading is skipped, and not offered" {
  text = sheet_of([(4, "20 (4 days)")])
  expect changes_in(trip, text).is_empty()
  expect merge_all(trip, text)
    == Merged { neighborhood: trip, added: 0, replaced: 0, skipped: [(1, march(4))] }
}

// A stretch of days that ends in a reading, which covers the last `days` of them.
type Blanks = Int where 0 <= it <= 2
data Stretch { blanks: Blanks, days: Day, is_wet: Bool }

// Each reading's last day of March, and its catch.
fn lay_out(stretches: [Stretch]) -> Map<Int, Catch> {
  var laid = Map<Int, Catch>(), last = 0
  for stretch in stretches[..min(stretches.size, 5)] {
    last += stretch.blanks + stretch.days
    laid[last] = Catch { amount: if stretch.is_wet { 5000 } else { 0 }, days: stretch.days }
  }

  laid
}

fn place_with(readings: Map<Int, Catch>) -> Neighborhood {
  var place = copy unread
  for day, caught in readings { place.record(1, march(day), caught.amount, caught.days) }
  place
}

test "a sheet of long readings is merged as a plain model says" (
  ours: List<Stretch>,
  theirs: List<Stretch>,
  ticks_all: Bool,
) {
  (here, in_file) = (lay_out(ours), lay_out(theirs))
  var kept = copy here, skipped = List<(Int, Date)>(), listed = List<Date>()
  for day, cell in in_file {
    if here.any((last, it) => last != day and last > day - cell.days and day > last - it.days) {
      skipped.push((1, march(day)))
    } else if here.get(day) != cell {
      if here.has(day) { listed.push(march(day)) }
      if ticks_all or not here.has(day) { kept[day] = cell }
    }
  }

  (place, text) = (place_with(here), write_sheet(place_with(in_file).gardens, :millimeters))
  merged = if ticks_all { merge_all(place, text) } else { merge(place, text, Set()) }
  expect changes_in(place, text).map(change => change.date) == listed
  expect merged.neighborhood == place_with(kept) and merged.skipped == skipped
}
