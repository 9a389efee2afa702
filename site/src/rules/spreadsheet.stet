// Readings as a CSV file, with a row for each day and a column for each garden.
import csv
import time { Date }
import unicode
import ./amount { Unit }
import ./garden { Catch, Garden }
import ./neighborhood { Neighborhood, have_same_map }
import ./period { DayCount, Period, advice_on_days, parse_days }

pub data SheetProblem { message: Text }

// The first heading names the unit, so that inches can't be read back as millimeters.
fn first_heading(unit: Unit) -> Text { "Date ({unit.symbol})" }

// Only days that have a reading get a row, and a blank is an empty cell. A long reading is written
// on its last day, and its other cells are empty too.
pub fn write(gardens: [Garden], unit: Unit) -> Text {
  var sheet = csv.Writer.for_people(',')
  sheet.write_row([first_heading(unit)] + gardens.map(garden => garden.name))

  var dates = List<Date>()
  for date in Set.of(gardens.flat_map(garden => garden.readings.keys())) { dates.push(date) }
  for date in dates.sorted() {
    sheet.write_row(["{date}"] + gardens.map(garden => cell_for(garden, date, unit)))
  }

  sheet.take_text()
}

fn cell_for(garden: Garden, date: Date, unit: Unit) -> Text {
  claim match garden.readings.get(date) {
    some(reading) if reading.days == 1 => result == unit.in_full(reading.amount)
    some(reading) => result == "{unit.in_full(reading.amount)} ({reading.days} days)"
    none => result.is_empty()
  }

  caught = garden.catch_on(date) else return ""
  number = unit.in_full(caught.amount)
  if caught.days == 1 { number } else { "{number} ({caught.days} days)" }
}

// Reads a cell such as "18" or "18 (3 days)".
fn parse_cell(cell: Str, unit: Unit) -> Catch? fails SheetProblem {
  claim cell.is_blank() == (succeeds and result is none)
  claim if succeeds and result is some(caught) and not cell.has('(') {
    caught.days == 1 and unit.parse(cell) == caught.amount
  }

  if cell.is_blank() { return none }
  (number, bracketed) = cell.cut('(')
  written = unit.parse(number) catch mistake {
    fail SheetProblem { message: "“{cell}”. {mistake.advice}" }
  }

  days: DayCount? = if bracketed is some(rest) { parse_bracketed(rest) } else { 1 }
  (some(amount), some(count)) = (written, days)
    else fail SheetProblem { message: "“{cell}”. Write it as 18 (3 days). {advice_on_days}" }
  Catch { amount, days: count }
}

// Reads what follows the opening bracket, as in "3 days)".
fn parse_bracketed(rest: Str) -> DayCount? {
  words = (try rest.trim().strip_suffix(")")).trim().lower_ascii()
  parse_days(try (words.strip_suffix("s") else words).strip_suffix("day"))
}

// A reading that's here, and the other amount or number of days that a file has for it.
pub data Change { garden_id: Int, date: Date, here: Catch, in_file: Catch }

// The readings that the file would change, which are the ones to ask about.
pub fn changes_in(place: Neighborhood, text: Str) -> List<Change> fails SheetProblem {
  claim if succeeds and read_sheet(place, text) returns sheet {
    (every change in result {
      any garden in place.gardens { sheet.change_to(garden, change.date) == change }
    })
      and (every garden in place.gardens {
        every date: Date {
          if sheet.change_to(garden, date) is some(change) { result.has(change) }
        }
      })
  }

  sheet = read_sheet(place, text)
  place.gardens.flat_map(garden => sheet.changes_to(garden))
}

// `skipped` has the garden's id and the day of each cell that overlaps a reading which was here
// already, under another date.
pub data Merged {
  neighborhood: Neighborhood,
  added: Int,
  replaced: Int,
  skipped: List<(Int, Date)> = [],
}

// Adds the file's new readings, and makes just those of its changes that were ticked. An empty cell
// erases nothing, so each neighbor can send in a sheet that has only their own readings.
pub fn merge(into: Neighborhood, text: Str, ticked: Set<Change>) -> Merged fails SheetProblem {
  claim if succeeds { have_same_map(result.neighborhood.gardens, into.gardens) }

  // Whatever the file holds, no reading is erased.
  claim if succeeds {
    every position, garden in result.neighborhood.gardens {
      every date: Date {
        if into.gardens[position].readings.has(date) { garden.readings.has(date) }
      }
    }
  }

  // A reading keeps its amount, days and confirmation, unless just that change to it was ticked.
  claim if succeeds {
    every position, garden in result.neighborhood.gardens {
      every date: Date {
        if into.gardens[position].readings.get(date) is some(was) {
          garden.readings.get(date) == was
            or (garden.catch_on(date) is some(in_file)
              and into.gardens[position].catch_on(date) is some(here)
              and ticked.has(Change { garden_id: garden.id, date, here, in_file }))
        }
      }
    }
  }

  claim if succeeds and read_sheet(into, text) returns sheet {
    every position, garden in result.neighborhood.gardens {
      every date: Date {
        is_merged(garden, into.gardens[position], date, sheet, ticked)
      }
    }
  }

  // No cell is skipped in silence, or for no reason.
  claim if succeeds and read_sheet(into, text) returns sheet {
    sheet.has_skipped_just(result.skipped, into)
  }

  read_sheet(into, text).merge_into(into, ticked)
}

// What a file's filled cells say, by garden id and day.
type Sheet { unit: Unit, cells: Map<(Int, Date), Cell> }

type Cell { caught: Catch, row_number: Size }

fn Sheet.catch_for(self, garden_id: Int, date: Date) -> Catch? {
  @cells.get((garden_id, date))?.caught
}

// A cell is skipped if it overlaps a reading that the garden already has under another date.
fn Sheet.skips(self, garden: Garden, date: Date) -> Bool {
  @catch_for(garden.id, date) is some(caught) and not garden.can_take(date, caught.days)
}

spec fn Sheet.has_skipped_just(self, skipped: [(Int, Date)], place: Neighborhood) -> Bool {
  every id: Int {
    every date: Date {
      skipped.has((id, date)) == (place.garden(id) is some(garden) and @skips(garden, date))
    }
  }
}

fn Sheet.change_to(self, garden: Garden, date: Date) -> Change? {
  claim match (garden.catch_on(date), @catch_for(garden.id, date)) {
    (some(here), some(in_file)) if not @skips(garden, date) => {
      is_alike =
        here.days == in_file.days and @unit.in_full(here.amount) == @unit.in_full(in_file.amount)
      result == if is_alike { none } else { Change { garden_id: garden.id, date, here, in_file } }
    }
    else => result is none
  }

  (here, in_file) = (try garden.catch_on(date), try @catch_for(garden.id, date))

  // An inch's three places are coarser than what's saved, so this compares as the file would.
  is_same_amount = @unit.in_full(here.amount) == @unit.in_full(in_file.amount)
  if (is_same_amount and here.days == in_file.days) or @skips(garden, date) { return none }
  Change { garden_id: garden.id, date, here, in_file }
}

fn Sheet.changes_to(self, garden: Garden) -> List<Change> {
  claim every change in result { @change_to(garden, change.date) == change }
  claim every date: Date {
    if @change_to(garden, date) is some(change) { result.has(change) }
  }

  dates = garden.readings.keys().sorted()
  prove every date: Date {
    if @change_to(garden, date) is some(change) { dates.has(date) and change.date == date }
  }

  dates.filter_map(date => @change_to(garden, date))
}

// A blank or a ticked reading has what the file gives for that garden and day, if anything. Any
// other day is as it was, and so is one whose cell is skipped.
spec fn is_merged(now: Garden, was: Garden, date: Date, sheet: Sheet, ticked: Set<Change>) -> Bool {
  is_ticked = sheet.change_to(was, date) is some(change) and ticked.has(change)
  if is_ticked or not (was.readings.has(date) or sheet.skips(was, date)) {
    now.catch_on(date) == sheet.catch_for(was.id, date)
  } else {
    now.readings.get(date) == was.readings.get(date)
  }
}

fn Sheet.merge_into(self, place: Neighborhood, ticked: Set<Change>) -> Merged {
  claim have_same_map(result.neighborhood.gardens, place.gardens)
  claim every position, garden in result.neighborhood.gardens {
    every date: Date {
      is_merged(garden, place.gardens[position], date, self, ticked)
    }
  }

  claim @has_skipped_just(result.skipped, place)

  var merged = Merged { neighborhood: place, added: 0, replaced: 0 }
  for (id, date), cell in @cells {
    invariant every other: Int {
      every day: Date {
        merged.skipped.has((other, day))
          == (not _rest.has((other, day)) and place.garden(other) is some(it) and @skips(it, day))
      }
    }

    invariant have_same_map(merged.neighborhood.gardens, place.gardens)
    invariant every position, garden in merged.neighborhood.gardens {
      was = place.gardens[position]
      every day: Date {
        if _rest.has((was.id, day)) {
          garden.readings.get(day) == was.readings.get(day)
        } else {
          is_merged(garden, was, day, self, ticked)
        }
      }
    }

    garden = place.garden(id) else continue
    if @skips(garden, date) {
      merged.skipped.push((id, date))
      continue
    }

    if not garden.readings.has(date) {
      merged.added += 1
    } else if @change_to(garden, date) is some(change) and ticked.has(change) {
      merged.replaced += 1
    } else {
      continue
    }

    merged.neighborhood.record(id, date, cell.caught.amount, cell.caught.days) catch _ {
      panic("the cell overlaps neither another cell nor what was here")
    }
  }

  merged
}

fn read_sheet(place: Neighborhood, text: Str) -> Sheet fails SheetProblem {
  claim if succeeds
      and rows_of(text) returns rows
      and unit_of(rows[0].cells) returns unit
      and garden_ids(place, rows[0].cells) returns ids {
    result.unit == unit
      and result.has_only_cells_of(rows[1..], ids)
      and result.has_every_cell_of(rows[1..], ids)
      and every row in rows[1..] { has_headings(row, ids) }
  }

  rows = rows_of(text) catch problem {
    fail SheetProblem { message: "That isn't a CSV file: {problem}" }
  }

  headings = rows.first()?.cells else fail SheetProblem { message: "That file is empty." }
  unit = unit_of(headings)
  ids = garden_ids(place, headings)
  read_rows(rows[1..], ids, unit)
}

// `number` is what a spreadsheet shows beside the row, which counts blank lines too. Columns count
// from 0, which is the date's.
type Row { number: Size, cells: List<Text> }

fn rows_of(text: Str) -> List<Row> fails csv.ParseError {
  spec separator = separator_of(text)
  spec written = csv.table_of(csv.without_bom(text, true), separator)
  claim if succeeds { csv.has_same_cells(result.map(row => row.cells), written) }

  var reader = csv.reader(text, separator_of(text)), rows = List<Row>()
  while reader.next() {
    invariant reader.separator_byte() == separator and not reader.is_exact()
    invariant rows.size <= written.size
      and csv.table_of(reader.remaining(), separator) == written[rows.size..]
    invariant csv.has_same_cells(rows.map(row => row.cells), written[..rows.size])

    rows.push(Row { number: reader.row_number, cells: reader.row })
  }

  rows
}

// The first heading has no separator in it, so the first one in the file is the one that follows
// it.
fn separator_of(text: Str) -> csv.Separator {
  for byte in text.bytes {
    match byte {
      ',' => return ','
      ';' => return ';'
      '\t' => return '\t'
      '|' => return '|'
      else => {}
    }
  }

  ','
}

fn unit_of(headings: [Text]) -> Unit fails SheetProblem {
  first = (headings.first() else "").trim()
  Unit.all.first_where(unit => first.equals_no_case_ascii(first_heading(unit)))
    else fail SheetProblem {
      message: "The first column has to be headed “Date (mm)” or “Date (in)”.",
    }
}

// Each column's garden. The date's column has none, and nor has one with no heading.
fn garden_ids(place: Neighborhood, headings: [Text]) -> List<Int?> fails SheetProblem {
  claim if succeeds {
    result.size == headings.size and every column, id in result {
      if column == 0 or unicode.trim(headings[column]).is_empty() {
        id is none
      } else {
        id is not none
          and place.garden_named(csv.unescape_formula(headings[column].trim()))?.id == id
      }
    }
  }

  var ids = List<Int?>()
  for column, heading in headings {
    if column == 0 or unicode.trim(heading).is_empty() {
      ids.push(none)
      continue
    }

    name = csv.unescape_formula(heading.trim())
    id = place.garden_named(name)?.id else fail SheetProblem {
      message: "There's no garden named “{name}”. Add it to the map first.",
    }

    if ids.has(id) { fail SheetProblem { message: "“{name}” has two columns." } }
    ids.push(id)
  }

  ids
}

fn read_rows(rows: [Row], ids: [Int?], unit: Unit) -> Sheet fails SheetProblem {
  claim if succeeds { result.unit == unit and result.has_only_cells_of(rows, ids) }
  claim if succeeds { result.has_every_cell_of(rows, ids) }
  claim if succeeds {
    every row in rows { has_headings(row, ids) }
  }

  var sheet = Sheet { unit, cells: Map() }
  for done, row in rows {
    invariant sheet.unit == unit and sheet.has_only_cells_of(rows, ids)
    invariant sheet.has_every_cell_of(rows[..done], ids)
    invariant every earlier in rows[..done] { has_headings(earlier, ids) }

    if row.cells.all(cell => cell.is_blank()) { continue }
    sheet.add_row(row, ids) catch problem { fail problem_in(row.number, problem.message) }
  }

  // This waits for the last row, since a later cell may take the place of one that overlaps.
  sheet.refuse_if_it_overlaps_itself()
  sheet
}

fn problem_in(row_number: Size, message: Str) -> SheetProblem {
  SheetProblem { message: "Row {row_number}: {message}" }
}

// A filled cell takes the place of an earlier row's.
fn Sheet.add_row(edit self, row: Row, ids: [Int?]) fails SheetProblem {
  claim @unit == old @unit and every key, _ in old @cells { @cells.has(key) }
  claim every (id, date), cell in @cells {
    (old @cells).get((id, date)) == cell or gives(row, ids, @unit, id, date, cell.caught)
  }

  claim if succeeds { @has_every_cell_of([row], ids) }
  claim if succeeds { has_headings(row, ids) }

  // A decimal comma with no quotes round it would shift every later reading to the wrong garden.
  if row.cells.size > ids.size {
    fail SheetProblem { message: "there are more cells than columns." }
  }

  date = Date.parse(row.cells[0].trim())
    else fail SheetProblem { message: "write the date as 2027-03-01." }

  for column in 1..row.cells.size {
    invariant every done in 1..column {
      row.cells[done].is_blank() or (ids[done] is some(id) and @cells.has((id, date)))
    }

    written = row.cells[column]
    if written.is_blank() { continue }
    id = ids[column]
      else fail SheetProblem { message: "“{written}” is in a column with no heading." }
    if parse_cell(written, @unit) is some(caught) {
      @cells[(id, date)] = Cell { caught, row_number: row.number }
    }
  }
}

// A long reading mustn't reach back to another cell of its column, or off the calendar.
fn Sheet.refuse_if_it_overlaps_itself(self) fails SheetProblem {
  for (id, last), cell in @cells {
    days = cell.caught.days
    if days == 1 { continue }
    period = Period.ending(last, days)
      else fail problem_in(cell.row_number, "the calendar doesn't go back that far.")
    taken = period.dates().last_where(date => date != last and @cells.has((id, date))) else continue
    fail problem_in(
      cell.row_number,
      "a reading of {days} days covers {taken}, which has another in the same column.",
    )
  }
}

// The row is for this date, and has this written in the column of the garden with this id.
spec fn gives(row: Row, ids: [Int?], unit: Unit, id: Int, date: Date, caught: Catch) -> Bool {
  any column in 1..min(row.cells.size, ids.size) {
    Date.parse(row.cells[0].trim()) == date
      and ids[column] == id
      and not row.cells[column].is_blank()
      and parse_cell(row.cells[column], unit) returns written
      and written == caught
  }
}

// Each catch was written in a filled cell, for that garden and day. So an empty cell gives
// nothing.
spec fn Sheet.has_only_cells_of(self, rows: [Row], ids: [Int?]) -> Bool {
  every (id, date), cell in @cells {
    any row in rows { gives(row, ids, @unit, id, date, cell.caught) }
  }
}

// No garden's filled cell is passed over. Where several rows fill the same one, one of them counts.
spec fn Sheet.has_every_cell_of(self, rows: [Row], ids: [Int?]) -> Bool {
  every row in rows {
    every id: Int {
      every date: Date {
        every caught: Catch {
          if gives(row, ids, @unit, id, date, caught) { @cells.has((id, date)) }
        }
      }
    }
  }
}

// Each filled cell after the date is in a garden's column.
spec fn has_headings(row: Row, ids: [Int?]) -> Bool {
  every column in 1..row.cells.size {
    row.cells[column].is_blank() or (column < ids.size and ids[column] is not none)
  }
}
