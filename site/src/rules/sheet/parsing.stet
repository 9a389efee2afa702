// Reads a CSV file's cells, or says what's wrong with it. The readings that are here have no say.
import csv
import time { Date }
import unicode
import ../amount { Unit }
import ../garden { Catch }
import ../neighborhood { Neighborhood }
import ../period { DayCount, Period, advice_on_days, parse_days }
import ./writing { first_heading }

pub data SheetProblem { message: Text }

// What a file's filled cells say, by garden id and day.
pub data Sheet { unit: Unit, cells: Map<(Int, Date), Cell> }

pub data Cell { caught: Catch, row_number: Size }

pub fn Sheet.catch_for(self, garden_id: Int, date: Date) -> Catch? {
  @cells.get((garden_id, date))?.caught
}

pub fn read_sheet(place: Neighborhood, text: Str) -> Sheet fails SheetProblem {
  claim if succeeds
      and rows_of(text) returns rows
      and unit_of(rows[0].cells) returns unit
      and garden_ids(place, rows[0].cells) returns ids {
    result.unit == unit and result.is_read_from(rows[1..], ids)
  }

  rows = rows_of(text) catch problem {
    fail SheetProblem { message: "That isn't a CSV file: {problem}" }
  }

  if rows.is_empty() { fail SheetProblem { message: "That file is empty." } }
  unit = unit_of(rows[0].cells)
  ids = garden_ids(place, rows[0].cells)
  read_rows(rows[1..], ids, unit)
}

// `number` is what a spreadsheet shows beside the row, which counts blank lines too. Columns count
// from 0, which is the date's.
type Row { number: Size, cells: List<Text> }

fn rows_of(text: Str) -> List<Row> fails csv.ParseError {
  spec separator = separator_of(text)
  spec written = csv.table_of(csv.without_bom(text, true), separator)
  claim if succeeds { csv.has_same_cells(result.map(row => row.cells), written) }

  var reader = csv.reader(text, separator_of(text)), rows = List<Row>()
  while reader.next() {
    invariant rows.size <= written.size
      and csv.table_of(reader.remaining(), separator) == written[rows.size..]
    invariant csv.has_same_cells(rows.map(row => row.cells), written[..rows.size])

    rows.push(Row { number: reader.row_number, cells: reader.row })
  }

  rows
}

// The first heading has no separator in it, so the first one in the file is the one that follows
// it.
fn separator_of(text: Str) -> csv.Separator {
  for byte in text.bytes {
    match byte {
      ',' => return ','
      ';' => return ';'
      '\t' => return '\t'
      '|' => return '|'
      else => {}
    }
  }

  ','
}

fn unit_of(headings: [Text]) -> Unit fails SheetProblem {
  first = (headings.first() else "").trim()
  Unit.all.first_where(unit => first.equals_no_case_ascii(first_heading(unit)))
    else fail SheetProblem {
      message: "The first column has to be headed “Date (mm)” or “Date (in)”.",
    }
}

// Each column's garden. The date's column has none, and nor has one with no heading.
fn garden_ids(place: Neighborhood, headings: [Text]) -> List<Int?> fails SheetProblem {
  claim if succeeds {
    result.size == headings.size and every column, id in result {
      if column == 0 or unicode.trim(headings[column]).is_empty() {
        id is none
      } else {
        id is not none
          and place.garden_named(csv.unescape_formula(headings[column].trim()))?.id == id
      }
    }
  }

  var ids = List<Int?>()
  for column, heading in headings {
    if column == 0 or unicode.trim(heading).is_empty() {
      ids.push(none)
      continue
    }

    name = csv.unescape_formula(heading.trim())
    id = place.garden_named(name)?.id else fail SheetProblem {
      message: "There's no garden named “{name}”. Add it to the map first.",
    }

    if ids.has(id) { fail SheetProblem { message: "“{name}” has two columns." } }
    ids.push(id)
  }

  ids
}

fn read_rows(rows: [Row], ids: [Int?], unit: Unit) -> Sheet fails SheetProblem {
  claim if succeeds { result.unit == unit and result.is_read_from(rows, ids) }

  var sheet = Sheet { unit, cells: Map() }
  for done, row in rows {
    invariant sheet.unit == unit and sheet.has_only_cells_of(rows, ids)
    invariant sheet.has_every_cell_of(rows[..done], ids)

    if row.cells.all(cell => cell.is_blank()) { continue }
    sheet.add_row(row, ids) catch problem { fail problem_in(row.number, problem.message) }
  }

  // This waits for the last row, since a later cell may take the place of one that overlaps.
  sheet.refuse_if_it_overlaps_itself()
  sheet
}

fn problem_in(row_number: Size, message: Str) -> SheetProblem {
  SheetProblem { message: "Row {row_number}: {message}" }
}

// A filled cell takes the place of an earlier row's.
fn Sheet.add_row(edit self, row: Row, ids: [Int?]) fails SheetProblem {
  claim @unit == old @unit and every key, _ in old @cells { @cells.has(key) }
  claim every (id, date), cell in @cells {
    (old @cells).get((id, date)) == cell or gives(row, ids, @unit, id, date, cell.caught)
  }

  claim if succeeds { @has_every_cell_of([row], ids) }
  claim if succeeds { has_headings(row, ids) }

  // A decimal comma with no quotes round it would shift every later reading to the wrong garden.
  if row.cells.size > ids.size {
    fail SheetProblem { message: "there are more cells than columns." }
  }

  date = Date.parse(row.cells[0].trim())
    else fail SheetProblem { message: "write the date as 2027-03-01." }

  for column in 1..row.cells.size {
    invariant every done in 1..column {
      row.cells[done].is_blank() or (ids[done] is some(id) and @cells.has((id, date)))
    }

    written = row.cells[column]
    if written.is_blank() { continue }
    id = ids[column]
      else fail SheetProblem { message: "“{written}” is in a column with no heading." }
    if parse_cell(written, @unit) is some(caught) {
      @cells[(id, date)] = Cell { caught, row_number: row.number }
    }
  }
}

// Reads a cell such as "18" or "18 (3 days)".
fn parse_cell(cell: Str, unit: Unit) -> Catch? fails SheetProblem {
  claim cell.is_blank() == (succeeds and result is none)
  claim if succeeds and result is some(caught) and not cell.has('(') {
    caught.days == 1 and unit.parse(cell) == caught.amount
  }

  if cell.is_blank() { return none }
  (number, bracketed) = cell.cut('(')
  written = unit.parse(number) catch mistake {
    fail SheetProblem { message: "“{cell}”. {mistake.advice}" }
  }

  days: DayCount? = if bracketed is some(rest) { parse_bracketed(rest) } else { 1 }
  (some(amount), some(count)) = (written, days)
    else fail SheetProblem { message: "“{cell}”. Write it as 18 (3 days). {advice_on_days}" }
  Catch { amount, days: count }
}

// Reads what follows the opening bracket, as in "3 days)".
fn parse_bracketed(rest: Str) -> DayCount? {
  words = (try rest.trim().strip_suffix(")")).trim().lower_ascii()
  parse_days(try (words.strip_suffix("s") else words).strip_suffix("day"))
}

// A long reading mustn't reach back to another cell of its column, or off the calendar.
fn Sheet.refuse_if_it_overlaps_itself(self) fails SheetProblem {
  for (id, last), cell in @cells {
    days = cell.caught.days
    if days == 1 { continue }
    period = Period.ending(last, days)
      else fail problem_in(cell.row_number, "the calendar doesn't go back that far.")
    taken = period.dates().last_where(date => date != last and @cells.has((id, date))) else continue
    fail problem_in(
      cell.row_number,
      "a reading of {days} days covers {taken}, which has another in the same column.",
    )
  }
}

spec fn Sheet.is_read_from(self, rows: [Row], ids: [Int?]) -> Bool {
  @has_only_cells_of(rows, ids)
    and @has_every_cell_of(rows, ids)
    and every row in rows { has_headings(row, ids) }
}

// The row is for this date, and has this written in the column of the garden with this id.
spec fn gives(row: Row, ids: [Int?], unit: Unit, id: Int, date: Date, caught: Catch) -> Bool {
  any column in 1..min(row.cells.size, ids.size) {
    Date.parse(row.cells[0].trim()) == date
      and ids[column] == id
      and not row.cells[column].is_blank()
      and parse_cell(row.cells[column], unit) returns written
      and written == caught
  }
}

// Each catch was written in a filled cell, for that garden and day. So an empty cell gives
// nothing.
spec fn Sheet.has_only_cells_of(self, rows: [Row], ids: [Int?]) -> Bool {
  every (id, date), cell in @cells {
    any row in rows { gives(row, ids, @unit, id, date, cell.caught) }
  }
}

// No garden's filled cell is passed over. Where several rows fill the same one, one of them counts.
spec fn Sheet.has_every_cell_of(self, rows: [Row], ids: [Int?]) -> Bool {
  every row in rows {
    every id: Int {
      every date: Date {
        every caught: Catch {
          if gives(row, ids, @unit, id, date, caught) { @cells.has((id, date)) }
        }
      }
    }
  }
}

// Each filled cell after the date is in a garden's column.
spec fn has_headings(row: Row, ids: [Int?]) -> Bool {
  every column in 1..row.cells.size {
    row.cells[column].is_blank() or (column < ids.size and ids[column] is not none)
  }
}
