// Readings as a CSV file, with a row for each day and a column for each garden.
import csv
import time { Date }
import ./amount { Amount, Unit }
import ./garden { Garden }
import ./neighborhood { Neighborhood, have_same_map }

pub data SheetProblem { message: Text }

// The first heading names the unit, so that inches can't be read back as millimeters.
fn first_heading(unit: Unit) -> Text { "Date ({unit.symbol})" }

// Only days that have a reading get a row, and a blank is an empty cell.
pub fn write(gardens: [Garden], unit: Unit) -> Text {
  var sheet = csv.Writer.for_people(',')
  sheet.write_row([first_heading(unit)] + gardens.map(garden => garden.name))

  var dates = List<Date>()
  for date in Set.of(gardens.flat_map(garden => garden.readings.keys())) { dates.push(date) }
  for date in dates.sorted() {
    sheet.write_row(["{date}"] + gardens.map(garden => cell_for(garden, date, unit)))
  }

  sheet.take_text()
}

fn cell_for(garden: Garden, date: Date, unit: Unit) -> Text {
  claim match garden.amount_on(date) {
    some(amount) => result == unit.in_full(amount)
    none => result.is_empty()
  }

  garden.amount_on(date).map(amount => unit.in_full(amount)) else ""
}

// A reading that's here, and the other amount that a file has for it.
pub data Change { garden_id: Int, date: Date, here: Amount, in_file: Amount }

// The readings that the file would change, which are the ones to ask about.
pub fn changes_in(place: Neighborhood, text: Str) -> List<Change> fails SheetProblem {
  claim if succeeds and read_sheet(place, text) returns sheet {
    (every change in result {
      any garden in place.gardens { sheet.change_to(garden, change.date) == change }
    })
      and (every garden in place.gardens {
        every date: Date {
          if sheet.change_to(garden, date) is some(change) { result.has(change) }
        }
      })
  }

  sheet = read_sheet(place, text)
  place.gardens.flat_map(garden => sheet.changes_to(garden))
}

pub data Merged { neighborhood: Neighborhood, added: Int, replaced: Int }

// Adds the file's new readings, and makes just those of its changes that were ticked. An empty cell
// erases nothing, so each neighbor can send in a sheet that has only their own readings.
pub fn merge(into: Neighborhood, text: Str, ticked: Set<Change>) -> Merged fails SheetProblem {
  claim if succeeds { have_same_map(result.neighborhood.gardens, into.gardens) }

  // Whatever the file holds, no reading is erased.
  claim if succeeds {
    every position, garden in result.neighborhood.gardens {
      every date: Date {
        if into.gardens[position].readings.has(date) { garden.readings.has(date) }
      }
    }
  }

  // A reading keeps its amount and its confirmation, unless just that change to it was ticked.
  claim if succeeds {
    every position, garden in result.neighborhood.gardens {
      every date: Date {
        if into.gardens[position].readings.get(date) is some(was) {
          garden.readings.get(date) == was
            or (garden.amount_on(date) is some(in_file)
              and ticked.has(Change { garden_id: garden.id, date, here: was.amount, in_file }))
        }
      }
    }
  }

  claim if succeeds and read_sheet(into, text) returns sheet {
    every position, garden in result.neighborhood.gardens {
      every date: Date {
        is_merged(garden, into.gardens[position], date, sheet, ticked)
      }
    }
  }

  read_sheet(into, text).merge_into(into, ticked)
}

// What a file's filled cells say, by garden id and day.
type Sheet { unit: Unit, amounts: Map<(Int, Date), Amount> }

fn Sheet.change_to(self, garden: Garden, date: Date) -> Change? {
  claim match (garden.amount_on(date), @amounts.get((garden.id, date))) {
    (some(here), some(in_file)) if @unit.in_full(here) != @unit.in_full(in_file) => result
      == Change { garden_id: garden.id, date, here, in_file }
    else => result is none
  }

  (here, in_file) = (try garden.amount_on(date), try @amounts.get((garden.id, date)))

  // An inch's three places are coarser than what's saved, so this compares as the file would.
  if @unit.in_full(here) == @unit.in_full(in_file) { return none }
  Change { garden_id: garden.id, date, here, in_file }
}

fn Sheet.changes_to(self, garden: Garden) -> List<Change> {
  claim every change in result { @change_to(garden, change.date) == change }
  claim every date: Date {
    if @change_to(garden, date) is some(change) { result.has(change) }
  }

  garden.readings.keys().sorted().filter_map(date => @change_to(garden, date))
}

// A blank or a ticked reading has what the file gives for that garden and day, if anything. Any
// other reading is as it was.
spec fn is_merged(now: Garden, was: Garden, date: Date, sheet: Sheet, ticked: Set<Change>) -> Bool {
  is_ticked = sheet.change_to(was, date) is some(change) and ticked.has(change)
  if is_ticked or not was.readings.has(date) {
    now.amount_on(date) == sheet.amounts.get((was.id, date))
  } else {
    now.readings.get(date) == was.readings.get(date)
  }
}

fn Sheet.merge_into(self, place: Neighborhood, ticked: Set<Change>) -> Merged {
  claim have_same_map(result.neighborhood.gardens, place.gardens)
  claim every position, garden in result.neighborhood.gardens {
    every date: Date {
      is_merged(garden, place.gardens[position], date, self, ticked)
    }
  }

  var merged = Merged { neighborhood: place, added: 0, replaced: 0 }
  for (id, date), amount in @amounts {
    invariant have_same_map(merged.neighborhood.gardens, place.gardens)
    invariant every position, garden in merged.neighborhood.gardens {
      was = place.gardens[position]
      every day: Date {
        if _rest.has((was.id, day)) {
          garden.readings.get(day) == was.readings.get(day)
        } else {
          is_merged(garden, was, day, self, ticked)
        }
      }
    }

    garden = place.garden(id) else continue
    if not garden.readings.has(date) {
      merged.added += 1
    } else if @change_to(garden, date) is some(change) and ticked.has(change) {
      merged.replaced += 1
    } else {
      continue
    }

    merged.neighborhood.record(id, date, amount) catch _ { continue }
  }

  merged
}

fn read_sheet(place: Neighborhood, text: Str) -> Sheet fails SheetProblem {
  claim if succeeds
      and csv.rows(text, separator_of(text)) returns rows
      and unit_of(rows[0]) returns unit
      and garden_ids(place, rows[0][1..]) returns ids {
    result.unit == unit and result.comes_from(rows[1..], ids) and result.covers(rows[1..], ids)
  }

  rows = csv.rows(text, separator_of(text)) catch problem {
    fail SheetProblem { message: "That isn't a CSV file: {problem}" }
  }

  headings = rows.first() else fail SheetProblem { message: "That file is empty." }
  unit = unit_of(headings)
  ids = garden_ids(place, headings[1..])
  read_rows(rows[1..], row_numbers(text)[1..], ids, unit)
}

// The first heading has no separator in it, so the first one in the file is the one that follows
// it.
fn separator_of(text: Str) -> csv.Separator {
  for byte in text.bytes {
    match byte {
      ',' => return ','
      ';' => return ';'
      '\t' => return '\t'
      '|' => return '|'
      else => {}
    }
  }

  ','
}

// The numbers that a spreadsheet shows beside the rows. They count blank lines, which aren't rows.
fn row_numbers(text: Str) -> List<Size> {
  var reader = csv.reader(text, separator_of(text)), numbers = List<Size>()
  while (reader.next() catch _ { panic("the text has been read once") }) {
    numbers.push(reader.row_number)
  }

  numbers
}

// The row is for this date, and has this amount written in the column of the garden with this id.
spec fn gives(row: [Text], ids: [Int], unit: Unit, id: Int, date: Date, amount: Amount) -> Bool {
  any column in 1..min(row.size, ids.size + 1) {
    Date.parse(row[0].trim()) == date
      and ids[column - 1] == id
      and not row[column].is_blank()
      and unit.parse(row[column]) returns written
      and written == amount
  }
}

// Each amount was written in a filled cell, for that garden and day. So an empty cell gives
// nothing.
spec fn Sheet.comes_from(self, rows: [List<Text>], ids: [Int]) -> Bool {
  every (id, date), amount in @amounts {
    any row in rows { gives(row, ids, @unit, id, date, amount) }
  }
}

// No filled cell is passed over. Where several rows fill the same one, one of them counts.
spec fn Sheet.covers(self, rows: [List<Text>], ids: [Int]) -> Bool {
  every row in rows {
    every id: Int {
      every date: Date {
        every amount: Amount {
          if gives(row, ids, @unit, id, date, amount) { @amounts.has((id, date)) }
        }
      }
    }
  }
}

fn read_rows(rows: [List<Text>], numbers: [Size], ids: [Int], unit: Unit) -> Sheet
    fails SheetProblem {
  claim if succeeds {
    result.unit == unit and result.comes_from(rows, ids) and result.covers(rows, ids)
  }

  var sheet = Sheet { unit, amounts: Map() }
  for index, row in rows {
    invariant sheet.unit == unit and sheet.comes_from(rows, ids)
    invariant sheet.covers(rows[..index], ids)

    if row.all(cell => cell.is_blank()) { continue }
    sheet.add_row(row, ids) catch problem {
      fail SheetProblem { message: "Row {numbers[index]}: {problem.message}" }
    }
  }

  sheet
}

fn unit_of(headings: [Text]) -> Unit fails SheetProblem {
  first = (headings.first() else "").trim()
  Unit.all.first_where(unit => first.equals_no_case_ascii(first_heading(unit)))
    else fail SheetProblem {
      message: "The first column has to be headed “Date (mm)” or “Date (in)”.",
    }
}

fn garden_ids(place: Neighborhood, names: [Text]) -> List<Int> fails SheetProblem {
  claim if succeeds {
    result.size == names.size and every column, id in result {
      place.garden_named(csv.unescape_formula(names[column].trim()))?.id == id
    }
  }

  var ids = List<Int>()
  for heading in names {
    name = csv.unescape_formula(heading.trim())
    id = place.garden_named(name)?.id else fail SheetProblem {
      message: "There's no garden named “{name}”. Add it to the map first.",
    }

    if ids.has(id) { fail SheetProblem { message: "“{name}” has two columns." } }
    ids.push(id)
  }

  ids
}

// A filled cell takes the place of an earlier row's.
fn Sheet.add_row(edit self, row: [Text], ids: [Int]) fails SheetProblem {
  claim @unit == old @unit and every key, _ in old @amounts { @amounts.has(key) }
  claim every (id, date), amount in @amounts {
    (old @amounts).get((id, date)) == amount or gives(row, ids, @unit, id, date, amount)
  }

  claim if succeeds { @covers([row], ids) }

  // A decimal comma with no quotes round it would shift every later reading to the wrong garden.
  if row.size > ids.size + 1 {
    fail SheetProblem { message: "there are more cells than columns." }
  }

  date = Date.parse(row[0].trim())
    else fail SheetProblem { message: "write the date as 2027-03-01." }

  for column, cell in row[1..] {
    invariant every done in 0..column {
      row[done + 1].is_blank() or @amounts.has((ids[done], date))
    }

    written = @unit.parse(cell) catch mistake {
      fail SheetProblem { message: "“{cell}”. {mistake.advice}" }
    }

    if written is some(amount) { @amounts[(ids[column], date)] = amount }
  }
}
