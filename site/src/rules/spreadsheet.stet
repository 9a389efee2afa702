// Readings as a CSV file, with a row for each day and a column for each garden.
import csv
import time { Date }
import ./amount { Amount, Unit }
import ./garden { Garden }
import ./neighborhood { Neighborhood, have_same_map }

pub data SheetProblem { message: Text }

// The first heading names the unit, so that inches can't be read back as millimeters.
fn first_heading(unit: Unit) -> Text { "Date ({unit.symbol})" }

// Only days that have a reading get a row, and a blank is an empty cell.
pub fn write(gardens: [Garden], unit: Unit) -> Text {
  var sheet = csv.Writer.for_people(',')
  sheet.write_row([first_heading(unit)] + gardens.map(garden => garden.name))

  var dates = List<Date>()
  for date in Set.of(gardens.flat_map(garden => garden.readings.keys())) { dates.push(date) }
  for date in dates.sorted() {
    sheet.write_row(["{date}"] + gardens.map(garden => cell_for(garden, date, unit)))
  }

  sheet.take_text()
}

fn cell_for(garden: Garden, date: Date, unit: Unit) -> Text {
  claim match garden.amount_on(date) {
    some(amount) => result == unit.in_full(amount)
    none => result.is_empty()
  }

  garden.amount_on(date).map(amount => unit.in_full(amount)) else ""
}

// The readings in the file take the place of any that differ. An empty cell erases nothing, so each
// neighbor can send in a sheet that has only their own readings.
pub data Merged { neighborhood: Neighborhood, added: Int, replaced: Int }

pub fn merge(into: Neighborhood, text: Str) -> Merged fails SheetProblem {
  claim if succeeds { have_same_map(result.neighborhood.gardens, into.gardens) }

  // Whatever the file holds, no reading is erased.
  claim if succeeds {
    every position, garden in result.neighborhood.gardens {
      every date: Date {
        if into.gardens[position].readings.has(date) { garden.readings.has(date) }
      }
    }
  }

  // A reading keeps its amount and its confirmation unless it was ticked, and none can be yet.
  claim if succeeds {
    every position, garden in result.neighborhood.gardens {
      every date: Date {
        was = into.gardens[position].readings.get(date)
        was is none or garden.readings.get(date) == was
      }
    }
  }

  // Whatever changes was written in the file, for that garden and day. So an empty cell leaves a
  // blank as a blank, and a reading as it was. And what's written is taken in.
  claim if succeeds
      and csv.rows(text, separator_of(text)) returns rows
      and unit_of(rows[0]) returns unit
      and garden_ids(into, rows[0][1..]) returns ids {
    changes_come_from(rows[1..], ids, unit, result.neighborhood.gardens, into.gardens)
      and are_taken_in(rows[1..], ids, unit, result.neighborhood.gardens)
  }

  rows = csv.rows(text, separator_of(text)) catch problem {
    fail SheetProblem { message: "That isn't a CSV file: {problem}" }
  }

  headings = rows.first() else fail SheetProblem { message: "That file is empty." }
  unit = unit_of(headings)
  ids = garden_ids(into, headings[1..])
  merge_rows(into, rows[1..], row_numbers(text)[1..], ids, unit)
}

// The first heading has no separator in it, so the first one in the file is the one that follows
// it.
fn separator_of(text: Str) -> csv.Separator {
  for byte in text.bytes {
    match byte {
      ',' => return ','
      ';' => return ';'
      '\t' => return '\t'
      '|' => return '|'
      else => {}
    }
  }

  ','
}

// The numbers that a spreadsheet shows beside the rows. They count blank lines, which aren't rows.
fn row_numbers(text: Str) -> List<Size> {
  var reader = csv.reader(text, separator_of(text)), numbers = List<Size>()
  while (reader.next() catch _ { panic("the text has been read once") }) {
    numbers.push(reader.row_number)
  }

  numbers
}

// The row is for this date, and has this amount written in the column of the garden with this id.
spec fn gives(row: [Text], ids: [Int], unit: Unit, id: Int, date: Date, amount: Amount) -> Bool {
  any column in 1..min(row.size, ids.size + 1) {
    Date.parse(row[0].trim()) == date
      and ids[column - 1] == id
      and not row[column].is_blank()
      and unit.parse(row[column]) returns written
      and written == amount
  }
}

spec fn changes_come_from(
  rows: [List<Text>],
  ids: [Int],
  unit: Unit,
  now: [Garden],
  before: [Garden],
) -> Bool {
  have_same_map(now, before) and every position, garden in now {
    every date: Date {
      garden.readings.get(date) == before[position].readings.get(date)
        or (garden.amount_on(date) is some(amount)
          and any row in rows { gives(row, ids, unit, garden.id, date, amount) })
    }
  }
}

// If a row gives an amount for a garden and a day, the garden has it, to the file's three places.
// Where several rows do, it has one of theirs.
spec fn are_taken_in(rows: [List<Text>], ids: [Int], unit: Unit, gardens: [Garden]) -> Bool {
  every garden in gardens {
    every row in rows {
      every date: Date {
        every amount: Amount {
          if gives(row, ids, unit, garden.id, date, amount) {
            agrees_with_a_row(rows, ids, unit, garden, date)
          }
        }
      }
    }
  }
}

spec fn agrees_with_a_row(
  rows: [List<Text>],
  ids: [Int],
  unit: Unit,
  garden: Garden,
  date: Date,
) -> Bool {
  garden.amount_on(date) is some(kept) and any row in rows {
    any amount: Amount {
      gives(row, ids, unit, garden.id, date, amount)
        and (kept == amount or unit.in_full(kept) == unit.in_full(amount))
    }
  }
}

fn merge_rows(
  into: Neighborhood,
  rows: [List<Text>],
  numbers: [Size],
  ids: [Int],
  unit: Unit,
) -> Merged fails SheetProblem {
  claim if succeeds {
    changes_come_from(rows, ids, unit, result.neighborhood.gardens, into.gardens)
  }

  claim if succeeds { are_taken_in(rows, ids, unit, result.neighborhood.gardens) }

  var merged = Merged { neighborhood: into, added: 0, replaced: 0 }
  for index, row in rows {
    invariant changes_come_from(rows, ids, unit, merged.neighborhood.gardens, into.gardens)
    invariant are_taken_in(rows[..index], ids, unit, merged.neighborhood.gardens)

    if row.all(cell => cell.is_blank()) { continue }
    merged.add_row(row, ids, unit) catch problem {
      fail SheetProblem { message: "Row {numbers[index]}: {problem.message}" }
    }
  }

  merged
}

fn unit_of(headings: [Text]) -> Unit fails SheetProblem {
  first = (headings.first() else "").trim()
  Unit.all.first_where(unit => first.equals_no_case_ascii(first_heading(unit)))
    else fail SheetProblem {
      message: "The first column has to be headed “Date (mm)” or “Date (in)”.",
    }
}

fn garden_ids(place: Neighborhood, names: [Text]) -> List<Int> fails SheetProblem {
  claim if succeeds {
    result.size == names.size and every column, id in result {
      place.garden_named(csv.unescape_formula(names[column].trim()))?.id == id
    }
  }

  var ids = List<Int>()
  for heading in names {
    name = csv.unescape_formula(heading.trim())
    id = place.garden_named(name)?.id else fail SheetProblem {
      message: "There's no garden named “{name}”. Add it to the map first.",
    }

    if ids.has(id) { fail SheetProblem { message: "“{name}” has two columns." } }
    ids.push(id)
  }

  ids
}

fn Merged.add_row(edit self, row: [Text], ids: [Int], unit: Unit) fails SheetProblem {
  claim changes_come_from([row], ids, unit, @neighborhood.gardens, old @neighborhood.gardens)
  claim if succeeds { are_taken_in([row], ids, unit, @neighborhood.gardens) }

  // A decimal comma with no quotes round it would shift every later reading to the wrong garden.
  if row.size > ids.size + 1 {
    fail SheetProblem { message: "there are more cells than columns." }
  }

  date = Date.parse(row[0].trim())
    else fail SheetProblem { message: "write the date as 2027-03-01." }

  for column, cell in row[1..] {
    invariant changes_come_from([row], ids, unit, @neighborhood.gardens, old @neighborhood.gardens)
    invariant every garden in @neighborhood.gardens {
      every done in 0..column {
        if ids[done] == garden.id and not row[done + 1].is_blank() {
          agrees_with_a_row([row], ids, unit, garden, date)
        }
      }
    }

    written = unit.parse(cell) catch mistake {
      fail SheetProblem { message: "“{cell}”. {mistake.advice}" }
    }

    amount = written else continue
    match @neighborhood.garden(ids[column])?.amount_on(date) {
      none => @added += 1
      // An inch's three places are coarser than what's saved, so this compares as the file would.
      some(known) if unit.in_full(known) == unit.in_full(amount) => continue
      some(_) => @replaced += 1
    }

    @neighborhood.record(ids[column], date, amount)
  }
}
