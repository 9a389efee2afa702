// Writes readings as a CSV file, with a row for each day and a column for each garden.
import csv
import time { Date }
import ../amount { Unit }
import ../garden { Garden }

// The first heading names the unit, so that inches can't be read back as millimeters.
pub fn first_heading(unit: Unit) -> Text { "Date ({unit.symbol})" }

// Only days that have a reading get a row, and a blank is an empty cell. A long reading is written
// on its last day, and its other cells are empty too.
pub fn write_sheet(gardens: [Garden], unit: Unit) -> Text {
  var sheet = csv.Writer.for_people(',')
  sheet.write_row([first_heading(unit)] + gardens.map(garden => garden.name))

  var dates = List<Date>()
  for date in Set.of(gardens.flat_map(garden => garden.readings.keys())) { dates.push(date) }
  for date in dates.sorted() {
    sheet.write_row(["{date}"] + gardens.map(garden => cell_for(garden, date, unit)))
  }

  sheet.take_text()
}

fn cell_for(garden: Garden, date: Date, unit: Unit) -> Text {
  claim match garden.readings.get(date) {
    some(reading) if reading.days == 1 => result == unit.in_full(reading.amount)
    some(reading) => result == "{unit.in_full(reading.amount)} ({reading.days} days)"
    none => result.is_empty()
  }

  caught = garden.catch_on(date) else return ""
  number = unit.in_full(caught.amount)
  if caught.days == 1 { number } else { "{number} ({caught.days} days)" }
}
