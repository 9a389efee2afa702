import json
import ./amount { Amount }
import ./helpers { away, march, named, street }

const pair = street([(10, 10, "5 - 0"), (20, 20, "- - 127")])
const unread = street([(10, 10, ""), (20, 20, "")])

// Merges a sheet with every change ticked.
fn merge_all(into: Neighborhood, text: Str) -> Merged {
  merge(into, text, Set.of(changes_in(into, text)))
}

fn problem_with(text: Str) -> Text {
  _ = merge_all(pair, text) catch problem { return problem.message }
  "none"
}

test "a blank is written as an empty cell, and a dry day as 0" {
  expect write(pair.gardens, :millimeters)
    == "Date (mm),Garden 1,Garden 2\r\n2027-03-01,5,\r\n2027-03-03,0,127\r\n"
  expect write(pair.gardens, :inches).ends_with("2027-03-03,0,5\r\n")
}

test "what's written reads back, with its blanks still blank" {
  expect merge_all(unread, write(pair.gardens, :millimeters))
    == Merged { neighborhood: pair, added: 3, replaced: 0 }
  expect merge_all(pair, write(pair.gardens, :inches))
    == Merged { neighborhood: pair, added: 0, replaced: 0 }
}

test "one neighbor's sheet adds and corrects their readings, and erases none" {
  merged = merge_all(pair, "date (mm);garden 1\n2027-03-01;\n2027-03-02;8,0\n2027-03-03;1\n;\n")
  expect merged == Merged {
    neighborhood: street([(10, 10, "5 8 1"), (20, 20, "- - 127")]),
    added: 1,
    replaced: 1,
  }
}

test "a name that looks like a formula is made safe, and still reads back" {
  var odd = copy pair
  odd.rename_garden(1, "=1+1, or so")
  expect not write(odd.gardens, :millimeters).contains("\"=1")
  expect merge_all(odd, write(odd.gardens, :millimeters)).neighborhood == odd
}

test "a file with a mistake is refused, and the mistake is named" {
  expect problem_with("") == "That file is empty."
  expect problem_with("Date,Garden 1\n").starts_with("The first column")
  expect problem_with("Date (mm),Zed\n").starts_with("There's no garden named “Zed”.")
  expect problem_with("Date (mm),Garden 1,garden 1\n") == "“garden 1” has two columns."
  expect problem_with("Date (mm),Garden 1\n3/1/27,4\n") == "Row 2: write the date as 2027-03-01."
  expect problem_with("Date (mm),Garden 1\n2027-03-01,4,5\n")
    == "Row 2: there are more cells than columns."
  expect problem_with("Date (mm),Garden 1\n2027-03-01,-4\n")
    == "Row 2: “-4”. Rain can't be less than 0."
}

test "no text makes it panic" (text: Text) {
  _ = problem_with(text)
  _ = problem_with("Date (mm),Garden 1\n{text}")
}

// With so few days and amounts, a generated sheet often repeats a day or what's already known.
table Filling | written: Str | amount: Amount? {
  empty       | ""           | none
  spaces      | "  "         | none
  quoted      | "\"\""       | none
  dry         | "0"          | 0
  wet         | "5"          | 5000
  wetter      | " 7.25"      | 7250
}

type Day = Int where 1 <= it <= 4
data Line { day: Day, first: Filling, second: Filling, is_cut_short: Bool }

test "a sheet fills blanks, lists what differs, and changes just what's ticked" (
  lines: List<Line>,
  is_swapped: Bool,
  has_semicolons: Bool,
  ticks: (Bool, Bool, Bool),
) {
  separator = if has_semicolons { ";" } else { "," }
  ids = if is_swapped { [2, 1] } else { [1, 2] }
  var text = ["Date (mm)", "Garden {ids[0]}", "Garden {ids[1]}"].join(separator)
  var written = copy unread
  for line in lines {
    text.add("\n{march(line.day)}")
    for column, cell in [line.first, line.second] {
      if column == 1 and line.is_cut_short { break }
      text.add("{separator}{cell.written}")
      if cell.amount is some(amount) { written.record(ids[column], march(line.day), amount) }
    }
  }

  var confirmed = copy pair
  for (id, day) in [(1, 1), (1, 3), (2, 3)] { confirmed.set_confirmed(id, march(day), true) }

  var model = Merged { neighborhood: confirmed, added: 0, replaced: 0 }
  var listed = List<Change>(), ticked = Set<Change>()
  for garden in confirmed.gardens {
    for date in march(1).through(march(4)) {
      in_file = written.garden(garden.id)?.catch_on(date) else continue
      if garden.catch_on(date) is some(here) {
        if here == in_file { continue }
        change = Change { garden_id: garden.id, date, here, in_file }
        listed.push(change)
        if not [ticks.0, ticks.1, ticks.2][listed.size - 1] { continue }
        ticked.add(change)
        model.replaced += 1
      } else {
        model.added += 1
      }

      model.neighborhood.record(garden.id, date, in_file.amount)
    }
  }

  expect changes_in(confirmed, text) == listed
  expect merge(confirmed, text, ticked) == model
}

test "a tick counts only for the amounts that were listed" {
  stale = Change {
    garden_id: 1,
    date: march(1),
    here: Catch { amount: 4000 },
    in_file: Catch { amount: 50_000 },
  }

  expect merge(pair, "Date (mm),Garden 1\n2027-03-01,50\n", Set.of([stale])).neighborhood == pair
}

test "a later row that agrees with what's here leaves nothing to ask" {
  expect changes_in(pair, "Date (in),Garden 1\n2027-03-01,2\n2027-03-01,0.197\n").is_empty()
}

test "a sheet of empty cells leaves even a confirmation in place" {
  var confirmed = copy pair
  confirmed.set_confirmed(1, march(1), true)
  expect merge_all(confirmed, "Date (mm),Garden 1,Garden 2\n2027-03-01,,\n2027-03-02, ,\n")
    == Merged { neighborhood: confirmed, added: 0, replaced: 0 }
}

test "any readings are read back as they were written" (days: List<(Day, Amount?, Amount?)>) {
  var filled = copy unread
  for (day, first, second) in days {
    filled.record(1, march(day), first)
    filled.record(2, march(day), second)
  }

  expect merge_all(unread, write(filled.gardens, :millimeters)).neighborhood == filled
  expect merge_all(filled, write(filled.gardens, :inches)).neighborhood == filled
  expect changes_in(filled, write(filled.gardens, each(Unit.all))).is_empty()
}

// Whether the pair's sheet still reads back once a garden has this name, if it may have it.
fn reads_back_with(name: Str) -> Bool {
  var named = copy pair, empty = copy unread
  named.rename_garden(1, name) catch _ { return true }
  empty.rename_garden(1, name) catch _ { return true }
  merged = merge_all(empty, write(named.gardens, :millimeters)) catch _ { return false }
  merged.neighborhood == named
}

test "a sheet reads back whatever a garden is called" (name: Text) { expect reads_back_with(name) }

test "a sheet reads back when a name has separators or quotes in it" {
  expect reads_back_with(
    each("a;b;c;d", "a\tb\tc\td", "a|b|c|d", `"Jo", Al`, "'=1", "'Tis", "-", "Date (in)")
  )
}

test "a sheet reads back when a name looks like rows of another sheet" {
  expect reads_back_with(";;\n;\n;")
}

test "cells may be split by commas, semicolons, tabs or bars" {
  text = `"Date (mm)"_Garden 1_Garden 2` + "\n2027-03-01_5\n2027-03-03_\"0,0\"_127\n"
  expect merge_all(unread, text.replace("_", each(",", ";", "\t", "|"))).neighborhood == pair
}

test "a trace of rain isn't passed on as a dry day in a sheet of inches" {
  var trace_only = copy unread
  trace_only.record(1, march(1), 10)
  expect write(trace_only.gardens, :inches).ends_with("2027-03-01,0.001,\r\n")
}

test "a mistake's row has the number that a spreadsheet shows, counting blank lines" {
  (before, between) = (each(0..=2), each(0..=2))
  text = "\n".repeat(before) + "Date (mm),Garden 1\n" + "\n".repeat(between) + "2027-03-01,-4\n"
  expect problem_with(text).starts_with("Row {before + between + 2}: ")
}

test "a number with too many decimals is told so" {
  expect problem_with("Date (in),Garden 1\n2027-03-01,0.0625\n").contains("three decimals")
}

const trip = street([(24, 30, "2 - - 18/3")])

// A sheet with these cells for the first garden, each on its day of March.
fn sheet_of(cells: [(Int, Str)]) -> Text {
  "Date (mm),Garden 1\n" + cells.map(((day, cell)) => "{march(day)},{cell}\n").join("")
}

test "a long reading is written on its last day, and reads back" {
  place = away("2 - - 18/3")
  expect write(place.gardens, :millimeters).lines()[1..] == [
    "2027-03-01,2,2,2,2",
    "2027-03-02,,4,4,4",
    "2027-03-03,,6,6,6",
    "2027-03-04,18 (3 days),8,8,8",
  ]

  expect merge_all(away("", others: ""), write(place.gardens, :millimeters)).neighborhood == place
  own = write(place.gardens, each(Unit.all))
  expect changes_in(place, own).is_empty()
  expect merge_all(place, own) == Merged { neighborhood: place, added: 0, replaced: 0 }
}

test "the days are read as people write them, and a bad number of them is refused" {
  expect parse_cell(each("1,5 (3 days)", " 1.5(3days) ", "1.5 ( 3 Days )"), :millimeters)
    == Catch { amount: 1500, days: 3 }
  expect parse_cell("2 (1 day)", :inches) == Catch { amount: 50_800 }
  for bad in ["18 (32 days)", "18 (0 days)", "18 (1.5 days)", "18 (-3 days)", "18 (3", "(3 days)"] {
    expect problem_with(sheet_of([(1, "2"), (4, bad)])).starts_with("Row 3: “{bad}”. Write it as")
  }

  expect problem_with(sheet_of([(4, "2001 (3 days)")])).starts_with("Row 2: ")
  expect problem_with("Date (mm),Garden 1\n0000-01-02,5 (3 days)\n").starts_with("Row 2: the cal")
}

test "a sheet that overlaps itself is refused, unless a later row mends that" {
  expect problem_with(sheet_of([(3, "5"), (4, "18"), (4, "18 (3 days)"), (4, "")]))
    == "Row 4: a reading of 3 days covers 2027-03-03, which has another in the same column."
  expect problem_with(sheet_of([(4, "18 (3 days)"), (2, "5 (2 days)")])).starts_with("Row 2: ")
  expect problem_with(sheet_of([(4, "18 (3 days)"), (3, "5"), (4, "18")])) == "none"
}

test "a cell that overlaps a reading here is skipped, even if a tick shortens that reading" {
  text = sheet_of([(3, "5"), (4, "18"), (5, "1")])
  expect changes_in(trip, text).map(it => (it.date, it.here.days, it.in_file.days))
    == [(march(4), 3, 1)]
  skipped: List<(Int, Date)> = [(1, march(3))]
  expect merge(trip, text, Set())
    == Merged { neighborhood: street([(24, 30, "2 - - 18/3 1")]), added: 1, replaced: 0, skipped }
  expect merge_all(trip, text)
    == Merged { neighborhood: street([(24, 30, "2 - - 18 1")]), added: 1, replaced: 1, skipped }
}

test "a change that would reach back to another reading is skipped, and not offered" {
  text = sheet_of([(4, "20 (4 days)")])
  expect changes_in(trip, text).is_empty()
  expect merge_all(trip, text)
    == Merged { neighborhood: trip, added: 0, replaced: 0, skipped: [(1, march(4))] }
}

// A stretch of days that ends in a reading, which covers the last `days` of them.
type Blanks = Int where 0 <= it <= 2
data Stretch { blanks: Blanks, days: Day, is_wet: Bool }

// Each reading's last day of March, and its catch.
fn lay_out(stretches: [Stretch]) -> Map<Int, Catch> {
  var laid = Map<Int, Catch>(), last = 0
  for stretch in stretches[..min(stretches.size, 5)] {
    last += stretch.blanks + stretch.days
    laid[last] = Catch { amount: if stretch.is_wet { 5000 } else { 0 }, days: stretch.days }
  }

  laid
}

fn place_with(readings: Map<Int, Catch>) -> Neighborhood {
  var place = copy unread
  for day, caught in readings { place.record(1, march(day), caught.amount, caught.days) }
  place
}

test "a sheet of long readings is merged as a plain model says" (
  ours: List<Stretch>,
  theirs: List<Stretch>,
  ticks_all: Bool,
) {
  (here, in_file) = (lay_out(ours), lay_out(theirs))
  var kept = copy here, skipped = List<(Int, Date)>(), listed = List<Date>()
  for day, cell in in_file {
    if here.any((last, it) => last != day and last > day - cell.days and day > last - it.days) {
      skipped.push((1, march(day)))
    } else if here.get(day) != cell {
      if here.has(day) { listed.push(march(day)) }
      if ticks_all or not here.has(day) { kept[day] = cell }
    }
  }

  (place, text) = (place_with(here), write(place_with(in_file).gardens, :millimeters))
  merged = if ticks_all { merge_all(place, text) } else { merge(place, text, Set()) }
  expect changes_in(place, text).map(change => change.date) == listed
  expect merged.neighborhood == place_with(kept) and merged.skipped == skipped
}

fn ann_and_bo(ann: Str, bo: Str) -> Neighborhood {
  named(street([(10, 10, ann), (20, 20, bo)]), ["Ann", "Bo"])
}

test "an empty column is ignored, and one with a reading but no heading is refused" {
  place = ann_and_bo("", "")
  expect merge_all(place, "Date (mm),Ann,\n2027-03-02,5,\n").neighborhood == ann_and_bo("- 5", "")
  expect merge_all(place, "Date (mm),Ann,,Bo,,\n2027-03-03,1,,2,,\n").neighborhood
    == ann_and_bo("- - 1", "- - 2")
  expect merge_all(place, "Date (mm),Ann,\n2027-03-04,4,5\n") fails SheetProblem {
    message: "Row 2: “5” is in a column with no heading.",
  }

  expect merge_all(place, "Date (mm),Ann,\n2027-03-04,4,,\n") fails SheetProblem {
    message: "Row 2: there are more cells than columns.",
  }
}

type Position = Int where 1 <= it <= 3
type Blank = Filling where it.amount is none

fn sheet_from(rows: [List<Text>]) -> Text { rows.map(row => row.join(",") + "\n").join("") }

test "blank columns anywhere after the dates change nothing, until a cell of one is filled" (
  lines: List<Line>,
  blanks: List<(Position, Blank, Blank)>,
  filled_line: u8,
  stray: Filling,
) {
  var rows: List<List<Text>> = [["Date (mm)", "Garden 1", "Garden 2"]]
  for line in lines {
    rows.push(["{march(line.day)}", line.first.written, line.second.written])
  }

  plain = sheet_from(rows)
  for (position, heading, cell) in blanks {
    for i, edit row in rows {
      row.insert(position, if i == 0 { heading.written } else { cell.written })
    }
  }

  expect changes_in(pair, sheet_from(rows)) == changes_in(pair, plain)
  expect merge_all(pair, sheet_from(rows)) == merge_all(pair, plain)

  if blanks.last() is some((position, _, _)) and not lines.is_empty() and stray.amount is not none {
    row = 1 + Int(filled_line) % lines.size
    rows[row][position] = stray.written
    expect problem_with(sheet_from(rows)).starts_with("Row {row + 1}: ")
  }
}

test "a column with no heading never goes to a garden, even one that an old save left nameless" {
  nameless = json.decode<Neighborhood>(json.encode(pair).replace("Garden 2", ""))
  expect merge_all(nameless, "Date (mm),Garden 1,\n2027-03-04,4,5\n") fails SheetProblem { .. }
}
