import json
import ../helpers as rules { march, neighbors }
import ./comparing { changes_in }
import ./helpers { Filling, Line, merge_all, pair, sheet_of, unread }

fn problem_with(text: Str) -> Text {
  _ = merge_all(pair, text) catch problem { return problem.message }
  "none"
}

test "a file with a mistake is refused, and the mistake is named" {
  expect problem_with("") == "That file is empty."
  expect problem_with("Date,Garden 1\n").starts_with("The first column")
  expect problem_with("Date (mm),Zed\n").starts_with("There's no garden named “Zed”.")
  expect problem_with("Date (mm),Garden 1,garden 1\n") == "“garden 1” has two columns."
  expect problem_with("Date (mm),Garden 1\n3/1/27,4\n") == "Row 2: write the date as 2027-03-01."
  expect problem_with("Date (mm),Garden 1\n2027-03-01,4,5\n")
    == "Row 2: there are more cells than columns."
  expect problem_with("Date (mm),Garden 1\n2027-03-01,-4\n")
    == "Row 2: “-4”. Rain can't be less than 0."
}

test "no text makes it panic" (text: Text) {
  _ = problem_with(text)
  _ = problem_with("Date (mm),Garden 1\n{text}")
}

test "cells may be split by commas, semicolons, tabs or bars" {
  text = `"Date (mm)"_Garden 1_Garden 2` + "\n2027-03-01_5\n2027-03-03_\"0,0\"_127\n"
  expect merge_all(unread, text.replace("_", each(",", ";", "\t", "|"))).neighborhood == pair
}

test "a mistake's row has the number that a spreadsheet shows, counting blank lines" {
  (before, between) = (each(0..=2), each(0..=2))
  text = "\n".repeat(before) + "Date (mm),Garden 1\n" + "\n".repeat(between) + "2027-03-01,-4\n"
  expect problem_with(text).starts_with("Row {before + between + 2}: ")
}

test "a number with too many decimals is told so" {
  expect problem_with("Date (in),Garden 1\n2027-03-01,0.0625\n").contains("three decimals")
}

test "the days are read as people write them, and a bad number of them is refused" {
  expect parse_cell(each("1,5 (3 days)", " 1.5(3days) ", "1.5 ( 3 Days )"), :millimeters)
    == Catch { amount: 1500, days: 3 }
  expect parse_cell("2 (1 day)", :inches) == Catch { amount: 50_800 }
  for bad in ["18 (32 days)", "18 (0 days)", "18 (1.5 days)", "18 (-3 days)", "18 (3", "(3 days)"] {
    expect problem_with(sheet_of([(1, "2"), (4, bad)])).starts_with("Row 3: “{bad}”. Write it as")
  }

  expect problem_with(sheet_of([(4, "2001 (3 days)")])).starts_with("Row 2: ")
  expect problem_with("Date (mm),Garden 1\n0000-01-02,5 (3 days)\n").starts_with("Row 2: the cal")
}

test "a sheet that overlaps itself is refused, unless a later row mends that" {
  expect problem_with(sheet_of([(3, "5"), (4, "18"), (4, "18 (3 days)"), (4, "")]))
    == "Row 4: a reading of 3 days covers 2027-03-03, which has another in the same column."
  expect problem_with(sheet_of([(4, "18 (3 days)"), (2, "5 (2 days)")])).starts_with("Row 2: ")
  expect problem_with(sheet_of([(4, "18 (3 days)"), (3, "5"), (4, "18")])) == "none"
}

test "an empty column is ignored, and one with a reading but no heading is refused" {
  place = neighbors(["", ""])
  expect merge_all(place, "Date (mm),Ann,\n2027-03-02,5,\n").neighborhood == neighbors(["- 5", ""])
  expect merge_all(place, "Date (mm),Ann,,Bo,,\n2027-03-03,1,,2,,\n").neighborhood
    == neighbors(["- - 1", "- - 2"])
  expect merge_all(place, "Date (mm),Ann,\n2027-03-04,4,5\n") fails SheetProblem {
    message: "Row 2: “5” is in a column with no heading.",
  }

  expect merge_all(place, "Date (mm),Ann,\n2027-03-04,4,,\n") fails SheetProblem {
    message: "Row 2: there are more cells than columns.",
  }
}

type Position = Int where 1 <= it <= 3
type Blank = Filling where it.amount is none

fn sheet_from(rows: [List<Text>]) -> Text { rows.map(row => row.join(",") + "\n").join("") }

test "blank columns anywhere after the dates change nothing, until a cell of one is filled" (
  lines: List<Line>,
  blanks: List<(Position, Blank, Blank)>,
  filled_line: u8,
  stray: Filling,
) {
  var rows: List<List<Text>> = [["Date (mm)", "Garden 1", "Garden 2"]]
  for line in lines {
    rows.push(["{march(line.day)}", line.first.written, line.second.written])
  }

  plain = sheet_from(rows)
  for (position, heading, cell) in blanks {
    for i, edit row in rows {
      row.insert(position, if i == 0 { heading.written } else { cell.written })
    }
  }

  expect changes_in(pair, sheet_from(rows)) == changes_in(pair, plain)
  expect merge_all(pair, sheet_from(rows)) == merge_all(pair, plain)

  if blanks.last() is some((position, _, _)) and not lines.is_empty() and stray.amount is not none {
    row = 1 + Int(filled_line) % lines.size
    rows[row][position] = stray.written
    expect problem_with(sheet_from(rows)).starts_with("Row {row + 1}: ")
  }
}

test "a column with no heading never goes to a garden, even one that an old save left nameless" {
  nameless = json.decode<Neighborhood>(json.encode(pair).replace("Garden 2", ""))
  expect merge_all(nameless, "Date (mm),Garden 1,\n2027-03-04,4,5\n") fails SheetProblem { .. }
}
