import ./helpers { street }

const pair = street([(10, 10, "5 - 0"), (20, 20, "- - 127")])
const unread = street([(10, 10, ""), (20, 20, "")])

fn problem_with(text: Str) -> Text {
  _ = merge(pair, text) catch problem { return problem.message }
  "none"
}

test "a blank is written as an empty cell, and a dry day as 0" {
  expect write(pair.gardens, :millimeters)
    == "Date (mm),Garden 1,Garden 2\r\n2027-03-01,5,\r\n2027-03-03,0,127\r\n"
  expect write(pair.gardens, :inches).ends_with("2027-03-03,0,5\r\n")
}

test "what's written reads back, with its blanks still blank" {
  expect merge(unread, write(pair.gardens, :millimeters))
    == Merged { neighborhood: pair, added: 3, replaced: 0 }
  expect merge(pair, write(pair.gardens, :inches))
    == Merged { neighborhood: pair, added: 0, replaced: 0 }
}

test "one neighbor's sheet adds and corrects their readings, and erases none" {
  merged = merge(pair, "date (mm);garden 1\n2027-03-01;\n2027-03-02;8,0\n2027-03-03;1\n;\n")
  expect merged == Merged {
    neighborhood: street([(10, 10, "5 8 1"), (20, 20, "- - 127")]),
    added: 1,
    replaced: 1,
  }
}

test "a name that looks like a formula is made safe, and still reads back" {
  var odd = copy pair
  odd.rename_garden(1, "=1+1, or so")
  expect not write(odd.gardens, :millimeters).contains("\"=1")
  expect merge(odd, write(odd.gardens, :millimeters)).neighborhood == odd
}

test "a file with a mistake is refused, and the mistake is named" {
  expect problem_with("") == "That file is empty."
  expect problem_with("Date,Garden 1\n").starts_with("The first column")
  expect problem_with("Date (mm),Zed\n").starts_with("There's no garden named “Zed”.")
  expect problem_with("Date (mm),Garden 1,garden 1\n") == "“garden 1” has two columns."
  expect problem_with("Date (mm),Garden 1\n3/1/27,4\n") == "Row 2: write the date as 2027-03-01."
  expect problem_with("Date (mm),Garden 1\n2027-03-01,4,5\n")
    == "Row 2: there are more cells than columns."
  expect problem_with("Date (mm),Garden 1\n2027-03-01,-4\n")
    == "Row 2: “-4”. Rain can't be less than 0."
}

test "no text makes it panic" (text: Text) {
  _ = problem_with(text)
  _ = problem_with("Date (mm),Garden 1\n{text}")
}
