import ../amount { Amount }
import ../helpers as rules { away, march }
import ./comparing { changes_in }
import ./helpers { Day, merge_all, pair, unread }
import ./merging { Merged }

test "a blank is written as an empty cell, and a dry day as 0" {
  expect write_sheet(pair.gardens, :millimeters)
    == "Date (mm),Garden 1,Garden 2\r\n2027-03-01,5,\r\n2027-03-03,0,127\r\n"
  expect write_sheet(pair.gardens, :inches).ends_with("2027-03-03,0,5\r\n")
}

test "what's written reads back, with its blanks still blank" {
  expect merge_all(unread, write_sheet(pair.gardens, :millimeters))
    == Merged { neighborhood: pair, added: 3, replaced: 0 }
  expect merge_all(pair, write_sheet(pair.gardens, :inches))
    == Merged { neighborhood: pair, added: 0, replaced: 0 }
}

test "a name that looks like a formula is made safe, and still reads back" {
  var odd = copy pair
  odd.rename_garden(1, "=1+1, or so")
  expect not write_sheet(odd.gardens, :millimeters).contains("\"=1")
  expect merge_all(odd, write_sheet(odd.gardens, :millimeters)).neighborhood == odd
}

test "any readings are read back as they were written" (days: List<(Day, Amount?, Amount?)>) {
  var filled = copy unread
  for (day, first, second) in days {
    filled.record(1, march(day), first)
    filled.record(2, march(day), second)
  }

  expect merge_all(unread, write_sheet(filled.gardens, :millimeters)).neighborhood == filled
  expect merge_all(filled, write_sheet(filled.gardens, :inches)).neighborhood == filled
  expect changes_in(filled, write_sheet(filled.gardens, each(Unit.all))).is_empty()
}

// Whether the pair's sheet still reads back once a garden has this name, if it may have it.
fn reads_back_with(name: Str) -> Bool {
  var named = copy pair, empty = copy unread
  named.rename_garden(1, name) catch _ { return true }
  empty.rename_garden(1, name) catch _ { return true }
  merged = merge_all(empty, write_sheet(named.gardens, :millimeters)) catch _ { return false }
  merged.neighborhood == named
}

test "a sheet reads back whatever a garden is called" (name: Text) { expect reads_back_with(name) }

test "a sheet reads back when a name has separators or quotes in it" {
  expect reads_back_with(
    each("a;b;c;d", "a\tb\tc\td", "a|b|c|d", `"Jo", Al`, "'=1", "'Tis", "-", "Date (in)")
  )
}

test "a sheet reads back when a name looks like rows of another sheet" {
  expect reads_back_with(";;\n;\n;")
}

test "a trace of rain isn't passed on as a dry day in a sheet of inches" {
  var trace_only = copy unread
  trace_only.record(1, march(1), 10)
  expect write_sheet(trace_only.gardens, :inches).ends_with("2027-03-01,0.001,\r\n")
}

test "a long reading is written on its last day, and reads back" {
  place = away("2 - - 18/3")
  expect write_sheet(place.gardens, :millimeters).lines()[1..] == [
    "2027-03-01,2,2,2,2",
    "2027-03-02,,4,4,4",
    "2027-03-03,,6,6,6",
    "2027-03-04,18 (3 days),8,8,8",
  ]

  expect merge_all(away("", others: ""), write_sheet(place.gardens, :millimeters)).neighborhood
    == place
  own = write_sheet(place.gardens, each(Unit.all))
  expect changes_in(place, own).is_empty()
  expect merge_all(place, own) == Merged { neighborhood: place, added: 0, replaced: 0 }
}
