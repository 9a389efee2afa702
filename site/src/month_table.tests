import test_tabs { BrowserTab, css }
import ./helpers { open_street }

with test_tabs

fn table_rows(tab: BrowserTab) -> List<Text> {
  tab.texts(css(".month tbody tr", showing: "Garden"))
}

test "the table has each garden's total, wettest first, with blanks filled and owned up to" {
  tab = open_street([(20, 30, "4 10 1"), (40, 30, "5 - 0"), (60, 30, "6 20 2"), (5, 5, "")])
  expect table_rows(tab) == [
    "Garden 3 28.0 mm 3 of 3 Too soon",
    "Garden 2 ≈20.0 mm 2 of 3 Too soon",
    "Garden 1 15.0 mm 3 of 3 Too soon",
    "Garden 4 No readings 0 of 3 Too soon",
  ]
}

test "a gauge that runs low stands out" {
  steady = "10 10 10 10 10 - 10"
  tab = open_street([(48, 32, "7 7 6 7 7 - 7"), (8, 32, steady), (88, 32, steady)])
  expect table_rows(tab)[2] == "Garden 1 41.0+ mm 6 of 7 70%"
  expect tab.texts(css(".leans")) == ["70%"]
}

test "a day's bar leads to its reading" {
  tab = open_street([(20, 30, "4 10"), (40, 30, "5 - 0"), (60, 30, "6 20")])
  expect tab.attribute(css("[title='Mar 2: 10.0 mm'] i"), "style") == "height: 50%;"
  tab.click(css("[title='Mar 2: 20.0 mm']"))
  expect tab.is_focused("Garden 3") and tab.value("Garden 3") == "20"
}
