import ./helpers { march, street }

const row = street([(20, 30, "4 10 - 1"), (40, 30, "5 - - 90"), (60, 30, "6 20 - 1")])
const made = checks.check_all(row.gardens, totals.whole_month(march(1)))

test "a day's average leaves out its blanks" {
  days = overview_of(row.gardens, made, march(9))
  expect days[..3].map(day => day.average) == [some(5000), some(15_000), none]
  expect days.filter(day => day.has_flag).map(day => day.date) == [march(4)]
}

test "the wettest trusted reading isn't the flagged one" {
  expect wettest_trusted(row.gardens, made, march(9)) == 20_000
}
