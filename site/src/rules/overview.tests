import ./helpers { away, march, street }

const row = street([(20, 30, "4 10 - 1"), (40, 30, "5 - - 90"), (60, 30, "6 20 - 1")])
const made = checks.check_all(row.gardens, month.whole_month(march(1)))

test "a day's average leaves out its blanks" {
  days = overview_of(row.gardens, made, march(9))
  expect days[..3].map(day => day.average) == [some(5000), some(15_000), none]
  expect days.filter(day => day.has_flag).map(day => day.date) == [march(4)]
}

test "the wettest trusted reading isn't the flagged one" {
  expect wettest_trusted(row.gardens, made, march(9)) == 20_000
}

test "a long reading is in no day's average or scale, and its flag is on each of its days" {
  gardens = away("2 - - 180/3").gardens
  days = overview_of(gardens, checks.check_all(gardens, month.whole_month(march(1))), march(1))
  expect days[..4].map(day => day.average) == [2000, 4000, 6000, 8000]
  expect days.filter(day => day.has_flag).map(day => day.date) == march(2).through(march(4))
  expect wettest_trusted(gardens, [], march(1)) == 8000
}
