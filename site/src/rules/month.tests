import ./helpers { february, march, street }

const row = street([(20, 30, "4 10 - 1"), (40, 30, "5 - - 0"), (60, 30, "6 20 - 2"), (80, 5, "")])

test "a month has its own days, and its record ends at the last reading" {
  leap_day = Date.of(2028, 2, 29) else panic("2028 is a leap year")
  expect whole_month(leap_day.with_day(3)) == leap_day.with_day(1).through(leap_day)
  expect month_on_record(row.gardens, march(20)) == [march(1), march(2), march(3), march(4)]
  expect month_on_record(row.gardens, leap_day).is_empty()
}

test "a month's total runs to today, or to a later reading, and never into another month" {
  new_year = Date.of(2028, 1, 1) else panic("that's a date")
  last_december = Date.of(2026, 12, 31) else panic("that's a date")
  expect month_to_date(row.gardens, march(1), march(9)) == march(1).through(march(9))
  expect month_to_date(row.gardens, march(20), march(2)) == march(1).through(march(4))
  expect month_to_date(row.gardens, march(1), last_december) == march(1).through(march(4))
  expect month_to_date(row.gardens, march(1), new_year) == march(1).through(march(31))
  expect month_to_date([], march(1), new_year) == march(1).through(march(31))
  expect month_to_date(row.gardens, new_year, march(9)).is_empty()
}

test "covered days count in how far a month plays and is totaled" {
  alone = street([(24, 30, "24/3")]).gardens
  expect month_on_record(alone, february(1)) == whole_month(february(1))
  expect month_to_date(alone, february(1), february(10)) == whole_month(february(1))
}
