import ./helpers { march, street }

const row = street([(20, 30, "4 10 - 1"), (40, 30, "5 - - 0"), (60, 30, "6 20 - 2"), (80, 5, "")])

fn total(position: Int, last_day: Int) -> Total? {
  total_of(row.gardens, row.gardens[position], month_through(march(last_day)))
}

test "a garden with no blanks has the sum of its readings" {
  expect total(0, 2) == Total { depth: 14_000, days_read: 2, days_filled: 0, days_unknown: 0 }
}

test "a blank is filled from the neighbors, and a day that nobody read is counted as unknown" {
  expect total(1, 4) == Total { depth: 20_000, days_read: 2, days_filled: 1, days_unknown: 1 }
}

test "a garden that was never read has no total" { expect total(3, 4) is none }

test "the tarp of the totals has no dry bump where a day was missed" {
  tarp = tarp_over(row, month_through(march(2))) else panic("there are readings")
  expect [20, 40, 60].map(x => tarp.at(Spot { x, y: 30 })) == [14_000, 20_000, 26_000]
}

test "a month has its own days, and its record ends at the last reading" {
  leap_day = Date.of(2028, 2, 29) else panic("2028 is a leap year")
  expect whole_month(leap_day.with_day(3)) == leap_day.with_day(1).through(leap_day)
  expect month_on_record(row.gardens, march(20)) == [march(1), march(2), march(3), march(4)]
  expect month_on_record(row.gardens, leap_day).is_empty()
}

test "a month's total runs to today, or to a later reading, and never into another month" {
  new_year = Date.of(2028, 1, 1) else panic("that's a date")
  last_december = Date.of(2026, 12, 31) else panic("that's a date")
  expect month_to_date(row.gardens, march(1), march(9)) == march(1).through(march(9))
  expect month_to_date(row.gardens, march(20), march(2)) == march(1).through(march(4))
  expect month_to_date(row.gardens, march(1), last_december) == march(1).through(march(4))
  expect month_to_date(row.gardens, march(1), new_year) == march(1).through(march(31))
  expect month_to_date([], march(1), new_year) == march(1).through(march(31))
  expect month_to_date(row.gardens, new_year, march(9)).is_empty()
}

test "a blank is filled with the tarp over its own garden, and not with the day's average" {
  // These are the hooks in tarp.tests, where the sag at 30, 30 is worked out by hand.
  uneven = street([(20, 30, "2 -"), (30, 30, "- -"), (60, 30, "10 -")]).gardens
  expect rain_on(uneven, uneven[1], march(1)) == 2265
  expect rain_on(uneven, uneven[1], march(2)) is none
}
