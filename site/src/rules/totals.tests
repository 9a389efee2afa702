import ./helpers { away, away_over_the_months_end, february, march, street }
import ./month { month_through, whole_month }

const row = street([(20, 30, "4 10 - 1"), (40, 30, "5 - - 0"), (60, 30, "6 20 - 2"), (80, 5, "")])

fn total(position: Int, last_day: Int) -> Total? {
  total_of(row.gardens, row.gardens[position], month_through(march(last_day)))
}

test "a garden with no blanks has the sum of its readings" {
  expect total(0, 2) == Total { depth: 14_000, days_covered: 2, days_filled: 0, days_unknown: 0 }
}

test "a blank is filled from the neighbors, and a day that nobody read is counted as unknown" {
  expect total(1, 4) == Total { depth: 20_000, days_covered: 2, days_filled: 1, days_unknown: 1 }
}

test "a garden that was never read has no total" { expect total(3, 4) is none }

test "the tarp of the totals has no dry bump where a day was missed" {
  tarp = tarp_over(row, month_through(march(2))) else panic("there are readings")
  expect [20, 40, 60].map(x => tarp.at(Spot { x, y: 30 })) == [14_000, 20_000, 26_000]
}

test "a blank is filled with the tarp over its own garden, and not with the day's average" {
  // These are the hooks in tarp.tests, where the sag at 30, 30 is worked out by hand.
  uneven = street([(20, 30, "2 -"), (30, 30, "- -"), (60, 30, "10 -")]).gardens
  expect rain_on(uneven, uneven[1], march(1)) == 2265
  expect rain_on(uneven, uneven[1], march(2)) is none
}

// A garden's month so far on each of the first four days, leaving flags aside.
fn running(place: Neighborhood, position: Int = 0) -> Text {
  march(1)
    .through(march(4))
    .filter_map(day => total_of(place.gardens, place.gardens[position], month_through(day)))
    .map(total => total.text(:millimeters, false))
    .join(" ")
}

test "a catch is shared as the tarps show, and is exact once all its days are in" {
  expect running(away("2 - - 18/3")) == "2.0 ≈6.0 ≈12.0 20.0"
  expect running(away("2 - - 27/3")) == "2.0 ≈8.0 ≈17.0 29.0"
  expect running(away("2 - - 18/3", others: "2 0 6 0")) == "2.0 ≈2.0 ≈20.0 20.0"
}

test "a catch is shared equally if a day has no tarp, or if all of them show 0" {
  expect running(away("2 - - 18/3", others: each("2 4 - 8", "2 0 0 0"))) == "2.0 ≈8.0 ≈14.0 20.0"
}

test "a long reading fills nobody's blank, and spares only its own garden a +" {
  var with_ed = away("2 - - 180/3")
  ed = with_ed.add_garden(Spot { x: 26, y: 30 })
  for day in 1..=3 { with_ed.record(ed, march(day), 2000 * day) }
  expect running(with_ed, position: 4) == "2.0 6.0 12.0 ≈20.0"

  gap = away("2 - - 18/3", others: "2 4 - 8")
  expect running(gap, position: 1) == "2.0 6.0 6.0+ 14.0+"
  expect count_unknown_days(gap.gardens, month_through(march(4))) == 1
  expect count_unknown_days(away("2 - - 18/3", others: "").gardens, month_through(march(4))) == 0
}

test "each month takes the shares of its own days" {
  gardens = away_over_the_months_end().gardens
  part = Total {
    depth: 12_000,
    days_covered: 1,
    days_filled: 0,
    days_unknown: 0,
    splits_a_reading: true,
  }

  expect total_of(gardens, gardens[0], [march(1)]) == part
  expect total_of(gardens, gardens[0], whole_month(february(1)))
    == Total { ..part, days_covered: 2, days_unknown: 26 }
}

type Day = Int where 1 <= it <= 28

test "two months' shares of any catch add up to just that" (
  amount: Amount,
  last: Day,
  neighbors: List<(Amount, Amount)>,
) {
  var place = street([(24, 30, ""), (20, 30, ""), (60, 10, "")])
  place.record(1, march(last), amount, days: last + 3)
  for i, date in february(26).through(march(last)) {
    (near, far) = neighbors.get(i % max(neighbors.size, 1)) else break
    place.record(2, date, near)
    place.record(3, date, far)
  }

  parts = [february(26).through(february(28)), month_through(march(last))]
  expect parts.sum(part => total_of(place.gardens, place.gardens[0], part)?.depth else 0) == amount
}
