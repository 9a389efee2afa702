import ./checks { check_all }
import ./helpers { march, street }
import ./month { whole_month }

// The habit of a gauge whose two neighbors have six days of 10 mm, and then a drizzle.
fn habit(readings: Str) -> Habit? {
  steady = "10 10 10 10 10 10 1"
  row = street([(48, 32, readings), (28, 32, steady), (68, 32, steady)])
  habit_of(check_all(row.gardens, whole_month(march(1))), 1)
}

test "a gauge that's nearly always under or over its neighbors leans" {
  expect habit("6 7 6 10 8 7 1") == Habit { garden_id: 1, percent: 70, wet_days: 6, lean: :low }
  expect habit("13 14 13 13 14 14 0")
    == Habit { garden_id: 1, percent: 135, wet_days: 6, lean: :high }
}

test "one wild day isn't a habit" {
  expect habit("10 9 100 11 10 10 1")
    == Habit { garden_id: 1, percent: 100, wet_days: 6, lean: :level }
}

test "blank days don't count toward a habit" {
  expect habit("10 - 10 10 10 10 1")?.percent == 100
  expect habit("5 - - 5 5 5 1") is none
}

test "a sprinkler next door doesn't make a gauge run low on days that were dry" {
  (dry, watered) = ("0 0 0 0 0", "10 10 10 10 10")
  row = street([(20, 30, dry), (24, 30, watered), (60, 10, dry), (60, 50, dry)])
  expect habit_of(check_all(row.gardens, whole_month(march(1))), 1)?.lean == :level
}

test "a sheltered gauge doesn't make any other run high" {
  (open, sheltered) = ("10 10 10 10 10", "4 4 4 4 4")
  row = street([(20, 30, open), (24, 30, sheltered), (60, 10, open), (60, 50, open)])
  made = check_all(row.gardens, whole_month(march(1)))
  expect habit_of(made, 1)?.lean == :level and habit_of(made, 2)?.lean == :low

  expect habit_of(made, 2)?.percent == 40

  // The far two are nearest to each other, and it still skews their percentages.
  for id in [3, 4] {
    expect habit_of(made, id) == Habit { garden_id: id, percent: 127, wet_days: 5, lean: :level }
  }
}

test "a gauge midway between a sheltered one and a sound one is level, whichever was added first" {
  (open, sheltered) = ("10 10 10 10 10", "4 4 4 4 4")
  houses = [(20, 30, sheltered), (30, 30, open), (40, 30, open)]
  row = street(if each(false, true) { houses.reversed() } else { houses[..] })
  expect habit_of(check_all(row.gardens, whole_month(march(1))), 2)?.lean == :level
}

type Plot = Int where 0 <= it <= 11
type Millimeters = Int where 0 <= it <= 40

test "one odd gauge gives no habit to any of those that agree, wherever they stand" (
  sound: Set<Plot>,
  odd: Plot,
  caught: Millimeters,
) {
  if sound.has(odd) or sound.size < 2 { return }
  skewed = "{caught} ".repeat(5)
  row = street(([odd] + sound.keys()).map(plot => {
    (plot % 4 * 20, plot / 4 * 15, if plot == odd { skewed[..] } else { "10 10 10 10 10" })
  }))

  made = check_all(row.gardens, march(1).through(march(5)))
  expect row.gardens[1..].all(garden => (habit_of(made, garden.id)?.lean else :level) == :level)
  expect habit_of(made, 1)?.lean
    == if caught <= 8 { :low } else if caught >= 13 { :high } else { :level }
}

test "a long reading doesn't count toward a habit" {
  expect habit("5 5 5 5 - 10/2 1") is none
  expect habit("5 5 5 5 5 - 90/2") == Habit { garden_id: 1, percent: 50, wet_days: 5, lean: :low }
}
