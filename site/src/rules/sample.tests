import ./checks { check_all }
import ./habits { habit_of }
import ./totals { whole_month }

fn name_of(id: Int) -> Text { alder_creek.neighborhood.garden(id)?.name else "" }

test "the checks find the mistakes that were planted in the sample, and nothing else" {
  made = check_all(alder_creek.neighborhood.gardens, whole_month(opening_day))
  flagged = made.filter(check => check.is_flagged())
  expect flagged.map(check => "{name_of(check.garden_id)} {check.date.day}")
    == ["Priya 8", "Nguyens 14", "Bea & Tom 21"]

  habits = alder_creek.neighborhood.gardens.filter_map(garden => habit_of(made, garden.id))
  leaning = habits.filter(habit => habit.lean != :level)
  expect leaning.map(habit => (name_of(habit.garden_id), habit.lean)) == [("Old Oak", :low)]
}
