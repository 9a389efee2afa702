import ./checks { check_all }
import ./habits { habit_of }
import ./helpers { march }
import ./month { whole_month }

fn name_of(id: Int) -> Text { alder_creek.neighborhood.garden(id)?.name else "" }

test "the checks find the mistakes that were planted in the sample, and nothing else" {
  made = check_all(alder_creek.neighborhood.gardens, whole_month(opening_day))
  flagged = made.filter(check => check.is_flagged())
  expect flagged.map(check => "{name_of(check.garden_id)} {check.period.last.day}")
    == ["Priya 8", "Nguyens 14", "Bea & Tom 21"]

  habits = alder_creek.neighborhood.gardens.filter_map(garden => habit_of(made, garden.id))
  leaning = habits.filter(habit => habit.lean != :level)
  expect leaning.map(habit => (name_of(habit.garden_id), habit.lean)) == [("Old Oak", :low)]
}

const walt = 10

test "a reading that was entered or changed is kept, but not one that was only confirmed" {
  var book = copy alder_creek
  book.neighborhood.rename_garden(walt, "Me")
  book.neighborhood.move_garden(walt, Spot { x: 1, y: 1 })
  book.neighborhood.record(walt, october(2), 6000)
  book.neighborhood.record(walt, october(24), 0)
  book.neighborhood.set_confirmed(walt, october(14), true)
  expect not hand_over_if_outgrown(edit book)

  book.neighborhood.record(walt, march(1), 9000)
  expect hand_over_if_outgrown(edit book) and not book.is_sample
  expect book.neighborhood.gardens.flat_map(garden => garden.readings.keys()).sorted()
    == [october(2), october(24), march(1)]
}

test "a neighborhood that's already someone's own keeps its October" {
  var book = Notebook { ..alder_creek, is_sample: false }
  book.neighborhood.record(walt, march(1), 9000)
  before = copy book
  expect not hand_over_if_outgrown(edit book) and book == before
}

test "the sample's rule goes by a long reading's last day and its amount" {
  hiro = 8
  var book = copy alder_creek
  book.neighborhood.set_days(walt, october(1), 3)
  book.neighborhood.record(hiro, october(18), 50_000, days: 6)
  expect not hand_over_if_outgrown(edit book)

  book.neighborhood.record(walt, march(1), 9000)
  expect hand_over_if_outgrown(edit book)
  expect book.neighborhood.gardens.flat_map(garden => garden.readings.values().map(it => it.days))
    == [6, 1]
}
