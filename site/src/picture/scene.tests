import ../rules/helpers { away, march, street }

const row = street([(20, 30, "4 10 - 1"), (40, 30, "5 - - 90"), (60, 30, "6 20 - 1")])
const made = checks.check_all(row.gardens, month.whole_month(march(1)))

fn tags(subject: Subject) -> List<Text> {
  pins_of(row.gardens, made, subject, :millimeters).map(pin => {
    tag = pin.tag else return "none"
    "{tag.text} {tag.tone.name}"
  })
}

test "a day's tags are its readings, and a blank has none" {
  expect tags(:one_day(march(2))) == ["10.0 measured", "none", "20.0 measured"]
  expect tags(:one_day(march(4)))[1] == "90.0 flagged"
}

test "a total's tag owns up to filled blanks and unknown days" {
  expect tags(:month_through(march(2))) == ["14.0 measured", "≈20.0 estimated", "26.0 measured"]
  expect tags(:month_through(march(3))) == ["14.0+ measured", "≈20.0+ estimated", "26.0+ measured"]
}

test "a flagged reading marks its own garden's total, and not one whose blank it helps to fill" {
  expect tags(:month_through(march(4)))
    == ["15.0+ measured", "≈110.0+? estimated", "27.0+ measured"]

  gardens = street([(20, 30, "1 1"), (40, 30, "1 90"), (60, 30, "1 1"), (42, 30, "1 -")]).gardens
  flags = checks.check_all(gardens, [march(1), march(2)])
  pins = pins_of(gardens, flags, :month_through(march(2)), :millimeters)
  expect pins.map(pin => pin.tag?.text.ends_with("?") else false) == [false, true, false, false]
}

test "a flagged reading stretches the scale only on its own day" {
  expect scale_of(row.gardens, :one_day(march(1)), 20_000, :millimeters).full() == 20_000
  expect scale_of(row.gardens, :one_day(march(4)), 20_000, :millimeters).full() == 100_000
}

test "the totals of every day are on the scale of the whole month's" {
  expect scale_of(row.gardens, :month_through(march(1)), 20_000, :millimeters).full() == 120_000
}

test "an unhooked garden's tag and tarp are its prediction, and its reading hangs loose" {
  subject = Subject.unhooked(march(4), 1)
  expect tags(subject) == ["1.0 measured", "≈1.0 estimated", "1.0 measured"]
  expect pins_of(row.gardens, made, subject, :millimeters).map(pin => pin.loose?.depth)
    == [none, 90_000, none]
  expect tarp_of(row, subject)?.at(row.gardens[1].spot) == 1000
}

test "whatever is shown, the tarp passes through each tag and stays on its scale" {
  date = march(each(1..=5))
  subject = each(Subject.one_day(date), Subject.month_through(date), Subject.unhooked(date, 1))
  full = scale_of(row.gardens, subject, 0, :inches).full()
  hung = tarp_of(row, subject)
  for pin in pins_of(row.gardens, made, subject, :inches) {
    tag = pin.tag else continue
    expect hung?.at(pin.spot) == tag.depth and tag.depth <= full
  }
}

test "a long reading is off each day's tarp, and its flag is on every total with a share of it" {
  place = away("2 - - 180/3")
  flags = checks.check_all(place.gardens, month.whole_month(march(1)))
  (day, total) = each((1, "2.0"), (2, "≈42.0?"), (3, "≈102.0?"), (4, "182.0?"))
  expect pins_of(place.gardens, flags, :month_through(march(day)), :millimeters)[0].tag?.text
    == total
  expect (pins_of(place.gardens, flags, :one_day(march(day)), :millimeters)[0].tag is none)
    == (day > 1)
  expect tarp_of(place, :one_day(march(day)))?.sags.all(sag => sag == 2000 * day) == true
}
