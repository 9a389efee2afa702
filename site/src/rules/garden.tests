import ./helpers { march, street }

fn ann() -> Garden { street([(24, 30, "2 - - 18/3")]).gardens[0] }

test "a long reading covers its days, and isn't the rain of any one of them" {
  away = Period { last: march(4), days: 3 }
  expect march(2).through(march(5)).map(date => ann().reading_over(date)?.period)
    == [away, away, away, none]
  expect march(1).through(march(4)).map(date => ann().amount_on(date)) == [2000, none, none, none]
}

test "a second reading for a day is refused, naming it, and clearing one blanks all its days" {
  var garden = ann()
  expect garden.record(march(4), 18_000, days: 4) fails NoRoom.taken(march(1))
  expect garden.record(march(3), 0) fails NoRoom.taken(march(3))
  expect garden.record(march(6), 5000, days: 3) fails NoRoom.taken(march(4))
  expect garden == ann()

  garden.record(march(4), none)
  expect march(2).through(march(4)).all(date => not garden.covers(date))
}

test "a new amount keeps the days, and changing either drops a confirmation" {
  var garden = ann()
  garden.set_confirmed(march(4), true)
  garden.record(march(4), 18_000, days: 3)
  expect garden.is_confirmed_on(march(4))
  garden.record(march(4), 27_000)
  expect garden.readings.get(march(4)) == Reading { amount: 27_000, days: 3 }
  garden.set_confirmed(march(4), true)
  garden.record(march(4), 27_000, days: 2)
  expect garden.readings.get(march(4)) == Reading { amount: 27_000, days: 2 }
}

test "31 days can reach over all of February, but not past the calendar's first day" {
  var garden = Garden(1, "Ann", Spot { x: 1, y: 1 })
  garden.record(march(1), 9000, days: 31)
  january = Date.of(2027, 1, 1) else panic("that's a date")
  expect garden.covers(january.with_day(30)) and not garden.covers(january.with_day(29))

  second_ever = Date.of(0, 1, 2) else panic("that's a date")
  expect garden.record(second_ever, 0, days: 3) fails NoRoom.before_the_calendar
  garden.record(second_ever, 0, days: 2)
}

test "a copy keeps the days, and is refused if they overlap or can't be" {
  saved = json.encode(ann())
  expect json.try_decode<Garden>(saved) == ann()
  expect json.try_decode<Garden>(saved.replace(`"days":3`, "\"days\":{each("4", "0", "1.5")}"))
    is none
  alone = saved.replace("2027-03-01", "2026-03-01")
  expect json.try_decode<Garden>(alone.replace(`"days":3`, `"days":31`)) is not none
  expect json.try_decode<Garden>(alone.replace(`"days":3`, `"days":32`)) is none
  expect json.try_decode<Garden>(saved.replace("2027-03-04", "0000-01-02")) is none
}

test "an older save opens as one-day readings, which take no more room than they did" {
  reading = `{"amount":18000,"is_confirmed":false}`
  older = `{"id":1,"name":"Ann","spot":{"x":24,"y":30},"readings":{"2027-03-04":_}}`
  opened = json.decode<Garden>(older.replace("_", reading))
  expect opened.amount_on(march(4)) == 18_000 and not opened.covers(march(3))
  expect json.encode(opened) == older.replace("_", `{"amount":18000}`)
}

type Day = Int where 0 <= it <= 45

test "whatever is recorded, each day belongs to the one reading that a plain calendar says" (
  entries: List<(Day, Amount?, DayCount)>,
) {
  dates = march(1).through(march(1).plus_days(76) else panic("that's a date"))
  var garden = Garden(1, "Ann", Spot { x: 1, y: 1 }), owners = Map<Int, Int>()
  for (day, amount, days) in entries {
    last = day + 31
    wanted = List.filled_by(if amount is none { 0 } else { days }, back => last - back)
    clashes = wanted.filter(at => (owners.get(at) else last) != last).map(at => dates[at])
    if clashes.first() is some(latest) {
      expect garden.record(dates[last], amount, days) fails NoRoom.taken(latest)
    } else {
      garden.record(dates[last], amount, days)
      owners.retain((_, owner) => owner != last)
      for at in wanted { owners[at] = last }
    }
  }

  for at, date in dates {
    expect garden.reading_over(date)?.period.last == owners.get(at).map(last => dates[last])
  }
}

test "a reading can take in 1 to 30 blanks since the one before" {
  (blanks, days): (Int, DayCount?) = each((0, none), (1, 2), (30, 31), (31, none))
  var garden = ann()
  last = march(5).plus_days(blanks) else panic("that's a date")
  garden.record(last, 9000)
  expect garden.days_since_previous(last) == days
  expect garden.days_since_previous(march(1)) is none
}
