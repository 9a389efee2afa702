import ./helpers { march, street }
import ./period { DayCount }
import ./spot { Spot }

// The spell on each day that's written (see helpers.tests).
fn spells(readings: Str) -> Text {
  garden = street([(24, 30, readings)]).gardens[0]
  dates = march(1).through(march(readings.words().list().size))
  dates.map(date => dry_spell_of(garden, date)?.text() else "none").join(", ")
}

fn date_of(text: Str) -> Date { Date.parse(text) else panic("that's a date") }

fn empty_garden() -> Garden { Garden(1, "Ann", Spot { x: 1, y: 1 }) }

test "a spell is the days since the last rain" {
  expect spells("5 0 0 0 2") == "0 days, 1 day, 2 days, 3 days, 0 days"
}

test "with no rain yet, it counts from the first day of the first reading" {
  expect spells("- - 0 0") == "none, none, 1 day, 2 days"
  expect spells("- - - 0/3 0") == "none, 1 day, 2 days, 3 days, 4 days"
  expect spells("-") == "none"
}

test "it runs back across the ends of months and years" {
  var garden = empty_garden()
  garden.record(date_of("2026-12-20"), 3000)
  for date in date_of("2026-12-21").through(march(2)) { garden.record(date, 0) }
  expect dry_spell_of(garden, date_of("2026-12-31")) == DrySpell { days: 11 }
  expect dry_spell_of(garden, march(2)) == DrySpell { days: 72 }
}

test "it can run back to the calendar's first day" {
  var garden = empty_garden()
  garden.record(date_of("0000-01-02"), 0, days: 2)
  expect dry_spell_of(garden, date_of("0000-01-02")) == DrySpell { days: 2 }
}

test "a blank is neither dry nor wet" {
  expect spells("5 0 - 0 0 -") == "0 days, 1 day, none, At least 1 day, At least 2 days, none"
  expect spells("0 - 0") == "1 day, none, At least 1 day"
}

test "a long reading of 0 is dry on each day, but its rain is no one day's" {
  expect spells("5 - - 0/3 0") == "0 days, 1 day, 2 days, 3 days, 4 days"
  expect spells("0 - - 18/3 0") == "1 day, none, none, none, At least 1 day"
  expect spells("- 18/2 0") == "none, none, At least 1 day"
}

type Weather = wet | dry | unknown

test "a spell is what someone would count who went forward through the calendar" (
  stretches: List<(Weather, DayCount?)>,
) {
  var garden = empty_garden(), date = march(1), expected = Map<Date, DrySpell?>()
  var so_far = DrySpell { days: 0 }
  for (weather, length) in stretches {
    days = length else 1
    for _ in 0..days {
      date = date.plus_days(1) else panic("that's a date")
      is_known = weather == :dry or (weather == :wet and days == 1)
      so_far = match weather {
        :dry => DrySpell { ..so_far, days: so_far.days + 1 }
        :wet => DrySpell { days: 0, is_minimum: days > 1 }
        :unknown => DrySpell { days: 0, is_minimum: garden.readings.size > 0 }
      }

      expected[date] = if is_known { so_far } else { none }
    }

    if weather != :unknown {
      garden.record(date, if weather == :wet { 1 } else { 0 }, days)
    }
  }

  for day, spell in expected { expect dry_spell_of(garden, day) == spell }
}
