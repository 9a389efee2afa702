// How long a garden has gone without rain, by its own gauge.
import time { Date }
import ./garden { Garden }

// A spell is a minimum if nobody knows whether it rained on the day before it.
pub data DrySpell { days: Int, is_minimum: Bool = false }

pub fn DrySpell.text(self) -> Text {
  count = @days.with_noun("day", "days")
  if @is_minimum { "At least {count}" } else { count }
}

// The dry days in a row that end on this one. It's none if this day may have been wet or dry, as a
// blank may, or any day of a long reading that caught rain.
pub fn dry_spell_of(garden: Garden, last: Date) -> DrySpell? {
  claim (result is none) == not (was_dry(garden, last) or was_wet(garden, last))

  // Each of its days was dry, and the day before them wasn't.
  claim if result is some(spell) {
    spell.days >= 0 and every date: Date {
      back = days_back(last, date)
      if 0 <= back <= spell.days { was_dry(garden, date) == (back < spell.days) }
    }
  }

  // It doesn't begin before the calendar does.
  claim if result is some(spell) and spell.days > 0 { last.plus_days(1 - spell.days) is not none }

  // It's exact just if it rained on the day before, or no reading is earlier.
  claim if result is some(spell) {
    follows_rain = last.plus_days(-spell.days) is some(eve) and was_wet(garden, eve)
    is_first = every date, _ in garden.readings { days_back(last, date) < spell.days }
    spell.is_minimum == not (follows_rain or is_first)
  }

  var days = 0
  while last.plus_days(-days) is some(date) and garden.reading_over(date) is some(reading) {
    invariant days >= 0 and (days == 0 or last.plus_days(1 - days) is not none)
    invariant every day: Date {
      if 0 <= days_back(last, day) < days { was_dry(garden, day) }
    }

    if reading.amount > 0 { break }
    days += reading.period.position_of(date) + 1
  }

  before = last.plus_days(-days) else return DrySpell { days }
  if garden.amount_on(before) is some(amount) and amount > 0 { return DrySpell { days } }
  if days == 0 { return none }
  DrySpell { days, is_minimum: garden.readings.any((date, _) => date <= before) }
}

spec fn days_back(last: Date, date: Date) -> Int { last.day_number() - date.day_number() }

spec fn was_dry(garden: Garden, date: Date) -> Bool {
  any last, reading in garden.readings {
    reading.amount == 0 and 0 <= days_back(last, date) < reading.days
  }
}

spec fn was_wet(garden: Garden, date: Date) -> Bool {
  garden.readings.get(date) is some(reading) and reading.amount > 0 and reading.days == 1
}

// A spell never takes in a blank, or any day of a reading that caught rain.
pub proof fn a_dry_spell_has_no_rain_and_no_blank(garden: Garden, last: Date, date: Date) {
  require dry_spell_of(garden, last) is some(spell) and 0 <= days_back(last, date) < spell.days
  claim garden.covers(date)
  claim every read_on, reading in garden.readings {
    if 0 <= days_back(read_on, date) < reading.days { reading.amount == 0 }
  }

  // Only one reading covers the day.
  prove was_dry(garden, date)
  prove garden.reading_over(date)?.amount == 0
}
