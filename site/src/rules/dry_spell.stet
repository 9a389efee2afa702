// How long a garden has gone without rain, by its own gauge.
import time { Date }
import ./garden { Garden }

// A spell is a minimum if nobody knows whether it rained on the day before it.
pub data DrySpell { days: Int, is_minimum: Bool = false }

pub fn DrySpell.text(self) -> Text {
  count = @days.with_noun("day", "days")
  if @is_minimum { "At least {count}" } else { count }
}

// The dry days in a row that end on this one. It's none if this day may have been wet or dry, as a
// blank may, or any day of a long reading that caught rain.
pub fn dry_spell_of(garden: Garden, last: Date) -> DrySpell? {
  var days = 0
  while last.plus_days(-days) is some(date) and garden.period_over(date) is some(period) {
    if garden.readings[period.last].amount > 0 { break }
    days += period.position_of(date) + 1
  }

  before = last.plus_days(-days) else return DrySpell { days }
  if garden.amount_on(before) is some(amount) and amount > 0 { return DrySpell { days } }
  if days == 0 { return none }
  DrySpell { days, is_minimum: garden.readings.any((date, _) => date <= before) }
}
