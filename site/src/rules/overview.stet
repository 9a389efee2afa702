// A month at a glance.
import time { Date }
import ./checks { Check }
import ./day { has_one_day_reading }
import ./garden { Garden }
import ./month

// `average` is of the one-day readings, and is none if there weren't any.
pub data DayOverview { key date: Date, average: Int?, has_flag: Bool }

pub fn overview_of(gardens: [Garden], checks: [Check], month_of: Date) -> List<DayOverview> {
  claim result.map(day => day.date) == month.whole_month(month_of)
  claim every day in result {
    day.average == average_on(gardens, day.date)
      and day.has_flag == any check in checks { check.is_flagged() and check.period.has(day.date) }
  }

  month.whole_month(month_of).map(date => DayOverview {
    date,
    average: average_on(gardens, date),
    has_flag: checks.any(check => check.is_flagged() and check.period.has(date)),
  })
}

// The wettest one-day reading of the month, apart from any that's flagged.
pub fn wettest_trusted(gardens: [Garden], checks: [Check], month_of: Date) -> Int {
  flagged =
    Set.of(checks.filter(check => check.is_flagged()).map(it => (it.garden_id, it.period.last)))
  var wettest = 0
  for date in month.whole_month(month_of) {
    for garden in gardens {
      amount = garden.amount_on(date) else continue
      if not flagged.has((garden.id, date)) { wettest = max(wettest, amount) }
    }
  }

  wettest
}

fn average_on(gardens: [Garden], date: Date) -> Int? {
  // A day is only dry if someone read a gauge, and all who did found it empty.
  claim (result is none) == not has_one_day_reading(gardens, date)
  claim if result is some(average) {
    (average == 0) == every garden in gardens { (garden.amount_on(date) else 0) == 0 }
  }

  // Blanks don't drag it down.
  claim if result is some(average) {
    any garden in gardens { garden.amount_on(date) is some(low) and low <= average }
  }

  // Only the readings of this one day have a say.
  spec own = gardens.filter_map(garden => garden.amount_on(date))
  claim if result is some(average) {
    0 <= average * own.size - own.sum(amount => Int(amount)) < own.size
  }

  amounts = gardens.filter_map(garden => garden.amount_on(date))
  if amounts.is_empty() { return none }

  spec lowest = amounts.min() else 0
  prove every amount in amounts { lowest <= amount }
  prove lowest * amounts.size <= amounts.sum(amount => Int(amount))
  prove any garden in gardens { garden.amount_on(date) == lowest }

  // Rounding up keeps the least drizzle from averaging out to a dry day.
  amounts.sum(amount => Int(amount)).ceil_div(amounts.size)
}
