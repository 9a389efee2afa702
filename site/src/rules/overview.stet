// A month at a glance.
import time { Date }
import ./checks { Check }
import ./garden { Garden }
import ./totals

// `average` is of the gauges that were read, and is none if there weren't any.
pub data DayOverview { key date: Date, average: Int?, has_flag: Bool }

pub fn overview_of(gardens: [Garden], checks: [Check], month_of: Date) -> List<DayOverview> {
  totals.whole_month(month_of).map(date => DayOverview {
    date,
    average: average_on(gardens, date),
    has_flag: checks.any(check => check.date == date and check.is_flagged()),
  })
}

// The wettest reading of the month, apart from any that's flagged.
pub fn wettest_trusted(gardens: [Garden], checks: [Check], month_of: Date) -> Int {
  flagged = Set.of(checks.filter(check => check.is_flagged()).map(it => (it.garden_id, it.date)))
  var wettest = 0
  for date in totals.whole_month(month_of) {
    for garden in gardens {
      amount = garden.amount_on(date) else continue
      if not flagged.has((garden.id, date)) { wettest = max(wettest, amount) }
    }
  }

  wettest
}

fn average_on(gardens: [Garden], date: Date) -> Int? {
  amounts = gardens.filter_map(garden => garden.amount_on(date))
  if amounts.is_empty() { return none }

  // Rounding up keeps the least drizzle from averaging out to a dry day.
  amounts.sum(amount => Int(amount)).ceil_div(amounts.size)
}
