// A month at a glance, for the timeline.
import time { Date }
import ./checks { Check }
import ./garden { Garden }
import ./totals

// `average` is of the gauges that were read, and is none if there weren't any.
pub data DayOverview { key date: Date, average: Int?, has_flag: Bool }

pub fn overview_of(gardens: [Garden], checks: [Check], month_of: Date) -> List<DayOverview> {
  totals.whole_month(month_of).map(date => DayOverview {
    date,
    average: average_on(gardens, date),
    has_flag: checks.any(check => check.date == date and check.is_flagged()),
  })
}

fn average_on(gardens: [Garden], date: Date) -> Int? {
  amounts = gardens.filter_map(garden => garden.amount_on(date))
  if amounts.is_empty() { return none }

  // Rounding up keeps the least drizzle from averaging out to a dry day.
  amounts.sum(amount => Int(amount)).ceil_div(amounts.size)
}
