// Which days of a month are played, checked and totaled.
import time { Date }
import ./garden { Garden }

pub type Days = List<Date> where it.size <= 31

pub spec fn share_a_month(one: Date, other: Date) -> Bool {
  one.year == other.year and one.month == other.month
}

// The days count up from the 1st of a date's month, so none is skipped and none comes twice.
spec fn run_from_the_first(days: [Date], date: Date) -> Bool {
  every i, day in days { share_a_month(day, date) and day.day == i + 1 }
}

// The first of a date's month, and each day after it up to that date.
pub fn month_through(date: Date) -> Days {
  claim run_from_the_first(result, date)
  claim every day: Date {
    result.has(day) == (share_a_month(day, date) and day <= date)
  }

  List.filled_by(date.day, i => date.with_day(i + 1))
}

pub fn whole_month(date: Date) -> Days {
  claim run_from_the_first(result, date)
  claim every day: Date { result.has(day) == share_a_month(day, date) }

  month_through(date.year_month().last_day())
}

// A month as far as its last covered day, which is no days at all if it has none. These are the
// days to play and to check. A total of them would pass off the unread days that follow as dry.
pub fn month_on_record(gardens: [Garden], date: Date) -> Days {
  claim run_from_the_first(result, date)
  claim every day: Date {
    if share_a_month(day, date) and is_covered(gardens, day) { result.has(day) }
  }

  claim if result.last() is some(last) { is_covered(gardens, last) }

  last = whole_month(date).last_where(day => is_covered(gardens, day)) else return []
  month_through(last)
}

// The days that a month's total covers: all that have come, whether or not anyone read a gauge. If
// there are readings for later days, as when the clock is slow, it runs on to the last of those.
pub fn month_to_date(gardens: [Garden], date: Date, today: Date) -> Days {
  claim run_from_the_first(result, date)
  claim every day: Date {
    if share_a_month(day, date) and (day <= today or is_covered(gardens, day)) { result.has(day) }
  }

  claim if result.last() is some(last) { last <= today or is_covered(gardens, last) }

  last =
    whole_month(date).last_where(day => day <= today or is_covered(gardens, day)) else return []
  month_through(last)
}

fn is_covered(gardens: [Garden], date: Date) -> Bool {
  claim result == any garden in gardens { garden.covers(date) }

  gardens.any(garden => garden.covers(date))
}
