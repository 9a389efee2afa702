// The days in a row that one reading covers.
import time { Date, DayNumber }

pub const most_days = 31

pub type DayCount = Int where 1 <= it <= most_days

pub const advice_on_days = "A reading covers a whole number of days, from 1 to {most_days}."

pub fn parse_days(text: Str) -> DayCount? { DayCount.of(try text.trim().parse_digits(10)) }

// The calendar begins with the year 0, and no reading reaches back past that.
pub fn fits_the_calendar(last: Date, days: DayCount) -> Bool {
  DayNumber.of(last.day_number() - days + 1) is not none
}

pub data Period { last: Date, days: DayCount } where fits_the_calendar(last, days)

pub fn Period.ending(last: Date, days: DayCount) -> Period? {
  if fits_the_calendar(last, days) { Period { last, days } } else { none }
}

pub fn Period.is_long(self) -> Bool { @days > 1 }

pub fn Period.first(self) -> Date { Date.from_day_number(@last.day_number() - @days + 1) }

pub fn Period.has(self, date: Date) -> Bool { 0 <= @last.day_number() - date.day_number() < @days }

pub fn Period.dates(self) -> List<Date> {
  claim result.size == @days and result.last() == @last
  claim every date: Date { result.has(date) == @has(date) }

  @first().through(@last)
}

// Where a date comes among the period's, counting from 0.
pub fn Period.position_of(self, date: Date) -> Int {
  require @has(date)
  claim 0 <= result < @days and @dates()[result] == date

  @days - 1 - (@last.day_number() - date.day_number())
}
