// A reading's days, in words.
import locale
import ./rules/period { Period }

// As in "Mar 4", or "Mar 2 to Mar 4".
pub fn dates_of(period: Period) -> Text {
  last = locale.date(period.last, :month_and_day)
  if period.is_long() { "{locale.date(period.first(), :month_and_day)} to {last}" } else { last }
}

// What follows an amount, as in "18 mm over 3 days". One day goes without saying.
pub fn over_days(period: Period) -> Text {
  if period.is_long() { " over {period.days} days" } else { "" }
}
