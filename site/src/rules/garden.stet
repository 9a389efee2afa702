// One garden with a rain gauge, and what has been read from it.
import json { Json }
import time { Date }
import ./amount { Amount }
import ./period { DayCount, Period, fits_the_calendar, most_days }
import ./spot { Spot }

// A reading covers `days` days, ending on the one that it's written under. It's confirmed once
// someone has had a second look, and stands by it.
pub data Reading { amount: Amount, is_confirmed: Bool = false, days: DayCount = 1 }

// Nearly every reading has the defaults, and a browser's storage is small.
pub Reading is Json { omits_defaults = true }

// What a gauge caught, and over how many days.
pub data Catch { amount: Amount, days: DayCount = 1 }

// A reading, with the days that it covers.
pub data DatedReading { period: Period, amount: Amount, is_confirmed: Bool }

// A reading is in `readings` under its last day. A dry day has one, of 0, and a day that no reading
// covers is blank.
pub type Garden {
  pub key id: Int,
  pub name: Text,
  pub spot: Spot,
  pub readonly readings: Map<Date, Reading> = Map(),
}
  // No day is covered twice, since no reading reaches back as far as another.
  // allow(slow-guard): it looks at each covered day once.
  claim every last, reading in @readings { reaches_back_to_no_other(@readings, last, reading.days) }

pub Garden is Json

pub fn Garden.new(id: Int, name: Str, spot: Spot) -> Garden { Garden { id, name, spot } }

// This checks the readings as they're loaded. Garden's methods can't do that, since they rely on
// it.
fn reaches_back_to_no_other(readings: Map<Date, Reading>, last: Date, days: DayCount) -> Bool {
  if days == 1 { return true }
  period = Period.ending(last, days) else return false
  period.dates().all(date => date == last or not readings.has(date))
}

// The rain of this one day. A reading of several days doesn't tell that, even of its last.
pub fn Garden.amount_on(self, date: Date) -> Amount? {
  claim (result is none) == (@readings.get(date)?.days != 1)
  claim if result is some(amount) { @readings.get(date)?.amount == amount }

  reading = try @readings.get(date)
  if reading.days == 1 { reading.amount } else { none }
}

// The reading that's written under this day.
pub fn Garden.catch_on(self, date: Date) -> Catch? {
  claim result?.amount == @readings.get(date)?.amount and result?.days == @readings.get(date)?.days

  @readings.get(date).map(reading => Catch { amount: reading.amount, days: reading.days })
}

pub fn Garden.is_confirmed_on(self, date: Date) -> Bool {
  @readings.get(date)?.is_confirmed else false
}

// The reading that covers this day, whichever it's written under. It's none for a blank.
pub fn Garden.reading_over(self, date: Date) -> DatedReading? {
  claim if result is some(found) {
    found.period.has(date)
      and @readings.get(found.period.last) == Reading {
        amount: found.amount,
        is_confirmed: found.is_confirmed,
        days: found.period.days,
      }
  }

  // No other reading covers that day.
  claim every last, reading in @readings {
    if 0 <= last.day_number() - date.day_number() < reading.days { result?.period.last == last }
  }

  proof no_reading_ends_within_another(self)
  if @readings.get(date) is some(reading) { return reading.dated(date) }
  for ahead in 1..most_days {
    invariant every other, _ in @readings {
      not (0 <= other.day_number() - date.day_number() < ahead)
    }

    last = try date.plus_days(ahead)
    reading = @readings.get(last) else continue
    return if reading.days > ahead { reading.dated(last) } else { none }
  }

  none
}

fn Reading.dated(self, last: Date) -> DatedReading {
  require fits_the_calendar(last, @days)

  DatedReading {
    period: Period { last, days: @days },
    amount: @amount,
    is_confirmed: @is_confirmed,
  }
}

proof fn no_reading_ends_within_another(garden: Garden) {
  claim every last, reading in garden.readings {
    every other, _ in garden.readings {
      not (0 < last.day_number() - other.day_number() < reading.days)
    }
  }
}

// Each day of a reading belongs to that reading.
pub proof fn a_period_has_its_own_days(garden: Garden, period: Period) {
  require garden.readings.get(period.last)?.days == period.days
  claim every date: Date {
    if period.has(date) { garden.reading_over(date)?.period == period }
  }
}

pub fn Garden.covers(self, date: Date) -> Bool {
  claim result
    == any last, reading in @readings { 0 <= last.day_number() - date.day_number() < reading.days }

  @reading_over(date) is not none
}

// Whether `record` would take a reading of these days, for a caller that has to know beforehand.
pub fn Garden.can_take(self, last: Date, days: DayCount) -> Bool {
  // There's room just if every other reading ends before these days, or begins after them.
  claim result
    == (fits_the_calendar(last, days) and every other, reading in @readings {
      other == last
        or other.day_number() <= last.day_number() - days
        or other.day_number() - reading.days >= last.day_number()
    })

  Period.ending(last, days) is some(period) and @clash_with(period) is none
}

// The day for a refusal to name: the last of these that a reading under another date covers.
fn Garden.clash_with(self, period: Period) -> Date? {
  claim if result is some(date) {
    period.has(date) and @reading_over(date) is some(other) and other.period.last != period.last
  }

  claim every date: Date {
    if period.has(date)
        and @reading_over(date) is some(other)
        and other.period.last != period.last {
      result is not none
    }
  }

  period.dates()
    .last_where(date => @reading_over(date) is some(other) and other.period.last != period.last)
}

// How many days the reading under this date would cover if it took in the blanks since the one
// before. It's none unless there are 1 to 30 days between them.
pub fn Garden.days_since_previous(self, date: Date) -> DayCount? {
  claim if result is some(days) {
    days > 1 and date.plus_days(-days) is some(previous) and @readings.has(previous)
  }

  // No reading lies between.
  claim every other, _ in @readings {
    if result is some(days) { not (0 < date.day_number() - other.day_number() < days) }
  }

  for back in 1..=most_days {
    if @readings.has(try date.plus_days(-back)) {
      return if back > 1 { back } else { none }
    }
  }

  none
}

pub type NoRoom = taken(Date) | before_the_calendar

// Writes down a reading, or with none makes all its days blank. It covers as many days as before,
// or 1 if it's new, unless `days` says otherwise. A changed reading hasn't been confirmed.
pub fn Garden.record(edit self, date: Date, amount: Amount?, days: DayCount? = none) fails NoRoom {
  spec was = (old @readings).get(date)
  spec wanted = days else (was?.days else 1)
  claim fails == (amount is not none and not (old self).can_take(date, wanted))
  claim if fails { identical(self, old self) }
  claim if succeeds { is_recorded(@readings.get(date), was, amount, wanted) }
  claim every other: Date {
    other == date or @readings.get(other) == (old @readings).get(other)
  }

  claim @id == old @id and @spot == old @spot and @name == old @name

  measured = amount else {
    @readings.swap_remove(date)
    return
  }

  here = @readings.get(date)
  count = days else (here?.days else 1)
  if here?.amount == measured and here?.days == count { return }
  period = Period.ending(date, count) else fail NoRoom.before_the_calendar
  if @clash_with(period) is some(taken) { fail NoRoom.taken(taken) }
  @readings[date] = Reading { amount: measured, days: count }
}

// The reading has that amount and those days, and is confirmed just if it had them and was before.
pub spec fn is_recorded(now: Reading?, was: Reading?, amount: Amount?, days: DayCount) -> Bool {
  now?.amount == amount
    and if now is some(reading) {
      reading.days == days
        and reading.is_confirmed == (was == Reading { ..reading, is_confirmed: true })
    }
}

pub fn Garden.set_confirmed(edit self, date: Date, is_confirmed: Bool) {
  claim every day: Date {
    was = (old @readings).get(day)
    @readings.get(day)?.amount == was?.amount and @readings.get(day)?.days == was?.days
  }

  if edit @readings.get(date) is some(reading) { reading.is_confirmed = is_confirmed }
}

// Removes each reading that has the amount which `other` has for the day that it's written under.
pub fn Garden.remove_readings_in(edit self, other: Garden) {
  claim @id == old @id and @spot == old @spot and @name == old @name
  claim every date: Date {
    was = (old @readings).get(date)
    @readings.get(date) == if other.amount_on(date) == was?.amount { none } else { was }
  }

  @readings.retain((date, reading) => other.amount_on(date) != reading.amount)
}

// Several days' rain never passes as one day's. Tarps, averages, predictions and filled blanks know
// a gauge only by `amount_on`.
pub proof fn a_long_reading_is_no_one_days_rain(garden: Garden, last: Date, date: Date) {
  require garden.readings.get(last) is some(reading)
    and reading.days > 1
    and 0 <= last.day_number() - date.day_number() < reading.days
  claim garden.amount_on(date) is none
}
