// Rain that has built up over several days.
//
// Simply adding up a garden's readings would count each blank as a dry day. So a blank is filled
// with what that day's tarp shows at the garden, and the total says how many were. A reading
// of several days gives each of them a share.
import time { Date }
import ./amount { Amount, Depth, Unit }
import ./checks { Check, check_all }
import ./day { has_one_day_reading, hooks_on, tarp_on }
import ./garden { DatedReading, Garden, a_period_has_its_own_days }
import ./month { Days, month_on_record, month_to_date, share_a_month }
import ./neighborhood { Neighborhood, stand_apart }
import ./period { Period }
import ./shares { shares_of }
import ./spot { Spot }
import ./tarp { Hook, Tarp, are_apart, sag_at }

// How many of these days are unknown in some garden's total of them.
pub fn count_unknown_days(gardens: [Garden], days: Days) -> Int {
  claim (result == 0) == every date in days {
    has_one_day_reading(gardens, date) or every garden in gardens {
      garden.covers(date) or every day in days { not garden.covers(day) }
    }
  }

  totaled = gardens.filter(garden => days.any(date => garden.covers(date)))
  proof count_range(
    days,
    date => not has_one_day_reading(gardens, date) and totaled.any(it => not it.covers(date)),
  )
  days.count(
    date => not has_one_day_reading(gardens, date) and totaled.any(it => not it.covers(date))
  )
}

// The garden's reading or a share of one, or else what its neighbors suggest. It's none for a blank
// on a day that has no one-day reading.
pub fn rain_on(gardens: [Garden], garden: Garden, date: Date) -> Amount? {
  claim if garden.amount_on(date) is some(amount) { result == amount }
  claim if garden.reading_over(date) is some(reading) and reading.period.is_long() {
    result == shares_of(gardens, garden.spot, reading)[reading.period.position_of(date)]
  }

  // Such a blank is unknown, and not 0.
  claim (result is none) == (not garden.covers(date) and not has_one_day_reading(gardens, date))

  claim if not garden.covers(date) { result == sag_at(hooks_on(gardens, date), garden.spot) }

  // A blank gets no less than the driest gauge that was read, and no more than the wettest.
  claim if not garden.covers(date) and has_one_day_reading(gardens, date) {
    result is some(filled)
      and (any other in gardens { other.amount_on(date) is some(low) and low <= filled })
      and (any other in gardens { other.amount_on(date) is some(high) and filled <= high })
  }

  if garden.amount_on(date) is some(amount) { return amount }
  if garden.reading_over(date) is some(reading) {
    return shares_of(gardens, garden.spot, reading)[reading.period.position_of(date)]
  }

  filled = try sag_at(hooks_on(gardens, date), garden.spot)
  filled
}

// What goes into a total for a day, whether it's read or filled, is what that day's tarp shows at
// the garden. With no tarp, nothing does. Only a share of a long reading is otherwise.
pub proof fn a_total_takes_what_the_tarp_shows(place: Neighborhood, garden: Garden, date: Date) {
  require place.gardens.has(garden) and (garden.reading_over(date)?.period.days else 1) == 1
  claim rain_on(place.gardens, garden, date) == tarp_on(place, date)?.at(garden.spot)
}

// What a reading's days put into totals adds up to exactly its amount, whichever months they're in.
pub proof fn a_catch_counts_once(gardens: [Garden], garden: Garden, period: Period) {
  require garden.readings.get(period.last)?.days == period.days
  require every date in period.dates() { rain_on(gardens, garden, date) returns _ }
  claim period.dates().sum(date => rain_on(gardens, garden, date) else 0)
    == garden.readings[period.last].amount

  // Each day of the reading gives its own share, so their sum is the shares' sum.
  a_period_has_its_own_days(garden, period)
  if period.is_long() and garden.reading_over(period.last) is some(reading) {
    prove rain_on(gardens, garden, period.last) returns _
    prove shares_of(gardens, garden.spot, reading) returns _
    spec shares = shares_of(gardens, garden.spot, reading)
    prove every i, date in period.dates() { rain_on(gardens, garden, date) == shares[i] }
    prove every n in 0..=period.days {
      period.dates()[..n].sum(date => rain_on(gardens, garden, date) else 0) == shares[..n].sum()
    }
  }
}

// A day is covered by one of the garden's own readings, filled from its neighbors', or unknown. A
// total with an unknown day is only a lower limit. It `splits_a_reading` if it has only some of a
// long one's days.
pub data Total {
  depth: Depth,
  days_covered: Int,
  days_filled: Int,
  days_unknown: Int,
  splits_a_reading: Bool = false,
}

pub fn Total.is_estimate(self) -> Bool { @days_filled > 0 or @splits_a_reading }

// A "≈" says that blanks were filled or a reading was split, a "+" that there may have been more on
// unknown days, and a "?" that a flagged reading is included.
pub fn Total.text(self, unit: Unit, has_flag: Bool) -> Text {
  claim result.starts_with("≈") == (@days_filled > 0 or @splits_a_reading)
  claim result.ends_with(if has_flag { "+?" } else { "+" }) == (@days_unknown > 0)
  claim result.ends_with("?") == has_flag

  about = if @is_estimate() { "≈" } else { "" }
  or_more = if @days_unknown > 0 { "+" } else { "" }
  doubt = if has_flag { "?" } else { "" }
  "{about}{unit.number(@depth)}{or_more}{doubt}"
}

// Only the garden's own flags count, and not those of the readings that fill its blanks. Any
// share of a flagged reading counts.
pub fn includes_a_flag(month_checks: [Check], garden: Garden, days: Days) -> Bool {
  month_checks.any(
    made => made.garden_id == garden.id
      and made.is_flagged()
      and days.any(day => made.period.has(day))
  )
}

// The checks of a month's record are enough for a total of any of its days.
pub proof fn finds_just_its_own_flags(
  place: Neighborhood,
  position: Size,
  days: Days,
  month_of: Date,
) {
  spec gardens = place.gardens

  require position < gardens.size and every day in days { share_a_month(day, month_of) }

  spec on_record = month_on_record(gardens, month_of)
  claim if check_all(gardens, on_record) returns month_checks {
    includes_a_flag(month_checks, gardens[position], days) == any day in days {
      checks.check(gardens, position, day) is some(made) and made.is_flagged()
    }
  }

  if check_all(gardens, on_record) returns month_checks {
    prove every day in days {
      if gardens[position].covers(day) { on_record.has(day) }
    }

    prove every day in days {
      if checks.check(gardens, position, day) is some(made) { month_checks.has(made) }
    }

    prove every made in month_checks {
      every day in days {
        if made.garden_id == gardens[position].id and made.period.has(day) {
          checks.check(gardens, position, day) == made
        }
      }
    } by {
      // A long reading has the same check on whichever of its days it's asked for.
      if made.garden_id == gardens[position].id {
        a_period_has_its_own_days(gardens[position], made.period)
      }
    }
  }
}

// A garden that was never read has no total, since it would be all guesses.
pub fn total_of(gardens: [Garden], garden: Garden, days: Days) -> Total? {
  claim (result is none) == (every date in days { not garden.covers(date) })
  claim if result is some(total) {
    total.depth == days.sum(date => rain_on(gardens, garden, date) else 0)
      and total.days_unknown == days.count(date => rain_on(gardens, garden, date) is none)
      and total.days_filled + total.days_unknown == days.count(date => not garden.covers(date))
  }

  // Each day is counted once: as covered by a reading here, as filled from the neighbors, or as
  // unknown.
  claim if result is some(total) {
    total.days_covered == days.count(date => garden.covers(date))
      and total.days_filled
        == days.count(date => not garden.covers(date) and has_one_day_reading(gardens, date))
      and total.days_unknown
        == days.count(date => not garden.covers(date) and not has_one_day_reading(gardens, date))
      and total.days_covered + total.days_filled + total.days_unknown == days.size
  }

  claim if result is some(total) {
    total.splits_a_reading == any date in days { is_split(garden.reading_over(date)?.period, days) }
  }

  covering = readings_over(garden, days)
  if covering.is_empty() { return none }

  // `rain_on` alone would share out a long reading afresh for each of its days.
  shares = shares_by_day(gardens, garden, covering)
  var depth = 0, days_unknown = 0
  for done, date in days {
    invariant depth == days[..done].sum(day => rain_on(gardens, garden, day) else 0)
    invariant days_unknown == days[..done].count(day => rain_on(gardens, garden, day) is none)
    invariant days_unknown
      == days[..done].count(day => not garden.covers(day) and not has_one_day_reading(gardens, day))

    if shares.get(date) is some(share) {
      depth += share
    } else if rain_on(gardens, garden, date) is some(amount) {
      depth += amount
    } else {
      days_unknown += 1
    }
  }

  proof each_day_is_of_one_kind(gardens, garden, days)
  Total {
    depth,
    days_covered: covering.size,
    days_filled: days.size - covering.size - days_unknown,
    days_unknown,
    splits_a_reading: splits_a_reading(garden, days, shares),
  }
}

// The reading for each of these days that has one, so a long reading may be listed several times.
fn readings_over(garden: Garden, days: Days) -> List<DatedReading> {
  claim result.size == days.count(date => garden.covers(date))
  claim result.is_empty() == every date in days { not garden.covers(date) }
  claim every reading in result {
    any date in days { garden.reading_over(date) == reading }
  }

  claim every date in days {
    if garden.reading_over(date) is some(reading) { result.has(reading) }
  }

  var found = List<DatedReading>()
  for date in days {
    if garden.reading_over(date) is some(reading) { found.push(reading) }
  }

  found
}

// A reading is split if it has a share for a day that isn't among these.
fn splits_a_reading(garden: Garden, days: Days, shares: Map<Date, Amount>) -> Bool {
  proved require every day: Date {
    shares.has(day) == any date in days {
      garden.reading_over(date) is some(reading)
        and reading.period.is_long()
        and reading.period.has(day)
    }
  }

  claim result == any date in days { is_split(garden.reading_over(date)?.period, days) }

  goes_beyond = shares.any((date, _) => not days.has(date))
  prove goes_beyond or every day: Date {
    if shares.has(day) { days.has(day) }
  }

  prove goes_beyond or every date in days { not is_split(garden.reading_over(date)?.period, days) }
  goes_beyond
}

proof fn each_day_is_of_one_kind(gardens: [Garden], garden: Garden, days: [Date]) {
  spec blanks = days.count(date => not garden.covers(date))
  claim days.count(date => garden.covers(date)) + blanks == days.size
  claim blanks
    == days.count(date => not garden.covers(date) and has_one_day_reading(gardens, date))
      + days.count(date => not garden.covers(date) and not has_one_day_reading(gardens, date))

  if days.size > 0 {
    each_day_is_of_one_kind(gardens, garden, days[..days.size - 1])
  }
}

// The share of each day of the long ones among these readings.
fn shares_by_day(gardens: [Garden], garden: Garden, readings: [DatedReading]) -> Map<Date, Amount> {
  proved require every reading in readings { garden.reading_over(reading.period.last) == reading }
  claim every date, share in result {
    rain_on(gardens, garden, date) returns _ and rain_on(gardens, garden, date) == share
  }

  claim every date: Date {
    result.has(date)
      == any reading in readings { reading.period.is_long() and reading.period.has(date) }
  }

  var by_day = Map<Date, Amount>()
  for done, reading in readings {
    invariant every date, share in by_day {
      rain_on(gardens, garden, date) returns _ and rain_on(gardens, garden, date) == share
    }

    invariant every date: Date {
      by_day.has(date) == any it in readings[..done] { it.period.is_long() and it.period.has(date) }
    }

    proof a_period_has_its_own_days(garden, reading.period)
    prove every it in readings {
      if it.period.has(reading.period.last) { it == reading }
    } by {
      a_period_has_its_own_days(garden, it.period)
    }

    if not reading.period.is_long() or by_day.has(reading.period.last) { continue }
    shares = shares_of(gardens, garden.spot, reading)
    spec before = by_day
    for position, date in reading.period.dates() {
      invariant every day, share in by_day {
        rain_on(gardens, garden, day) returns _ and rain_on(gardens, garden, day) == share
      }

      invariant every day: Date {
        by_day.has(day) == (before.has(day) or reading.period.dates()[..position].has(day))
      }

      by_day[date] = shares[position]
    }
  }

  by_day
}

// The reading is a long one, and has a day that isn't among these.
spec fn is_split(covering: Period?, days: Days) -> Bool {
  covering is some(period) and period.is_long() and any day in period.dates() { not days.has(day) }
}

// A month's total never looks complete if the garden has a blank on a day that has come. It has a
// "≈" if a neighbor has a reading of just that day, and otherwise a "+".
pub proof fn no_blank_passes_as_dry(
  gardens: [Garden],
  garden: Garden,
  blank: Date,
  today: Date,
  unit: Unit,
  has_flag: Bool,
) {
  require not garden.covers(blank) and blank <= today

  spec days = month_to_date(gardens, blank.with_day(1), today)
  claim if total_of(gardens, garden, days) is some(total) {
    if has_one_day_reading(gardens, blank) {
      total.text(unit, has_flag).starts_with("≈")
    } else {
      total.text(unit, has_flag).ends_with(if has_flag { "+?" } else { "+" })
    }
  }

  prove days.has(blank)
  count_range(days, date => not garden.covers(date) and has_one_day_reading(gardens, date))
  count_range(days, date => not garden.covers(date) and not has_one_day_reading(gardens, date))
}

pub fn hooks_over(gardens: [Garden], days: Days) -> List<Hook> {
  claim every hook in result {
    any garden in gardens { hook_over(gardens, garden, days) == hook }
  }

  claim every garden in gardens {
    if hook_over(gardens, garden, days) is some(hook) { result.has(hook) }
  }

  claim if stand_apart(gardens) { are_apart(result) }

  gardens.filter_map(garden => hook_over(gardens, garden, days))
}

fn hook_over(gardens: [Garden], garden: Garden, days: Days) -> Hook? {
  Hook { spot: garden.spot, depth: (try total_of(gardens, garden, days)).depth }
}

pub fn tarp_over(neighborhood: Neighborhood, days: Days) -> Tarp? {
  spec gardens = neighborhood.gardens
  claim (result is none) == (every garden in gardens { total_of(gardens, garden, days) is none })

  // The tarp matches every garden's total, and stays between the least and the greatest of them.
  claim if result is some(tarp) {
    every garden in gardens {
      if total_of(gardens, garden, days) is some(total) { tarp.at(garden.spot) == total.depth }
    }
  }

  claim if result is some(tarp) {
    every spot: Spot {
      (any it in gardens {
        total_of(gardens, it, days) is some(low) and low.depth <= tarp.at(spot)
      })
        and (any it in gardens {
          total_of(gardens, it, days) is some(high) and tarp.at(spot) <= high.depth
        })
    }
  }

  tarp.hang(hooks_over(neighborhood.gardens, days))
}
