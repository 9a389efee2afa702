// Holds each reading against its prediction, and says whether it's a surprise.
import time { Date }
import ./amount { Amount }
import ./garden { Garden }
import ./opinions { least_leeway }
import ./period { Period }
import ./predictions { Prediction, hooks_without, is_fair, predict, predict_over }

pub type Verdict = agrees | wetter | drier

pub data Check {
  garden_id: Int,
  period: Period,
  amount: Amount,
  predicted: Prediction,
  is_confirmed: Bool,
}

pub fn Check.verdict(self) -> Verdict {
  claim (result == :agrees) == (@predicted.low <= @amount <= @predicted.high)
  claim (result == :wetter) == (@amount > @predicted.high)

  if @amount > @predicted.high {
    :wetter
  } else if @amount < @predicted.low {
    :drier
  } else {
    :agrees
  }
}

pub fn Check.is_surprise(self) -> Bool { @verdict() != :agrees }

// A surprise is flagged until someone confirms the reading.
pub fn Check.is_flagged(self) -> Bool {
  claim result == not (@is_confirmed or @predicted.low <= @amount <= @predicted.high)

  @is_surprise() and not @is_confirmed
}

// The check of the reading that covers this day.
pub fn check(gardens: [Garden], position: Size, date: Date) -> Check? {
  require position < gardens.size
  spec own = gardens[position].reading_over(date)?.period

  // A blank is never checked, so it can't be flagged as too dry.
  claim (result is none)
    == if own is some(period) { predict_over(gardens, position, period) is none } else { true }
  claim if result is some(made) {
    own == made.period
      and gardens[position].readings.get(made.period.last)?.amount == made.amount
      and predict_over(gardens, position, made.period) == made.predicted
      and made.garden_id == gardens[position].id
      and made.is_confirmed == gardens[position].is_confirmed_on(made.period.last)
  }

  // Nobody is flagged for a one-day reading that's close to all of the others.
  claim if result is some(made) and not made.period.is_long() and made.is_flagged() {
    any other in hooks_without(gardens, position, date) {
      (other.depth - made.amount).abs() > least_leeway
    }
  }

  // One that's far from what all the others agree on doesn't get past.
  claim if result is some(made) and not made.period.is_long() and not made.is_confirmed {
    agreed = made.predicted.depth
    is_far = (made.amount - agreed).abs() > least_leeway + agreed / 4
    if is_far and hooks_without(gardens, position, date).all(other => other.depth == agreed) {
      made.is_flagged()
    }
  }

  garden = gardens[position]
  reading = try garden.reading_over(date)
  period = reading.period
  predicted = try predict_over(gardens, position, period)
  prove period.is_long() or predict(gardens, position, date) == predicted
  prove period.is_long() or is_fair(predicted, hooks_without(gardens, position, date), garden.spot)
  Check {
    garden_id: garden.id,
    period,
    amount: reading.amount,
    predicted,
    is_confirmed: reading.is_confirmed,
  }
}

// Every check that can be made on these days, in order of day and then of garden. A long reading's
// comes on the first of them that it covers.
pub fn check_all(gardens: [Garden], days: [Date]) -> List<Check> {
  claim every made in result { is_one_of_the_checks(made, gardens, days) }

  claim every date in days {
    every position in 0..gardens.size {
      if check(gardens, position, date) is some(made) { result.has(made) }
    }
  }

  // No reading is checked twice, which would give it two says in a habit.
  claim if are_distinct(days) and have_own_ids(gardens) { has_no_repeats(result) }

  var made = List<Check>()
  for done, date in days {
    // Each check so far is of a reading that covers an earlier day, so no later day repeats it.
    invariant every one in made { is_one_of_the_checks(one, gardens, days) }
    invariant every one in made {
      any day in days[..done] { one.period.has(day) }
    }

    invariant every day in days[..done] { has_checks(made, gardens, gardens.size, day) }
    invariant if are_distinct(days) and have_own_ids(gardens) { has_no_repeats(made) }

    for position in 0..gardens.size {
      // These two aren't needed, but without them the search for a proof is long.
      invariant every day in days[..done] { has_checks(made, gardens, gardens.size, day) }
      invariant has_checks(made, gardens, position, date)

      invariant every one in made { is_one_of_the_checks(one, gardens, days) }
      invariant every one in made {
        (any day in days[..done] { one.period.has(day) })
          or (one.period.has(date)
            and any earlier in 0..position { gardens[earlier].id == one.garden_id })
      }

      invariant if are_distinct(days) and have_own_ids(gardens) { has_no_repeats(made) }

      period = gardens[position].reading_over(date)?.period else continue
      if period.is_long() and days[..done].any(day => period.has(day)) { continue }
      prove every one in made {
        if have_own_ids(gardens)
            and one.garden_id == gardens[position].id
            and one.period.last == period.last {
          one.period == period
        }
      }

      if check(gardens, position, date) is some(one) { made.push(one) }
    }
  }

  made
}

spec fn is_one_of_the_checks(made: Check, gardens: [Garden], days: [Date]) -> Bool {
  any date in days {
    any position in 0..gardens.size { check(gardens, position, date) == made }
  }
}

// Whatever checks the first `count` gardens have on this date are among those that were made.
spec fn has_checks(made: [Check], gardens: [Garden], count: Size, date: Date) -> Bool {
  every position in 0..min(count, gardens.size) {
    if check(gardens, position, date) is some(one) { made.has(one) }
  }
}

spec fn has_no_repeats(made: [Check]) -> Bool {
  every later in 0..made.size {
    every earlier in 0..later {
      made[earlier].period.last != made[later].period.last
        or made[earlier].garden_id != made[later].garden_id
    }
  }
}

spec fn are_distinct(days: [Date]) -> Bool {
  every later in 0..days.size {
    every earlier in 0..later { days[earlier] != days[later] }
  }
}

spec fn have_own_ids(gardens: [Garden]) -> Bool {
  every later in 0..gardens.size {
    every earlier in 0..later { gardens[earlier].id != gardens[later].id }
  }
}
