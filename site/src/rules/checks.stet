// Unhooks each gauge in turn, predicts it from the others, and says whether its reading is a
// surprise.
import time { Date }
import ./amount { Amount, Depth, millimeter }
import ./day { hooks_on }
import ./garden { Garden }
import ./neighborhood { stand_apart }
import ./period { Period }
import ./tarp { Hook, are_apart, is_in_range, is_sag_without, sag_at }
import ./spot { Spot }

// With only one other gauge, there's no telling which of the two is off.
pub const fewest_witnesses = 2

// Gauges that stand side by side can differ by this much.
pub const least_leeway = 2 * millimeter

// A reading from `low` to `high` is no surprise. `low` may be under 0. The opinions, which a habit
// has to hold against, are `depth` itself and what it would be without each other gauge in turn.
pub data Prediction {
  depth: Depth,
  lowest_opinion: Depth,
  highest_opinion: Depth,
  low: Int,
  high: Int,
} where lowest_opinion <= depth <= highest_opinion

// The day's hooks, apart from that of the garden at `position`.
pub fn hooks_without(gardens: [Garden], position: Size, date: Date) -> List<Hook> {
  require position < gardens.size
  claim every hook in result {
    any other in 0..gardens.size {
      other != position
        and gardens[other].spot == hook.spot
        and gardens[other].amount_on(date) == hook.depth
    }
  }

  claim every other, garden in gardens {
    if other != position and garden.amount_on(date) is some(depth) {
      result.has(Hook { spot: garden.spot, depth })
    }
  }

  claim if stand_apart(gardens) { are_apart(result) }

  hooks_on(gardens[..position], date) + hooks_on(gardens[position + 1..], date)
}

// Where the tarp settles over a garden once its own gauge is unhooked.
pub fn predict(gardens: [Garden], position: Size, date: Date) -> Prediction? {
  require position < gardens.size
  spec others = hooks_without(gardens, position, date)
  claim (result is none) == (others.size < 2)
  claim if result is some(predicted) { is_fair(predicted, others, gardens[position].spot) }
  claim if result is some(predicted) { has_its_range(predicted, others, gardens[position].spot) }
  claim if result is some(predicted) { doubts_each(predicted, others, gardens[position].spot) }

  predict_from(hooks_without(gardens, position, date), gardens[position].spot)
}

// The prediction for a reading that covers these days. For several, it's the sum of theirs.
pub fn predict_over(gardens: [Garden], position: Size, period: Period) -> Prediction? {
  require position < gardens.size
  spec dates = period.dates()
  claim (result is none) == any date in dates { hooks_without(gardens, position, date).size < 2 }
  claim if not period.is_long() { result == predict(gardens, position, period.last) }
  claim if period.is_long() and result is some(whole) {
    is_sum_of(whole, dates.map(date => predict(gardens, position, date)))
  }

  claim if period.is_long() {
    every date in dates { predict(gardens, position, date) returns _ }
  }

  // A catch that's just what the others predict is never a surprise.
  claim if result is some(whole) { whole.low <= whole.depth <= whole.high }

  if not period.is_long() { return predict(gardens, position, period.last) }
  add_up(period.dates().map(date => predict(gardens, position, date)))
}

// It's none if any day has no prediction.
fn add_up(daily: [Prediction?]) -> Prediction? {
  claim (result is none) == daily.any(day => day is none)
  claim if result is some(whole) { is_sum_of(whole, daily) }

  var whole = Prediction { depth: 0, lowest_opinion: 0, highest_opinion: 0, low: 0, high: 0 }
  for predicted in daily {
    day = try predicted
    whole = Prediction {
      depth: whole.depth + day.depth,
      lowest_opinion: whole.lowest_opinion + day.lowest_opinion,
      highest_opinion: whole.highest_opinion + day.highest_opinion,
      // A dry day can't have taken any of a wet day's rain back out of the gauge.
      low: whole.low + max(day.low, 0),
      high: whole.high + day.high,
    }
  }

  whole
}

spec fn is_sum_of(whole: Prediction, daily: [Prediction?]) -> Bool {
  whole.depth == daily.sum(day => day?.depth else 0)
    and whole.low == daily.sum(day => max(day?.low else 0, 0))
    and whole.high == daily.sum(day => day?.high else 0)
}

fn predict_from(witnesses: [Hook], spot: Spot) -> Prediction? {
  claim (result is none) == (witnesses.size < fewest_witnesses)
  claim if result is some(predicted) { is_fair(predicted, witnesses, spot) }
  claim if result is some(predicted) { has_its_range(predicted, witnesses, spot) }
  claim if result is some(predicted) { doubts_each(predicted, witnesses, spot) }

  if witnesses.size < fewest_witnesses { return none }
  allowed = try allowed_by(witnesses, spot)
  var low = allowed.low

  // One slipped decimal point would leave so much room that a false 0 got past.
  if witnesses.size > fewest_witnesses and find_the_wettest(witnesses) is some(at) {
    proof tarp.the_deepest_hook_lifts_nothing(witnesses, at, spot)
    low = max(low, (try allowed_without(at, witnesses, spot)).low)
  }

  sags = tarp.sags_without_each(witnesses, spot)
  Prediction {
    depth: allowed.depth,
    lowest_opinion: min(allowed.depth, try sags.min()),
    highest_opinion: max(allowed.depth, try sags.max()),
    low,
    high: allowed.high,
  }
}

// It's none unless one witness is wetter than all the rest.
fn find_the_wettest(witnesses: [Hook]) -> Size? {
  claim if result is some(at) { is_wettest(at, witnesses) }
  claim every at in 0..witnesses.size {
    if is_wettest(at, witnesses) { result == at }
  }

  most = try witnesses.map(hook => hook.depth).max()
  at = try witnesses.find_where(hook => hook.depth == most)
  if witnesses[at + 1..].any(hook => hook.depth == most) { none } else { at }
}

spec fn is_wettest(at: Size, witnesses: [Hook]) -> Bool {
  at < witnesses.size
    and every other, hook in witnesses { other == at or hook.depth < witnesses[at].depth }
}

// What some witnesses expect at a spot, and the range that they'd allow.
type Opinion { depth: Depth, low: Int, high: Int }

// What all the witnesses expect, with all the room that any of their opinions gives.
fn allowed_by(witnesses: [Hook], spot: Spot) -> Opinion? {
  claim result?.depth == sag_at(witnesses, spot)
  claim result?.low == opinions_of(witnesses, spot).map(it => it.low).min()
  claim result?.high == opinions_of(witnesses, spot).map(it => it.high).max()
  claim if result is some(allowed) { is_sound(allowed, witnesses) }

  opinions = opinions_of(witnesses, spot)
  Opinion {
    depth: (try opinions.first()).depth,
    low: try opinions.map(opinion => opinion.low).min(),
    high: try opinions.map(opinion => opinion.high).max(),
  }
}

// The same, as if the witness at `at` were blank.
fn allowed_without(at: Size, witnesses: [Hook], spot: Spot) -> Opinion? {
  require at < witnesses.size
  claim result == allowed_by(witnesses.without(at), spot)
  claim (result is none) == (witnesses.size == 1)

  allowed_by(witnesses[..at] + witnesses[at + 1..], spot)
}

// The nearest gauge may have nearly all the say, and it may be the one that's wrong. So the rest
// are asked without it too.
fn opinions_of(witnesses: [Hook], spot: Spot) -> List<Opinion> {
  // One comes from all the witnesses, and one without each that's as near as any. There's no other.
  claim result.first() == estimate(witnesses, spot)
  claim every doubted in witnesses {
    if is_nearest(doubted, witnesses, spot)
        and estimate_without(doubted, witnesses, spot) is some(opinion) {
      result.has(opinion)
    }
  }

  claim every opinion in result {
    estimate(witnesses, spot) == opinion or any doubted in witnesses {
      is_nearest(doubted, witnesses, spot) and estimate_without(doubted, witnesses, spot) == opinion
    }
  }

  claim every opinion in result { is_sound(opinion, witnesses) }

  var opinions: List<Opinion> = [estimate(witnesses, spot) else return []]
  for doubted in witnesses {
    if is_nearest(doubted, witnesses, spot)
        and estimate_without(doubted, witnesses, spot) is some(opinion) {
      opinions.push(opinion)
    }
  }

  opinions
}

fn is_nearest(hook: Hook, witnesses: [Hook], spot: Spot) -> Bool {
  claim result == every other in witnesses {
    hook.spot.distance_squared(spot) <= other.spot.distance_squared(spot)
  }

  distance = hook.spot.distance_squared(spot)
  not witnesses.any(other => other.spot.distance_squared(spot) < distance)
}

fn estimate_without(doubted: Hook, witnesses: [Hook], spot: Spot) -> Opinion? {
  claim result == estimate(witnesses.filter(it => it != doubted), spot)
  claim if result is some(opinion) { is_sound(opinion, witnesses) }

  estimate(witnesses.filter(hook => hook != doubted), spot)
}

fn estimate(witnesses: [Hook], spot: Spot) -> Opinion? {
  claim result?.depth == sag_at(witnesses, spot)
  claim if result is some(opinion) { is_sound(opinion, witnesses) }

  // The room is 2 mm, a quarter of the prediction, and twice the witnesses' average distance from
  // it.
  claim if result is some(predicted) {
    distances =
      witnesses.map(it => Hook { spot: it.spot, depth: (it.depth - predicted.depth).abs() })
    sag_at(distances, spot) is some(spread)
      and predicted.high - predicted.depth == 2 * millimeter + predicted.depth / 4 + 2 * spread
      and predicted.depth - predicted.low == predicted.high - predicted.depth
  }

  depth = try sag_at(witnesses, spot)

  // Heavy rain varies more, and so does rain that the neighbors disagree on, as at a storm's edge.
  gaps = witnesses.map(hook => Hook { ..hook, depth: (hook.depth - depth).abs() })
  leeway = least_leeway + depth / 4 + 2 * (try sag_at(gaps, spot))
  Opinion { depth, low: depth - leeway, high: depth + leeway }
}

// An opinion is within the witnesses' range, and has only the least room if they all agree with it.
spec fn is_sound(opinion: Opinion, witnesses: [Hook]) -> Bool {
  is_in_range(opinion.depth, witnesses)
    and opinion.low + least_leeway <= opinion.depth <= opinion.high - least_leeway
    and if witnesses.all(hook => hook.depth == opinion.depth) {
      leeway = least_leeway + opinion.depth / 4
      opinion.low == opinion.depth - leeway and opinion.high == opinion.depth + leeway
    }
}

// A prediction is the sag of the witnesses' tarp, with room on both sides. If they all agree, there
// is only the least room.
spec fn is_fair(predicted: Prediction, witnesses: [Hook], spot: Spot) -> Bool {
  sag_at(witnesses, spot) == predicted.depth
    and is_in_range(predicted.depth, witnesses)
    and is_in_range(predicted.lowest_opinion, witnesses)
    and is_in_range(predicted.highest_opinion, witnesses)
    and predicted.low + least_leeway <= predicted.depth <= predicted.high - least_leeway
    and if witnesses.all(hook => hook.depth == predicted.depth) {
      leeway = least_leeway + predicted.depth / 4
      predicted.low == predicted.depth - leeway and predicted.high == predicted.depth + leeway
    }
}

// The range runs over all the room that the opinions give. But if one of three or more witnesses is
// the wettest, it starts no lower than it would if that one were blank.
spec fn has_its_range(predicted: Prediction, witnesses: [Hook], spot: Spot) -> Bool {
  allowed_by(witnesses, spot) is some(allowed)
    and predicted.high == allowed.high
    and if witnesses.size >= 3 and any at in 0..witnesses.size { is_wettest(at, witnesses) } {
      every at in 0..witnesses.size {
        if is_wettest(at, witnesses) {
          allowed_without(at, witnesses, spot) is some(without)
            and predicted.low == max(allowed.low, without.low)
        }
      }
    } else {
      predicted.low == allowed.low
    }
}

// Whichever witness is left out, the rest predict something from the lowest opinion to the highest.
// And each of those two is such a prediction, or the one from all the witnesses.
spec fn doubts_each(predicted: Prediction, witnesses: [Hook], spot: Spot) -> Bool {
  (every at in 0..witnesses.size {
    if sag_at(witnesses.without(at), spot) returns found {
      found is some(sag) and predicted.lowest_opinion <= sag <= predicted.highest_opinion
    }
  })
    and every opinion in [predicted.lowest_opinion, predicted.highest_opinion] {
      opinion == predicted.depth
        or any at in 0..witnesses.size { is_sag_without(opinion, witnesses, at, spot) }
    }
}

// Whatever a gauge read, on this day or any other, the same gauges judge it, and its prediction and
// its range are the same.
pub proof fn own_readings_have_no_say(
  ours: [Garden],
  theirs: [Garden],
  position: Size,
  date: Date,
) {
  require position < ours.size and ours.size == theirs.size
  require identical(ours[..position], theirs[..position])
  require identical(ours[position + 1..], theirs[position + 1..])
  require ours[position].spot == theirs[position].spot
  claim hooks_without(ours, position, date) == hooks_without(theirs, position, date)
  claim predict(ours, position, date) == predict(theirs, position, date)
}

// The same goes for a reading of several days.
pub proof fn own_readings_have_no_say_over(
  ours: [Garden],
  theirs: [Garden],
  position: Size,
  period: Period,
) {
  require position < ours.size and ours.size == theirs.size
  require identical(ours[..position], theirs[..position])
  require identical(ours[position + 1..], theirs[position + 1..])
  require ours[position].spot == theirs[position].spot
  claim if predict_over(ours, position, period) returns one
      and predict_over(theirs, position, period) returns other {
    one == other
  }

  if period.is_long()
      and predict_over(ours, position, period) returns _
      and predict_over(theirs, position, period) returns _ {
    prove every date in period.dates() {
      predict(ours, position, date) == predict(theirs, position, date)
    } by {
      own_readings_have_no_say(ours, theirs, position, date)
    }

    prove identical(
      period.dates().map(date => predict(ours, position, date)),
      period.dates().map(date => predict(theirs, position, date)),
    )
  } else {
    own_readings_have_no_say(ours, theirs, position, period.last)
  }
}

pub type Verdict = agrees | wetter | drier

pub data Check {
  garden_id: Int,
  period: Period,
  amount: Amount,
  predicted: Prediction,
  is_confirmed: Bool,
}

pub fn Check.verdict(self) -> Verdict {
  claim (result == :agrees) == (@predicted.low <= @amount <= @predicted.high)
  claim (result == :wetter) == (@amount > @predicted.high)

  if @amount > @predicted.high {
    :wetter
  } else if @amount < @predicted.low {
    :drier
  } else {
    :agrees
  }
}

pub fn Check.is_surprise(self) -> Bool { @verdict() != :agrees }

// A surprise is flagged until someone confirms the reading.
pub fn Check.is_flagged(self) -> Bool {
  claim result == not (@is_confirmed or @predicted.low <= @amount <= @predicted.high)

  @is_surprise() and not @is_confirmed
}

// The check of the reading that covers this day.
pub fn check(gardens: [Garden], position: Size, date: Date) -> Check? {
  require position < gardens.size
  spec own = gardens[position].reading_over(date)?.period

  // A blank is never checked, so it can't be flagged as too dry.
  claim (result is none)
    == if own is some(period) { predict_over(gardens, position, period) is none } else { true }
  claim if result is some(made) {
    own == made.period
      and gardens[position].readings.get(made.period.last)?.amount == made.amount
      and predict_over(gardens, position, made.period) == made.predicted
      and made.garden_id == gardens[position].id
      and made.is_confirmed == gardens[position].is_confirmed_on(made.period.last)
  }

  // Nobody is flagged for a one-day reading that's close to all of the others.
  claim if result is some(made) and not made.period.is_long() and made.is_flagged() {
    any other in hooks_without(gardens, position, date) {
      (other.depth - made.amount).abs() > least_leeway
    }
  }

  // One that's far from what all the others agree on doesn't get past.
  claim if result is some(made) and not made.period.is_long() and not made.is_confirmed {
    agreed = made.predicted.depth
    is_far = (made.amount - agreed).abs() > least_leeway + agreed / 4
    if is_far and hooks_without(gardens, position, date).all(other => other.depth == agreed) {
      made.is_flagged()
    }
  }

  garden = gardens[position]
  reading = try garden.reading_over(date)
  period = reading.period
  predicted = try predict_over(gardens, position, period)
  prove period.is_long() or predict(gardens, position, date) == predicted
  prove period.is_long() or is_fair(predicted, hooks_without(gardens, position, date), garden.spot)
  Check {
    garden_id: garden.id,
    period,
    amount: reading.amount,
    predicted,
    is_confirmed: reading.is_confirmed,
  }
}

// Every check that can be made on these days, in order of day and then of garden. A long reading's
// comes on the first of them that it covers.
pub fn check_all(gardens: [Garden], days: [Date]) -> List<Check> {
  claim every made in result { is_one_of_the_checks(made, gardens, days) }

  claim every date in days {
    every position in 0..gardens.size {
      if check(gardens, position, date) is some(made) { result.has(made) }
    }
  }

  // No reading is checked twice, which would give it two says in a habit.
  claim if are_distinct(days) and have_own_ids(gardens) { has_no_repeats(result) }

  var made = List<Check>()
  for done, date in days {
    // Each check so far is of a reading that covers an earlier day, so no later day repeats it.
    invariant every one in made { is_one_of_the_checks(one, gardens, days) }
    invariant every one in made {
      any day in days[..done] { one.period.has(day) }
    }

    invariant every day in days[..done] { has_checks(made, gardens, gardens.size, day) }
    invariant if are_distinct(days) and have_own_ids(gardens) { has_no_repeats(made) }

    for position in 0..gardens.size {
      // These two aren't needed, but without them the search for a proof is long.
      invariant every day in days[..done] { has_checks(made, gardens, gardens.size, day) }
      invariant has_checks(made, gardens, position, date)

      invariant every one in made { is_one_of_the_checks(one, gardens, days) }
      invariant every one in made {
        (any day in days[..done] { one.period.has(day) })
          or (one.period.has(date)
            and any earlier in 0..position { gardens[earlier].id == one.garden_id })
      }

      invariant if are_distinct(days) and have_own_ids(gardens) { has_no_repeats(made) }

      period = gardens[position].reading_over(date)?.period else continue
      if period.is_long() and days[..done].any(day => period.has(day)) { continue }
      prove every one in made {
        if have_own_ids(gardens)
            and one.garden_id == gardens[position].id
            and one.period.last == period.last {
          one.period == period
        }
      }

      if check(gardens, position, date) is some(one) { made.push(one) }
    }
  }

  made
}

spec fn is_one_of_the_checks(made: Check, gardens: [Garden], days: [Date]) -> Bool {
  any date in days {
    any position in 0..gardens.size { check(gardens, position, date) == made }
  }
}

// Whatever checks the first `count` gardens have on this date are among those that were made.
spec fn has_checks(made: [Check], gardens: [Garden], count: Size, date: Date) -> Bool {
  every position in 0..min(count, gardens.size) {
    if check(gardens, position, date) is some(one) { made.has(one) }
  }
}

spec fn has_no_repeats(made: [Check]) -> Bool {
  every later in 0..made.size {
    every earlier in 0..later {
      made[earlier].period.last != made[later].period.last
        or made[earlier].garden_id != made[later].garden_id
    }
  }
}

spec fn are_distinct(days: [Date]) -> Bool {
  every later in 0..days.size {
    every earlier in 0..later { days[earlier] != days[later] }
  }
}

spec fn have_own_ids(gardens: [Garden]) -> Bool {
  every later in 0..gardens.size {
    every earlier in 0..later { gardens[earlier].id != gardens[later].id }
  }
}
