// Unhooks a gauge, and predicts it from the others. Nothing here looks at its own readings.
import time { Date }
import ./amount { Depth }
import ./day { hooks_on }
import ./garden { Garden }
import ./neighborhood { stand_apart }
import ./opinions { allowed_by, least_leeway }
import ./period { Period }
import ./spot { Spot }
import ./tarp { Hook, all_but, are_apart, is_in_range, is_sag_without, sag_at }

// With only one other gauge, there's no telling which of the two is off.
pub const fewest_witnesses = 2

// A reading from `low` to `high` is no surprise. `low` may be under 0. Only one day's prediction
// has a swing, since only habits need it, and a long reading has no say in those.
pub data Prediction { depth: Depth, low: Int, high: Int, swing: Swing? = none }
  where (swing?.lowest else depth) <= depth <= (swing?.highest else depth)

// How far a predicted depth would move, either way, if any one of the other gauges were left out.
pub data Swing { lowest: Depth, highest: Depth }

// The day's hooks, apart from that of the garden at `position`.
pub fn hooks_without(gardens: [Garden], position: Size, date: Date) -> List<Hook> {
  require position < gardens.size
  claim every hook in result {
    any other in 0..gardens.size {
      other != position
        and gardens[other].spot == hook.spot
        and gardens[other].amount_on(date) == hook.depth
    }
  }

  claim every other, garden in gardens {
    if other != position and garden.amount_on(date) is some(depth) {
      result.has(Hook { spot: garden.spot, depth })
    }
  }

  claim if stand_apart(gardens) { are_apart(result) }

  hooks_on(gardens[..position], date) + hooks_on(gardens[position + 1..], date)
}

// Where the tarp settles over a garden once its own gauge is unhooked.
pub fn predict(gardens: [Garden], position: Size, date: Date) -> Prediction? {
  require position < gardens.size
  spec others = hooks_without(gardens, position, date)
  claim (result is none) == (others.size < 2)
  claim if result is some(predicted) { is_fair(predicted, others, gardens[position].spot) }
  claim if result is some(predicted) { has_its_range(predicted, others, gardens[position].spot) }
  claim if result is some(predicted) { has_its_swing(predicted, others, gardens[position].spot) }

  predict_from(hooks_without(gardens, position, date), gardens[position].spot)
}

// The prediction for a reading that covers these days. For several, it's the sum of theirs.
pub fn predict_over(gardens: [Garden], position: Size, period: Period) -> Prediction? {
  require position < gardens.size
  spec dates = period.dates()
  claim (result is none) == any date in dates { hooks_without(gardens, position, date).size < 2 }
  claim if not period.is_long() { result == predict(gardens, position, period.last) }
  claim if period.is_long() and result is some(whole) {
    is_sum_of(whole, dates.map(date => predict(gardens, position, date)))
  }

  claim if period.is_long() {
    every date in dates { predict(gardens, position, date) returns _ }
  }

  // A catch that's just what the others predict is never a surprise.
  claim if result is some(whole) { whole.low <= whole.depth <= whole.high }

  if not period.is_long() { return predict(gardens, position, period.last) }
  add_up(period.dates().map(date => predict(gardens, position, date)))
}

// It's none if any day has no prediction.
fn add_up(daily: [Prediction?]) -> Prediction? {
  claim (result is none) == daily.any(day => day is none)
  claim if result is some(whole) { is_sum_of(whole, daily) }

  var whole = Prediction { depth: 0, low: 0, high: 0 }
  for predicted in daily {
    day = try predicted
    whole = Prediction {
      depth: whole.depth + day.depth,
      // A dry day can't have taken any of a wet day's rain back out of the gauge.
      low: whole.low + max(day.low, 0),
      high: whole.high + day.high,
    }
  }

  whole
}

spec fn is_sum_of(whole: Prediction, daily: [Prediction?]) -> Bool {
  whole.depth == daily.sum(day => day?.depth else 0)
    and whole.low == daily.sum(day => max(day?.low else 0, 0))
    and whole.high == daily.sum(day => day?.high else 0)
}

fn predict_from(witnesses: [Hook], spot: Spot) -> Prediction? {
  claim (result is none) == (witnesses.size < fewest_witnesses)
  claim if result is some(predicted) { is_fair(predicted, witnesses, spot) }
  claim if result is some(predicted) { has_its_range(predicted, witnesses, spot) }
  claim if result is some(predicted) { has_its_swing(predicted, witnesses, spot) }

  if witnesses.size < fewest_witnesses { return none }
  allowed = try allowed_by(witnesses, spot)
  var low = allowed.low

  // One slipped decimal point would leave so much room that a false 0 got past.
  if witnesses.size > fewest_witnesses and find_the_wettest(witnesses) is some(at) {
    proof tarp.the_deepest_hook_lifts_nothing(witnesses, at, spot)
    low = max(low, (try allowed_by(all_but(witnesses, at), spot)).low)
  }

  sags = tarp.sags_without_each(witnesses, spot)
  Prediction {
    depth: allowed.depth,
    low,
    high: allowed.high,
    swing: Swing {
      lowest: min(allowed.depth, try sags.min()),
      highest: max(allowed.depth, try sags.max()),
    },
  }
}

// It's none unless one witness is wetter than all the rest.
fn find_the_wettest(witnesses: [Hook]) -> Size? {
  claim if result is some(at) { is_wettest(at, witnesses) }
  claim every at in 0..witnesses.size {
    if is_wettest(at, witnesses) { result == at }
  }

  most = try witnesses.map(hook => hook.depth).max()
  at = try witnesses.find_where(hook => hook.depth == most)
  if witnesses[at + 1..].any(hook => hook.depth == most) { none } else { at }
}

spec fn is_wettest(at: Size, witnesses: [Hook]) -> Bool {
  at < witnesses.size
    and every other, hook in witnesses { other == at or hook.depth < witnesses[at].depth }
}

// A prediction is the sag of the witnesses' tarp, with room on both sides. If they all agree, there
// is only the least room.
pub spec fn is_fair(predicted: Prediction, witnesses: [Hook], spot: Spot) -> Bool {
  sag_at(witnesses, spot) == predicted.depth
    and is_in_range(predicted.depth, witnesses)
    and predicted.low + least_leeway <= predicted.depth <= predicted.high - least_leeway
    and if witnesses.all(hook => hook.depth == predicted.depth) {
      leeway = least_leeway + predicted.depth / 4
      predicted.low == predicted.depth - leeway and predicted.high == predicted.depth + leeway
    }
}

// The range runs over all the room that the opinions give. But if one of three or more witnesses is
// the wettest, it starts no lower than it would if that one were blank.
spec fn has_its_range(predicted: Prediction, witnesses: [Hook], spot: Spot) -> Bool {
  allowed_by(witnesses, spot) is some(allowed)
    and predicted.high == allowed.high
    and if witnesses.size >= 3 and any at in 0..witnesses.size { is_wettest(at, witnesses) } {
      every at in 0..witnesses.size {
        if is_wettest(at, witnesses) {
          allowed_by(witnesses.without(at), spot) is some(without)
            and predicted.low == max(allowed.low, without.low)
        }
      }
    } else {
      predicted.low == allowed.low
    }
}

// Whichever witness is left out, the rest predict something within the swing. Each of its ends is
// such a prediction, or the one from all the witnesses, and is within what they read.
spec fn has_its_swing(predicted: Prediction, witnesses: [Hook], spot: Spot) -> Bool {
  predicted.swing is some(swing)
    and (every at in 0..witnesses.size {
      if sag_at(witnesses.without(at), spot) returns found {
        found is some(sag) and swing.lowest <= sag <= swing.highest
      }
    })
    and every end in [swing.lowest, swing.highest] {
      is_in_range(end, witnesses)
        and (end == predicted.depth
          or any at in 0..witnesses.size { is_sag_without(end, witnesses, at, spot) })
    }
}

// Whatever a gauge read, on this day or any other, the same gauges judge it, and its prediction and
// its range are the same.
pub proof fn own_readings_have_no_say(
  ours: [Garden],
  theirs: [Garden],
  position: Size,
  date: Date,
) {
  require position < ours.size and ours.size == theirs.size
  require identical(ours[..position], theirs[..position])
  require identical(ours[position + 1..], theirs[position + 1..])
  require ours[position].spot == theirs[position].spot
  claim hooks_without(ours, position, date) == hooks_without(theirs, position, date)
  claim predict(ours, position, date) == predict(theirs, position, date)
}

// The same goes for a reading of several days.
pub proof fn own_readings_have_no_say_over(
  ours: [Garden],
  theirs: [Garden],
  position: Size,
  period: Period,
) {
  require position < ours.size and ours.size == theirs.size
  require identical(ours[..position], theirs[..position])
  require identical(ours[position + 1..], theirs[position + 1..])
  require ours[position].spot == theirs[position].spot
  claim if predict_over(ours, position, period) returns one
      and predict_over(theirs, position, period) returns other {
    one == other
  }

  if period.is_long()
      and predict_over(ours, position, period) returns _
      and predict_over(theirs, position, period) returns _ {
    prove every date in period.dates() {
      predict(ours, position, date) == predict(theirs, position, date)
    } by {
      own_readings_have_no_say(ours, theirs, position, date)
    }

    prove identical(
      period.dates().map(date => predict(ours, position, date)),
      period.dates().map(date => predict(theirs, position, date)),
    )
  } else {
    own_readings_have_no_say(ours, theirs, position, period.last)
  }
}
