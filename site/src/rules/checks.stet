// Unhooks each gauge in turn, predicts it from the others, and says whether its reading is a
// surprise.
import time { Date }
import ./amount { Amount, Depth, millimeter }
import ./day { hooks_on }
import ./garden { Garden }
import ./tarp { Hook, is_in_range, sag_at }
import ./spot { Spot }

// With only one other gauge, there's no telling which of the two is off.
pub const fewest_witnesses = 2

// Gauges that stand side by side can differ by this much.
pub const least_leeway = 2 * millimeter

// `leeway` is how far a reading may be from `depth` without being a surprise.
pub data Prediction { depth: Depth, leeway: Depth }

// The day's hooks, apart from that of the garden at `position`.
pub fn hooks_without(gardens: [Garden], position: Size, date: Date) -> List<Hook> {
  require position < gardens.size

  hooks_on(gardens[..position], date) + hooks_on(gardens[position + 1..], date)
}

// Where the tarp settles over a garden once its own gauge is unhooked.
pub fn predict(gardens: [Garden], position: Size, date: Date) -> Prediction? {
  require position < gardens.size

  predict_from(hooks_without(gardens, position, date), gardens[position].spot)
}

fn predict_from(witnesses: [Hook], spot: Spot) -> Prediction? {
  claim (result is none) == (witnesses.size < fewest_witnesses)
  claim if result is some(predicted) {
    sag_at(witnesses, spot) == predicted.depth
      and is_in_range(predicted.depth, witnesses)
      and predicted.leeway >= least_leeway
  }

  if witnesses.size < fewest_witnesses { return none }
  depth = try sag_at(witnesses, spot)

  // Heavy rain varies more, and so does rain that the neighbors disagree on, as at a storm's edge.
  // That also stops one wild reading from getting the gardens all round it flagged.
  gaps = witnesses.map(hook => Hook { ..hook, depth: (hook.depth - depth).abs() })
  disagreement = try sag_at(gaps, spot)
  Prediction { depth, leeway: least_leeway + depth / 4 + 2 * disagreement }
}

// Whatever a gauge read, on this day or any other, its prediction and its leeway are the same.
pub proof fn own_readings_have_no_say(
  ours: [Garden],
  theirs: [Garden],
  position: Size,
  date: Date,
) {
  require position < ours.size and ours.size == theirs.size
  require identical(ours[..position], theirs[..position])
  require identical(ours[position + 1..], theirs[position + 1..])
  require ours[position].spot == theirs[position].spot
  claim predict(ours, position, date) == predict(theirs, position, date)
}

pub type Verdict = agrees | wetter | drier

pub data Check {
  garden_id: Int,
  date: Date,
  amount: Amount,
  predicted: Prediction,
  is_confirmed: Bool,
}

pub fn Check.verdict(self) -> Verdict {
  claim (result == :wetter) == (@amount - @predicted.depth > @predicted.leeway)
  claim (result == :drier) == (@predicted.depth - @amount > @predicted.leeway)

  if (@amount - @predicted.depth).abs() <= @predicted.leeway { return :agrees }
  if @amount > @predicted.depth { :wetter } else { :drier }
}

pub fn Check.is_surprise(self) -> Bool { @verdict() != :agrees }

// A surprise is flagged until someone confirms the reading.
pub fn Check.is_flagged(self) -> Bool { @is_surprise() and not @is_confirmed }

pub fn check(gardens: [Garden], position: Size, date: Date) -> Check? {
  require position < gardens.size
  spec own = gardens[position].amount_on(date)

  // A blank is never checked, so it can't be flagged as too dry.
  claim (result is none) == (own is none or predict(gardens, position, date) is none)
  claim if result is some(made) {
    own == made.amount
      and predict(gardens, position, date) == made.predicted
      and made.garden_id == gardens[position].id
      and made.date == date
      and made.is_confirmed == gardens[position].is_confirmed_on(date)
  }

  // Nobody is flagged for a reading that's close to all of the others.
  claim if result is some(made) and made.is_flagged() {
    any other in hooks_without(gardens, position, date) {
      (other.depth - made.amount).abs() > least_leeway
    }
  }

  garden = gardens[position]
  Check {
    garden_id: garden.id,
    date,
    amount: try garden.amount_on(date),
    predicted: try predict(gardens, position, date),
    is_confirmed: garden.is_confirmed_on(date),
  }
}

// Every check that can be made on these days, in order of day and then of garden.
pub fn check_all(gardens: [Garden], days: [Date]) -> List<Check> {
  claim every made in result {
    any position in 0..gardens.size { check(gardens, position, made.date) == made }
  }

  claim every date in days {
    every position in 0..gardens.size {
      if check(gardens, position, date) is some(made) { result.has(made) }
    }
  }

  var made = List<Check>()
  for date in days {
    for position in 0..gardens.size {
      if check(gardens, position, date) is some(one) { made.push(one) }
    }
  }

  made
}
