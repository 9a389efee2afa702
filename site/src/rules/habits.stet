// Finds a gauge that leans the same way all month, as one under a tree does, even though no single
// reading of it is a surprise.
import time { Date }
import ./amount { millimeter }
import ./checks { Check, check_all }
import ./garden { Garden }
import ./neighborhood { Neighborhood }
import ./predictions { own_readings_have_no_say, predict }

// A percentage of a drizzle means little, so only days with at least this much predicted count.
const least_rain = 3 * millimeter
const fewest_wet_days = 5

pub type Lean = low | level | high

// `percent` is the gauge's reading as a share of its prediction, on the median wet day.
pub data Habit { garden_id: Int, percent: Int, wet_days: Int, lean: Lean }

// It's none until there have been enough wet days to tell. A long reading has no say.
pub fn habit_of(checks: [Check], garden_id: Int) -> Habit? {
  spec wet = checks.filter(
    it => it.garden_id == garden_id and it.period.days == 1 and it.predicted.depth >= 3 * millimeter
  )
  claim (result is none) == (wet.size < 5)
  claim if result is some(habit) {
    habit.garden_id == garden_id
      and habit.wet_days == wet.size
      and (habit.lean == :low) == (4 * wet.count(is_low) >= 3 * wet.size)
      and (habit.lean == :high) == (4 * wet.count(is_high) >= 3 * wet.size)
  }

  claim if result is some(habit) {
    percents = wet.map(percent_of_prediction).sorted()
    percents[(wet.size - 1) / 2] <= habit.percent <= percents[wet.size / 2]
  }

  habit_over(wet_checks(checks, garden_id), garden_id)
}

fn wet_checks(checks: [Check], garden_id: Int) -> List<Check> {
  checks.filter(
    check => check.garden_id == garden_id
      and not check.period.is_long()
      and check.predicted.depth >= least_rain
  )
}

fn habit_over(wet: [Check], garden_id: Int) -> Habit? {
  if wet.size < fewest_wet_days { return none }
  percents = wet.map(percent_of_prediction).sorted()
  median = (percents[(percents.size - 1) / 2] + percents[percents.size / 2]) / 2
  Habit { garden_id, percent: median, wet_days: wet.size, lean: usual_lean(wet) }
}

spec fn is_low(check: Check) -> Bool {
  check.predicted.swing is some(swing)
    and swing.lowest > 0
    and 100 * check.amount <= 80 * swing.lowest
}

spec fn is_high(check: Check) -> Bool {
  check.predicted.swing is some(swing)
    and check.amount > 0
    and 100 * check.amount >= 125 * swing.highest
}

// A gauge's habit comes from its own checks alone. Each sets one of its readings against a
// prediction that's the same in `theirs`, where that gauge may have read anything, or nothing.
pub proof fn own_readings_have_no_say_in_a_habit(
  place: Neighborhood,
  theirs: [Garden],
  position: Size,
  days: [Date],
) {
  spec ours = place.gardens

  require position < ours.size and ours.size == theirs.size
  require identical(ours[..position], theirs[..position])
  require identical(ours[position + 1..], theirs[position + 1..])
  require ours[position].spot == theirs[position].spot

  spec garden = ours[position]
  spec all = check_all(ours, days)
  spec own = all.filter(check => check.garden_id == garden.id)
  claim habit_of(all, garden.id) == habit_of(own, garden.id)
  claim every check in own {
    check.period.is_long()
      or (garden.amount_on(check.period.last) == check.amount
        and predict(theirs, position, check.period.last) == check.predicted)
  }

  only_own_checks_count(all, garden.id)
  prove every check in own { checks.check(ours, position, check.period.last) == check }
  prove every check in own {
    check.period.is_long() or predict(theirs, position, check.period.last) == check.predicted
  } by {
    own_readings_have_no_say(ours, theirs, position, check.period.last)
  }
}

proof fn only_own_checks_count(checks: [Check], id: Int) {
  claim wet_checks(checks, id) == wet_checks(checks.filter(check => check.garden_id == id), id)

  if checks.size > 0 { only_own_checks_count(checks[..checks.size - 1], id) }
}

fn percent_of_prediction(check: Check) -> Int {
  require check.predicted.depth > 0
  claim 2 * (result * check.predicted.depth - 100 * check.amount).abs() <= check.predicted.depth

  (check.amount * 100 + check.predicted.depth / 2) / check.predicted.depth
}

// A gauge has a habit if it leans the same way on three wet days out of four.
fn usual_lean(wet: [Check]) -> Lean {
  require not wet.is_empty()
  claim (result == :low) == (4 * wet.count(is_low) >= 3 * wet.size)
  claim (result == :high) == (4 * wet.count(is_high) >= 3 * wet.size)

  proof count_same(wet, is_low, check => lean_of(check) == :low)

  // The same goes for high days, and no day is both.
  proof count_same(wet, is_high, check => lean_of(check) == :high)
  proof counts_overlap(wet, is_low, is_high)
  for lean in [Lean.low, Lean.high] {
    if 4 * wet.count(check => lean_of(check) == lean) >= 3 * wet.size { return lean }
  }

  :level
}

// It has to lean whichever other gauge is left out, or a sheltered one would make those round it
// look high.
fn lean_of(check: Check) -> Lean {
  // A reading that's within its prediction's swing is never held against its gauge.
  claim if result == :low {
    check.predicted.swing is some(swing) and check.amount < swing.lowest
  }

  claim if result == :high {
    check.predicted.swing is some(swing) and check.amount > swing.highest
  }

  // Only a long reading has no swing, and it leans neither way.
  swing = check.predicted.swing else return :level

  // 0 is 80% of 0, but a dry gauge isn't low if only the one next door had any rain.
  if check.amount == swing.lowest { return :level }
  if 5 * check.amount <= 4 * swing.lowest { return :low }
  if 4 * check.amount >= 5 * swing.highest { return :high }
  :level
}
