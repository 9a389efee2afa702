// Finds a gauge that leans the same way all month, as one under a tree does, even though no single
// reading of it is a surprise.
import ./amount { millimeter }
import ./checks { Check }

// A percentage of a drizzle means little, so only days with at least this much predicted count.
const least_rain = 3 * millimeter
const fewest_wet_days = 5

pub type Lean = low | level | high

// `percent` is the gauge's reading as a share of its prediction, on the median wet day.
pub data Habit { garden_id: Int, percent: Int, wet_days: Int, lean: Lean }

// It's none until there have been enough wet days to tell.
pub fn habit_of(checks: [Check], garden_id: Int) -> Habit? {
  wet = checks.filter(check => check.garden_id == garden_id and check.predicted.depth >= least_rain)
  if wet.size < fewest_wet_days { return none }
  percents = wet.map(percent_of_prediction).sorted()
  median = (percents[(percents.size - 1) / 2] + percents[percents.size / 2]) / 2
  Habit { garden_id, percent: median, wet_days: wet.size, lean: usual_lean(wet) }
}

fn percent_of_prediction(check: Check) -> Int {
  (check.amount * 100 + check.predicted.depth / 2) / check.predicted.depth
}

// A gauge has a habit if it leans the same way on three wet days out of four.
fn usual_lean(wet: [Check]) -> Lean {
  for lean in [Lean.low, Lean.high] {
    if 4 * wet.count(check => lean_of(check) == lean) >= 3 * wet.size { return lean }
  }

  :level
}

// The second opinion has to agree, or a sheltered gauge would make the one next door look high.
fn lean_of(check: Check) -> Lean {
  // A reading that matches either prediction is never held against its gauge.
  claim if result == :low {
    check.amount < check.predicted.depth and check.amount < check.predicted.second_opinion
  }

  claim if result == :high {
    check.amount > check.predicted.depth and check.amount > check.predicted.second_opinion
  }

  (first, second) = (check.predicted.depth, check.predicted.second_opinion)

  // 0 is 80% of 0, but a dry gauge isn't low if only the one next door had any rain.
  if check.amount == min(first, second) { return :level }
  if 5 * check.amount <= 4 * min(first, second) { return :low }
  if 4 * check.amount >= 5 * max(first, second) { return :high }
  :level
}
