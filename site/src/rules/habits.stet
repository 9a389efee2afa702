// Finds a gauge that leans the same way all month, as one under a tree does, even though no single
// reading of it is a surprise.
import ./amount { millimeter }
import ./checks { Check }

// A percentage of a drizzle means little, so only days with at least this much predicted count.
const least_rain = 3 * millimeter
const fewest_wet_days = 5

pub type Lean = low | level | high

// `percent` is the gauge's reading as a share of its prediction, on the median wet day.
pub data Habit { garden_id: Int, percent: Int, wet_days: Int, lean: Lean }

// It's none until there have been enough wet days to tell.
pub fn habit_of(checks: [Check], garden_id: Int) -> Habit? {
  percents = checks
    .filter(check => check.garden_id == garden_id and check.predicted.depth >= least_rain)
    .map(check => (check.amount * 100 + check.predicted.depth / 2) / check.predicted.depth)
    .sorted()
  if percents.size < fewest_wet_days { return none }
  median = (percents[(percents.size - 1) / 2] + percents[percents.size / 2]) / 2
  Habit { garden_id, percent: median, wet_days: percents.size, lean: lean_of(percents) }
}

// A gauge leans if it's well off, in the same direction, on three wet days out of four.
fn lean_of(percents: [Int]) -> Lean {
  if 4 * percents.count(percent => percent <= 80) >= 3 * percents.size { return :low }
  if 4 * percents.count(percent => percent >= 125) >= 3 * percents.size { return :high }
  :level
}
