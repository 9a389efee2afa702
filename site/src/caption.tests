import ./rules/amount { Amount }
import ./rules/helpers { march }
import ./rules/period { Period }
import ./rules/predictions { Prediction }

type Depth = Int where 0 <= it <= 50_000
type Offset = Int where -300 <= it <= 300

// What a number in the caption is taken to mean. One such as "<0.1" is more than 0.
fn value_of(written: Str) -> F64 {
  if written.starts_with("<") { return 0.0001 }
  (written.strip_suffix(".") else written).to_float() else panic("that's a number")
}

test "the caption's reading is within the caption's range just if it's no surprise" (
  depth: Depth,
  is_near_top: Bool,
  offset: Offset,
  unit: Unit,
) {
  (low, high) = (depth - 2000 - depth / 4, depth + 2000 + depth / 4)
  predicted = Prediction { depth, low, high }
  amount = Amount.of(max((if is_near_top { high } else { low }) + offset, 0)) else return
  check = Check {
    garden_id: 1,
    period: Period { last: march(1), days: 1 },
    amount,
    predicted,
    is_confirmed: false,
  }

  words = describe_check(check, unit).words().list().map(word => word.utf8_lossy())
  (reading, from, to) = (value_of(words[2]), value_of(words[10]), value_of(words[12]))
  expect (reading < from) == (check.verdict() == :drier)
  expect (reading > to) == (check.verdict() == :wetter)

  // Neither end is further from the truth than rounding and one of the gauge's marks.
  slack = 1.5 / F64(10.pow(unit.places)) + 0.000_001
  expect (from - F64(max(low, 0)) / F64(unit.size)).abs() <= slack
  expect (to - F64(high) / F64(unit.size)).abs() <= slack
}
