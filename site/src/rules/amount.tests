const mm = Unit.millimeters
const inches = Unit.inches

test "a blank is no reading, and 0 is a dry day" {
  expect mm.parse("") is none and mm.parse("  ") is none
  expect mm.parse("0") == 0
}

test "numbers are read as people write them" {
  expect mm.parse(" 4.5 ") == 4500
  expect mm.parse("4,5") == 4500
  expect inches.parse(".25") == 6350
  expect mm.parse("2000") == most_in_a_reading
}

test "what can't be a day's rain is refused" {
  expect mm.parse("wet") fails Mistake.not_a_number
  expect mm.parse("1.2.3") fails Mistake.not_a_number
  expect mm.parse(".") fails Mistake.not_a_number
  expect mm.parse("-1") fails Mistake.negative
  expect mm.parse("2000.1") fails Mistake.too_much
  expect inches.parse("79") fails Mistake.too_much
  expect inches.parse("999999999999999") fails Mistake.too_much
}

test "amounts are rounded as a gauge is marked, but never down to dry" {
  expect mm.show(12_350) == "12.4 mm" and mm.show(3000) == "3.0 mm"
  expect inches.show(12_700) == "0.50 in"
  expect mm.show(0) == "0 mm"
  expect mm.show(49) == "<0.1 mm" and inches.show(100) == "<0.01 in"
}

test "a field leaves off needless zeros" {
  expect mm.in_full(0) == "0" and mm.in_full(100_000) == "100" and mm.in_full(4250) == "4.25"
  expect inches.in_full(6350) == "0.25"
}

test "millimeters that are written in full read back exactly" (amount: Amount) {
  expect mm.parse(mm.in_full(amount)) == amount
}

// Rain never reads back as dry, nor dry as rain, and it's off by less than the last digit.
fn reads_back(unit: Unit, amount: Amount) -> Bool {
  again = unit.parse(unit.in_full(amount)) else return false
  (again == 0) == (amount == 0) and 1000 * (again - amount).abs() < unit.size
}

test "every small amount reads back, in either unit" {
  expect reads_back(each(Unit.all), each(0..=60))
}

test "any amount reads back, in either unit" (unit: Unit, amount: Amount) {
  expect reads_back(unit, amount)
}
