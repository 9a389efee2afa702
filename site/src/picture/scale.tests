import ../rules/amount { Depth }

test "a scale is made of round numbers in the unit that's shown" {
  expect Scale(49_900, :millimeters) == Scale { step: 10_000, steps: 5 }
  expect Scale(49_900, :inches) == Scale { step: 12_700, steps: 4 }
  expect Scale(0, :millimeters) == Scale { step: 1000, steps: 3 }
}

test "the deepest sag fits on its scale" (deepest: Depth, unit: Unit) {
  expect Scale(deepest, unit).level(deepest) <= 1.0
}

test "more rain is always darker" {
  brightness = List.filled_by(21, i => {
    color = color_of(F64(i) / 20.0)
    0.3 * color.red + 0.6 * color.green + 0.1 * color.blue
  })

  expect brightness.reversed() == brightness.sorted_by(it => it.to_int() else 0)
}
