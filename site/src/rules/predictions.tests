import ./helpers { cross, march }

test "a prediction is the same whatever the gauge itself read" {
  // The average is 12 and the gaps average 2, so the leeway is 2 + 12 / 4 + 2 × 2. Without one of
  // the 10s, the average is 12.667 and the gaps average 1.778, which allows a little more. Without
  // one of the 14s, it's 11.333, which allows a little less.
  own = each("-", "0", "12", "900")
  expect predict(cross(own, ["10", "14", "10", "14"]), 0, march(1)) == Prediction {
    depth: 12_000,
    low: 2944,
    high: 21_389,
    swing: Swing { lowest: 11_333, highest: 12_667 },
  }
}

test "blank neighbors don't make a wet gauge look wrong" {
  expect predict(cross("12", ["12", "-", "12", "-"]), 0, march(1))?.depth == 12_000
}
