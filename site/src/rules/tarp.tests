fn hook(x: Int, y: Int, depth: Depth) -> Hook { Hook { spot: Spot { x, y }, depth } }

test "with no hooks there's no tarp" { expect hang([]) is none }

test "one hook holds the whole tarp level" {
  tarp = hang([hook(10, 10, 7000)]) else panic("there's a hook")
  expect tarp.sags.all(sag => sag == 7000)
}

test "the tarp meets its hooks, and is halfway down halfway between two" {
  tarp = hang([hook(20, 30, 2000), hook(60, 30, 10_000)]) else panic("there are hooks")
  expect tarp.at(Spot { x: 20, y: 30 }) == 2000
  expect tarp.at(Spot { x: 60, y: 30 }) == 10_000
  expect tarp.at(Spot { x: 40, y: 5 }) == 6000

  // By hand, the pulls are 1 / (100 × 356) and 1 / (900 × 1156), so the far hook has 3.31%.
  expect tarp.at(Spot { x: 30, y: 30 }) == 2265
}

test "the tarp falls steadily from one hook to the next, with no step at either" {
  tarp = hang([hook(20, 30, 0), hook(60, 30, 10_000)]) else panic("there are hooks")
  steps = List.filled_by(40, i => {
    tarp.at(Spot { x: 21 + i, y: 30 }) - tarp.at(Spot { x: 20 + i, y: 30 })
  })

  expect steps.all(step => 0 <= step < 900)
  expect steps[0] < 10 and steps[39] < 10
}

test "the sag agrees with the same average in floats" (hooks: List<Hook>, spot: Spot) {
  if hooks.is_empty() or hooks.any(hook => hook.spot == spot) { return }
  var weights = 0.0, weighted = 0.0
  for hook in hooks {
    squared = F64((hook.spot.x - spot.x).pow(2) + (hook.spot.y - spot.y).pow(2))
    weights += 1.0 / (squared * (squared + 256.0))
    weighted += F64(hook.depth) / (squared * (squared + 256.0))
  }

  // The faintest pull is over 500, so rounding one to a whole number moves it by under 1 in 500.
  deepest = hooks.map(hook => hook.depth).max() else 0
  sag = sag_at(hooks, spot) else panic("there are hooks")
  expect (F64(sag) - weighted / weights).abs() <= 1.0 + F64(deepest) / 500.0
}
