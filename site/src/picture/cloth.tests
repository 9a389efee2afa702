import ../rules/tarp { Hook, hang }

const to_fifty = Scale { step: 10_000, steps: 5 }

test "a change rolls in from the west, stays between its ends, and finishes exactly" {
  (west, east) = (Spot { x: 0, y: 9 }, Spot { x: 96, y: 9 })
  from = Cloth.of(hang([Hook { spot: west, depth: 10_000 }]), to_fifty)
  goal = Cloth.of(hang([Hook { spot: west, depth: 40_000 }]), to_fifty)
  midway = from.toward(goal, 0.5, lag: 0.8)
  expect 0.2 < midway.level_at(east) < midway.level_at(west) < 0.8
  expect from.toward(goal, 1.0, lag: 0.8) == goal
  expect from.toward(Cloth.absent(), 0.5, lag: 0.0) == Cloth { ..from, presence: 0.5 }
}
