const poses = [from_the_side, from_above, Pose { turn: -0.6, tilt: 0.3 }]

test "pointing at where a spot is drawn finds that spot" (spot: Spot) {
  camera = Camera(poses[each(0..3)], 800.0, 500.0)
  expect camera.spot_on_map(camera.over(spot, 0.0)) == spot
  expect camera.spot_on_map(Point { x: 1.0, y: 1.0 }) is none
}

test "the paper and the poles fit on the canvas" {
  (across, down) = each((800.0, 500.0), (340.0, 320.0), (1400.0, 400.0))
  camera = Camera(poses[each(0..3)], across, down)
  corner = camera.project(
    each(-border, width + border),
    each(-border, height + border),
    each(0.0, pole_height),
  )
  expect 0.0 < corner.x < across and 0.0 < corner.y < down
}

test "from above, north is up and east is to the right" {
  camera = Camera(from_above, 1060.0, 740.0)
  expect camera.project(0.0, 0.0, 30.0).distance(Point { x: 50.0, y: 50.0 }) < 0.001
  expect camera.project(96.0, 10.0, 0.0).distance(Point { x: 1010.0, y: 150.0 }) < 0.001
}
