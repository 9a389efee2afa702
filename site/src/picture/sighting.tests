import random
import ../rules/tarp { Hook, hang }
import ./cloth { height_of }
import ./scale { Scale }

const to_fifty = Scale { step: 10_000, steps: 5 }

// Gauges crowd round the middle, so that the cloth has steep sides, and folds that hide others.
type Near = Int where -8 <= it <= 8
type Millimeters = Int where 0 <= it <= 50
type Gauges = List<(Near, Near, Millimeters)> where 1 <= it.size <= 6

// These reach past the limits of a drag.
fn dragged_to(right: Near, down: Near) -> Camera {
  Camera(camera.from_the_side.dragged(F64(right) * 0.12, F64(down) * 0.05), 900.0, 640.0)
}

// How far toward the viewer a place on the map is, in paces.
fn nearness(x: F64, y: F64, eye: Camera) -> F64 {
  x * eye.pose.turn.sin() + y * eye.pose.turn.cos()
}

// Whether the cloth round this spot is drawn at the point. Rounding to the nearest pace can move it
// sideways by half a diagonal.
fn is_drawn_at(sheet: Cloth, spot: Spot, point: Point, eye: Camera) -> Bool {
  around = List.filled_by(9, i => {
    sheet.point_over(Spot.nearest(F64(spot.x + i % 3 - 1), F64(spot.y + i / 3 - 1)), eye)
  })

  (sheet.point_over(spot, eye).x - point.x).abs() <= 0.71 * eye.scale
    and around.any(it => it.y <= point.y + 0.001)
    and around.any(it => it.y >= point.y - 0.001)
}

test "any point of any cloth gives the spot that's drawn there, and never one that's hidden" (
  gauges: Gauges,
  right: Near,
  down: Near,
  seed: u8,
) {
  hooks =
    gauges.map(((x, y, read)) => Hook { spot: Spot { x: 48 + x, y: 32 + y }, depth: read * 1000 })
  (sheet, eye) = (Cloth.of(hang(hooks), to_fifty), dragged_to(right, down))
  var chance = random.new(seed)
  for _ in 0..40 {
    // A point part of the way from a spot to the next one east or south is on the cloth.
    from = Spot { x: 36 + chance.below(24), y: 20 + chance.below(24) }
    (east, south) = if chance.below(2) == 0 { (1, 0) } else { (0, 1) }
    to = Spot { x: from.x + east, y: from.y + south }
    share = chance.float()
    (x, y) = (F64(from.x) + F64(east) * share, F64(from.y) + F64(south) * share)
    level = sheet.level_at(from) * (1.0 - share) + sheet.level_at(to) * share
    point = eye.project(x, y, height_of(level))

    found = spot_on_cloth(sheet, point, eye)
    expect found is some(spot)
      and is_drawn_at(sheet, spot, point, eye)
      and nearness(F64(spot.x), F64(spot.y), eye) >= nearness(x, y, eye) - 0.71
  }
}

test "on level cloth it's the nearest spot, right up to the hem, and past that it's none" (
  spot: Spot,
  right: Near,
  down: Near,
) {
  sheet = Cloth.of(hang([Hook { spot, depth: 20_000 }]), to_fifty)
  (eye, z) = (dragged_to(right, down), height_of(0.4))
  for (east, south) in [(0.0, 0.0), (0.45, 0.45), (-0.45, 0.45), (0.45, -0.45), (-0.45, -0.45)] {
    x = (F64(spot.x) + east).clamp(0.0, camera.width)
    y = (F64(spot.y) + south).clamp(0.0, camera.height)
    expect spot_on_cloth(sheet, eye.project(x, y, z), eye) == spot
  }

  // The hem is drawn a pixel over the edge.
  edge = eye.project(F64(spot.x), camera.height, z)
  expect spot_on_cloth(sheet, Point { ..edge, y: edge.y + 1.0 }, eye)?.x is some(x)
    and (x - spot.x).abs() <= 1
  expect spot_on_cloth(sheet, Point { ..edge, y: edge.y + 20.0 }, eye) is none
}
