// Looking round the picture with a pointer: turning it, picking a garden, and probing any spot.
import ./marker
import ./motion
import ./picture/camera { Camera, Point, Pose }
import ./picture/sighting { spot_on_cloth }
import ./rules/spot { Spot }
import ./stage
import ./viewing

// A press becomes a drag once it has moved this many pixels.
pub const drag_threshold = 5.0
const reach = 16.0
const radians_per_pixel = 0.004

type Press { at: Point, pose: Pose, is_drag: Bool = false }

// The tarp may turn or change shape under a pointer that rests on it. A finger has gone by then, so
// the spot that it tapped is kept.
type Aim = resting(Point) | tapped(Spot)

var press: Press? = none
var aim: Aim? = none

live pointed_at: Spot? = match @aim {
  some(:resting(point)) => spot_to_probe(point, stage.eye)
  some(:tapped(spot)) => spot
  none => none
}

// The spot that's pointed at, and the tarp's sag there.
pub live probe: (Spot, Int)? = sag_over(if marker.spot is none { @pointed_at } else { marker.spot })

fn sag_over(spot: Spot?) -> (Spot, Int)? {
  at = try spot
  (at, (try viewing.hung).at(at))
}

// The garden whose gauge or hook is nearest to a point, if any is within reach.
pub fn garden_at(point: Point, eye: Camera) -> Int? {
  distances = viewing.pins.map(pin => {
    to_gauge = eye.over(pin.spot, 0.0).distance(point)
    to_hook = motion.shown.point_over(pin.spot, eye).distance(point)
    (pin.id, if pin.tag is none { to_gauge } else { min(to_gauge, to_hook) })
  })

  (id, distance) = try distances.min_by(((_, pixels)) => pixels.to_int_clamped(0, 10_000))
  if distance <= reach { id } else { none }
}

pub fn begin(point: Point) { @press = Press { at: point, pose: viewing.side_pose } }

pub fn move_to(point: Point) {
  held = @press else {
    @aim = :resting(point)
    return
  }

  if not held.is_drag and point.distance(held.at) < drag_threshold { return }
  viewing.turn_to(
    held.pose.dragged(
      (point.x - held.at.x) * radians_per_pixel,
      (point.y - held.at.y) * radians_per_pixel,
    )
  )
  @press = Press { ..held, is_drag: true }
  @aim = none
}

pub fn finish(point: Point, eye: Camera, is_finger: Bool) {
  held = @press.take() else return
  if held.is_drag { return }
  viewing.select(garden_at(point, eye))
  @aim = if is_finger {
    spot_to_probe(point, eye).map(spot => Aim.tapped(spot))
  } else {
    :resting(point)
  }
}

pub fn cancel() { (@press, @aim) = (none, none) }

// The cloth hides the map, and near a gauge or its hook there's nothing to probe.
fn spot_to_probe(point: Point, eye: Camera) -> Spot? {
  if garden_at(point, eye) is not none {
    none
  } else if spot_on_cloth(motion.shown, point, eye) is some(spot) {
    spot
  } else {
    eye.spot_on_map(point)
  }
}
