// Looking round the picture with a pointer: turning it, picking a garden, and probing any spot.
import ./marker
import ./motion
import ./picture/camera { Camera, Point, Pose }
import ./rules/spot { Spot }
import ./viewing

// A press becomes a drag once it has moved this many pixels.
pub const drag_threshold = 5.0
const reach = 16.0
const radians_per_pixel = 0.004

type Press { at: Point, pose: Pose, is_drag: Bool = false }

var press: Press? = none
var pointed_at: Spot? = none

// The spot that's pointed at, and the tarp's sag there.
pub live probe: (Spot, Int)? = sag_over(if marker.spot is none { @pointed_at } else { marker.spot })

fn sag_over(spot: Spot?) -> (Spot, Int)? {
  at = try spot
  (at, (try viewing.hung).at(at))
}

// The garden whose gauge or hook is nearest to a point, if any is within reach.
pub fn garden_at(point: Point, eye: Camera) -> Int? {
  distances = viewing.pins.map(pin => {
    to_gauge = eye.over(pin.spot, 0.0).distance(point)
    to_hook = motion.shown.point_over(pin.spot, eye).distance(point)
    (pin.id, if pin.tag is none { to_gauge } else { min(to_gauge, to_hook) })
  })

  (id, distance) = try distances.min_by(((_, pixels)) => pixels.to_int_clamped(0, 10_000))
  if distance <= reach { id } else { none }
}

pub fn begin(point: Point) { @press = Press { at: point, pose: viewing.side_pose } }

pub fn move_to(point: Point, eye: Camera) {
  held = @press else return hover(point, eye)
  if not held.is_drag and point.distance(held.at) < drag_threshold { return }
  viewing.turn_to(
    held.pose.dragged(
      (point.x - held.at.x) * radians_per_pixel,
      (point.y - held.at.y) * radians_per_pixel,
    )
  )
  @press = Press { ..held, is_drag: true }
  @pointed_at = none
}

pub fn finish(point: Point, eye: Camera) {
  held = @press.take() else return
  if held.is_drag { return }
  viewing.select(garden_at(point, eye))
  hover(point, eye)
}

pub fn cancel() { (@press, @pointed_at) = (none, none) }

fn hover(point: Point, eye: Camera) {
  @pointed_at = if garden_at(point, eye) is not none {
    none
  } else if motion.shown.spot_at(point, eye) is some(spot) {
    spot
  } else {
    eye.spot_at(point)
  }
}
