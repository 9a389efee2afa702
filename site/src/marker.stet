// A marker that the keys move over the map, which stands in for a pointer.
import ./garden_list
import ./picture/camera { Camera }
import ./rules/spot { Spot, map_height, map_width }
import ./sketching
import ./viewing

var resting = Spot { x: map_width / 2, y: map_height / 2 }
var is_shown = false

pub live spot: Spot? = if @is_shown { @resting } else { none }

// Where an arrow key leads from a spot. It's none for any other key.
pub fn step_from(from: Spot, event: KeyEvent) -> Spot? {
  (east, south) = match event.key {
    "ArrowLeft" => (-1, 0)
    "ArrowRight" => (1, 0)
    "ArrowUp" => (0, -1)
    "ArrowDown" => (0, 1)
    else => return none
  }

  paces = if event.shift { 5 } else { 1 }
  Spot.nearest(F64(from.x + east * paces), F64(from.y + south * paces))
}

pub fn press(event: KeyEvent, eye: Camera) {
  if step_from(@resting, event) is some(to) {
    @resting = to
    sketching.move_to(eye.over(to, 0.0), eye)
  } else if event.key == "Enter" and viewing.is_sketching {
    if not event.repeat { press_or_let_go(eye) }
  } else {
    return
  }

  event.prevent_default()
  @is_shown = true
}

fn press_or_let_go(eye: Camera) {
  if not sketching.is_pressed { return sketching.begin(eye.over(@resting, 0.0), eye) }
  if sketching.finish() is some(id) { garden_list.ask_for_name(id) }
}

pub fn hide() { @is_shown = false }
