// The tools that change the map, and what the pointer does with each.
import icons { Icon }
import widgets/toasts
import ./picture/camera { Camera, Point }
import ./pointing
import ./rules/notebook { Stroke }
import ./rules/sample
import ./rules/sketch { Kind, Mark }
import ./rules/spot { Spot }
import ./store
import ./viewing

table Tool | label: Str | advice: Str {
  gardens  | "Gardens"  | "Click the map to add a garden, or drag one to move it."
  street   | "Street"   | "Drag to draw a street."
  stream   | "Stream"   | "Drag to draw a stream."
  houses   | "Houses"   | "Click for one house, or drag for a row."
  trees    | "Trees"    | "Click for one tree, or drag for a row."
  eraser   | "Eraser"   | "Drag over a street, a stream, a house or a tree to rub it out."
}

// A press on an empty spot has no stroke, and adds a garden if it's let go there.
type Drag { start: Point, last: Spot, stroke: Stroke?, has_moved: Bool = false }

var tool = Tool.gardens
var drag: Drag? = none

pub live is_pressed = @drag is not none

pub fn begin(point: Point, eye: Camera) {
  spot = eye.spot_on_map(point) else return
  stroke: Stroke? = match @tool {
    :gardens => pick_up(point, eye)
    :street => start_mark(:street, spot)
    :stream => start_mark(:stream, spot)
    :houses => start_mark(:house, spot)
    :trees => start_mark(:tree, spot)
    :eraser => :erase([spot])
  }

  store.preview(stroke)
  @drag = Drag { start: point, last: spot, stroke }
}

fn pick_up(point: Point, eye: Camera) -> Stroke? {
  garden = try store.book.neighborhood.garden(try pointing.garden_at(point, eye))
  stroke = Stroke.move_garden(garden.id, garden.spot)
  viewing.select(garden.id)
  stroke
}

fn start_mark(kind: Kind, spot: Spot) -> Stroke { :draw(Mark { kind, spots: [spot] }) }

pub fn move_to(point: Point, eye: Camera) {
  edit held = @drag else return
  if not held.has_moved and point.distance(held.start) < pointing.drag_threshold { return }
  (x, y) = eye.ground_at(point)
  spot = Spot.nearest(x, y)
  if edit held.stroke is some(stroke) { stroke.extend(held.last, spot) }
  (held.last, held.has_moved) = (spot, true)
  store.preview(held.stroke)
}

// Returns the id of the garden that this adds, if any.
pub fn finish() -> Int? {
  held = try @drag.take()
  store.preview(none)
  if held.stroke is some(stroke) {
    store.change(it => it.apply(stroke))
    return none
  }

  if held.has_moved { none } else { add_garden(held.last) }
}

pub fn cancel() {
  @drag = none
  store.preview(none)
}

pub fn add_garden(spot: Spot) -> Int? {
  id = store.change(
    it => it.neighborhood.add_garden(spot, reserved_ids: sample.reserved_ids(it))
  ) catch refusal {
    toasts.show(refusal.advice, kind: :warning)
    return none
  }

  viewing.select(id)
  id
}

pub view Tools() {
  <div class="tools">
    <div class="choices" role="group" aria-label="Tools">
      for choice in Tool.all {
        <button class="ghost" aria-pressed={@tool == choice} on.click={@tool = choice}>
          <Icon
            name={match choice {
              :gardens => icons.map_pin
              :street => icons.route
              :stream => icons.waves
              :houses => icons.house
              :trees => icons.tree_deciduous
              :eraser => icons.eraser
            }}
          />
          {choice.label}
        </button>
      }
    </div>
    <p class="hint" role="status">{@tool.advice}</p>
  </div>
}
