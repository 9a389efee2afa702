// The canvas, which is repainted whenever something on it changes.
import browser
import icons { Icon }
import ./caption
import ./garden_list
import ./legend { Legend }
import ./marker
import ./motion
import ./picture/camera { Camera, Point }
import ./picture/painter { Extent, Frame }
import ./pointing
import ./sketching
import ./store
import ./viewing

var canvas: HTMLCanvasElement? = none
var held_pointer: Int? = none
var extent = Extent { width: 800.0, height: 560.0, density: 1.0 }

pub live eye = Camera(motion.pose, @extent.width, @extent.height)

live frame = Frame {
  extent: @extent,
  camera: @eye,
  marks: store.book.sketch.marks,
  cloth: motion.shown,
  scale: viewing.scale,
  pins: viewing.pins,
  selected: viewing.selected,
  probe: if viewing.is_sketching { marker.spot } else { pointing.probe.map(((spot, _)) => spot) },
  is_sketching: viewing.is_sketching,
  shower: motion.shower,
}

task repaint {
  restart on @frame, @canvas

  if @canvas is some(element) { painter.paint(element, @frame) }
}

fn attach(element: HTMLCanvasElement) {
  measure(element)
  ResizeObserver(_ => measure(element)).observe(element)
  @canvas = element
}

fn measure(element: HTMLCanvasElement) {
  box = element.get_bounding_client_rect()
  @extent = Extent { width: box.width, height: box.height, density: window.device_pixel_ratio }
}

fn point_of(event: PointerEvent) -> Point { Point { x: event.x, y: event.y } }

fn press(event: PointerEvent) {
  // A second finger or button calls the gesture off.
  is_interruption = @held_pointer is some(id) and id != event.id
  cancel_gesture()
  if is_interruption or event.button != 0 { return }
  @held_pointer = event.id
  if viewing.is_sketching {
    sketching.begin(point_of(event), @eye)
  } else {
    pointing.begin(point_of(event))
  }
}

fn move_pointer(event: PointerEvent) {
  if not viewing.is_sketching {
    marker.hide()
    pointing.move_to(point_of(event))
  } else if @held_pointer is not none {
    sketching.move_to(point_of(event), @eye)
  }
}

fn release(event: PointerEvent) {
  @held_pointer = none
  pointing.finish(point_of(event), @eye, event.touch)

  // On a phone, moving the focus would scroll the map away and bring up the keyboard.
  if sketching.finish() is some(id) and not event.touch { garden_list.ask_for_name(id) }
}

pub fn cancel_gesture() {
  @held_pointer = none
  marker.hide()
  pointing.cancel()
  sketching.cancel()
}

pub view Stage() {
  <div class="sky">
    <canvas
      role="img"
      aria-label={caption.picture_text}
      tabindex="0"
      aria-describedby="canvas-keys"
      on.keydown={marker.press(event, @eye)}
      on.blur={
        marker.hide()
        sketching.cancel()
      }
      on.mount={attach(element)}
      class.sketching={viewing.is_sketching}
      on.pointerdown={press(event)}
      on.pointermove={move_pointer(event)}
      on.pointerup={release(event)}
      on.pointercancel={cancel_gesture()}
      on.pointerleave={if not event.touch { pointing.cancel() }}
    ></canvas>
    if not viewing.is_sketching { <Readout/> }
    <Prompt/>
    <KeysHint/>
    <div class="margin">
      <Legend/>
      if not viewing.is_sketching { <OverheadButton/> }
    </div>
  </div>
}

// Says what to do when there's nothing to see.
view Prompt() {
  if not viewing.is_sketching and viewing.hung is none {
    kind = if viewing.covered_ids.is_empty() { "reading" } else { "one-day reading" }
    <p class="prompt">"The tarp goes up with the first {kind}."</p>
  } else if store.gardens.is_empty() and store.book.sketch.marks.is_empty() {
    <p class="prompt">"Click where your garden is."</p>
  }
}

// This only shows while the keys have brought the focus to the canvas.
view KeysHint() {
  <p class="keys" id="canvas-keys">
    if not viewing.is_sketching {
      "The arrow keys point, and go faster with Shift."
    } else if sketching.is_pressed {
      "The arrow keys drag, and Enter lets go."
    } else {
      "The arrow keys point, and Enter presses."
    }
  </p>
}

view Readout() {
  <p class="readout" class.probing={pointing.probe is not none}>
    if pointing.probe is some((_, sag)) {
      or_more = if viewing.unknown_days > 0 { "+" } else { "" }
      "About {store.unit.number(sag)}{or_more} {store.unit.symbol} here"
    } else if viewing.hung is not none {
      if viewing.is_overhead {
        "Point anywhere for its rain"
      } else {
        "Drag to turn, or point anywhere"
      }
    }
  </p>
}

view OverheadButton() {
  <button
    class="icon"
    aria-label="Look from above"
    data-tip="Look from above"
    aria-pressed={viewing.is_overhead}
    on.click={viewing.toggle_overhead()}
  >
    <Icon name={icons.map}/>
  </button>
}
