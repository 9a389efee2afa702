// The canvas, which is repainted whenever something on it changes.
import browser
import icons { Icon }
import ./picture/camera { Camera, Point }
import ./picture/painter { Extent, Frame }
import ./motion
import ./caption
import ./legend { Legend }
import ./pointing
import ./store
import ./viewing

var canvas: HTMLCanvasElement? = none
var extent = Extent { width: 800.0, height: 560.0, density: 1.0 }

live eye = Camera(motion.pose, @extent.width, @extent.height)

live frame = Frame {
  extent: @extent,
  camera: @eye,
  marks: store.book.sketch.marks,
  cloth: motion.shown,
  scale: viewing.scale,
  pins: viewing.pins,
  selected: viewing.selected,
  probe: pointing.probe.map(((spot, _)) => spot),
  shower: motion.shower,
}

task repaint {
  restart on @frame, @canvas

  if @canvas is some(element) { painter.paint(element, @frame) }
}

fn attach(element: HTMLCanvasElement) {
  measure(element)
  ResizeObserver(_ => measure(element)).observe(element)
  @canvas = element
}

fn measure(element: HTMLCanvasElement) {
  box = element.get_bounding_client_rect()
  @extent = Extent { width: box.width, height: box.height, density: window.device_pixel_ratio }
}

fn point_of(event: PointerEvent) -> Point { Point { x: event.x, y: event.y } }

pub view Stage() {
  <div class="sky">
    <canvas
      role="img"
      aria-label={caption.picture_text}
      on.mount={attach(element)}
      on.pointerdown={if event.button == 0 { pointing.begin(point_of(event)) }}
      on.pointermove={pointing.move_to(point_of(event), @eye)}
      on.pointerup={pointing.finish(point_of(event), @eye)}
      on.pointercancel={pointing.cancel()}
      on.pointerleave={if not event.touch { pointing.cancel() }}
    ></canvas>
    <Readout/>
    <div class="margin">
      <Legend/>
      <OverheadButton/>
    </div>
  </div>
}

view Readout() {
  <p class="readout" class.probing={pointing.probe is not none}>
    if pointing.probe is some((_, sag)) {
      "About {viewing.unit.show(sag)} here"
    } else if viewing.hung is not none {
      if viewing.is_overhead {
        "Point anywhere for its rain"
      } else {
        "Drag to turn, or point anywhere"
      }
    }
  </p>
}

view OverheadButton() {
  <button
    class="icon"
    aria-label="Look from above"
    data-tip="Look from above"
    aria-pressed={viewing.is_overhead}
    on.click={viewing.toggle_overhead()}
  >
    <Icon name={icons.map}/>
  </button>
}
