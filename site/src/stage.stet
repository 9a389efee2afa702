// The canvas, which is repainted whenever something on it changes.
import browser
import ./picture/camera { Camera }
import ./picture/painter { Extent, Frame }
import ./motion
import ./caption
import ./legend { Legend }
import ./store
import ./viewing

var canvas: HTMLCanvasElement? = none
var extent = Extent { width: 800.0, height: 560.0, density: 1.0 }

live frame = Frame {
  extent: @extent,
  camera: Camera(camera.from_the_side, @extent.width, @extent.height),
  marks: store.book.sketch.marks,
  cloth: motion.shown,
  scale: viewing.scale,
  pins: viewing.pins,
  selected: viewing.selected,
  shower: motion.shower,
}

task repaint {
  restart on @frame, @canvas

  if @canvas is some(element) { painter.paint(element, @frame) }
}

fn attach(element: HTMLCanvasElement) {
  measure(element)
  ResizeObserver(_ => measure(element)).observe(element)
  @canvas = element
}

fn measure(element: HTMLCanvasElement) {
  box = element.get_bounding_client_rect()
  @extent = Extent { width: box.width, height: box.height, density: window.device_pixel_ratio }
}

pub view Stage() {
  <div class="sky">
    <canvas role="img" aria-label={caption.picture_text} on.mount={attach(element)}></canvas>
    <Legend/>
  </div>
}
