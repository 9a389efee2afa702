// Paints a whole frame, from the ground up.
import browser
import ../rules/sketch { Mark }
import ./camera { Camera }
import ./ground

// The canvas's size on the page, and how many of the screen's pixels there are across each of
// those.
pub data Extent { width: F64, height: F64, density: F64 }

pub data Frame { extent: Extent, camera: Camera, marks: List<Mark> }

pub fn paint(canvas: HTMLCanvasElement, frame: Frame) {
  pen = canvas.get_context("2d") else return
  extent = frame.extent
  fit(canvas, extent.width * extent.density, extent.height * extent.density)
  pen.set_transform(extent.density, 0, 0, extent.density, 0, 0)
  pen.clear_rect(0, 0, extent.width + 1.0, extent.height + 1.0)
  pen.line_cap = :round
  pen.line_join = :round

  ground.draw_map(pen, frame.camera, frame.marks)
  ground.draw_scenery(pen, frame.camera, frame.marks)
}

// Setting a canvas's size throws its memory away, so that's only done when the size has changed.
fn fit(canvas: HTMLCanvasElement, width: F64, height: F64) {
  (across, down) = (width.round().to_int_clamped(1, 8192), height.round().to_int_clamped(1, 8192))
  if canvas.width != across { canvas.width = across }
  if canvas.height != down { canvas.height = down }
}
