// Paints a whole frame, from the ground up.
import browser
import ../rules/sketch { Mark }
import ../rules/spot { Spot }
import ./camera { Camera }
import ./cloth { Cloth }
import ./ground
import ./labels
import ./pen { Pen }
import ./pins
import ./rain { Rain }
import ./raster { Bitmap }
import ./rigging
import ./scale { Scale }
import ./scene { Pin }
import ./shading

// The canvas's size on the page, and how many of the screen's pixels there are across each of
// those.
pub data Extent { width: F64, height: F64, density: F64 }

pub data Frame {
  extent: Extent,
  camera: Camera,
  marks: List<Mark>,
  cloth: Cloth,
  scale: Scale,
  pins: List<Pin>,
  selected: Int?,
  shower: Rain?,
  probe: Spot?,
  is_sketching: Bool,
}

pub fn paint(canvas: HTMLCanvasElement, frame: Frame) {
  pen = canvas.get_context("2d") else return
  extent = frame.extent
  fit(canvas, extent.width * extent.density, extent.height * extent.density)
  pen.set_transform(extent.density, 0, 0, extent.density, 0, 0)
  pen.clear_rect(0, 0, extent.width + 1.0, extent.height + 1.0)
  pen.line_cap = :round
  pen.line_join = :round

  ground.draw_map(pen, frame.camera, frame.marks)
  draw_stain(pen, frame)
  ground.draw_scenery(pen, frame.camera, frame.marks)

  (eye, sheet) = (frame.camera, frame.cloth)
  pins.draw_gauges(pen, eye, sheet, frame.pins, frame.selected)
  draw_tarp(pen, frame)
  if frame.shower is some(shower) and eye.pose.relief() > 0.5 {
    rain.draw_rain(pen, eye, sheet, shower)
  }

  if frame.probe is some(spot) { pins.draw_probe(pen, eye, sheet, spot) }
  pins.draw_loose_hooks(pen, eye, sheet, frame.scale, frame.pins)
  pins.draw_hooks(pen, eye, sheet, frame.pins, frame.selected)
  labels.draw_labels(
    pen,
    pins.labels_for(eye, sheet, frame.scale, frame.pins, frame.selected),
    extent.width,
  )
}

fn draw_stain(pen: Pen, frame: Frame) {
  ground.lay_flat(pen, frame.camera)
  pen.global_alpha = frame.cloth.presence * frame.camera.pose.relief()
  draw_bitmap(pen, shading.stain_of(frame.cloth), camera.width, camera.height)
  pen.restore()
}

fn draw_tarp(pen: Pen, frame: Frame) {
  (eye, sheet) = (frame.camera, frame.cloth)
  relief = eye.pose.relief()

  pen.global_alpha = relief
  rigging.draw_dry_line(pen, eye)
  rigging.draw_poles(pen, eye, rigging.back_corners)
  pen.global_alpha = relief * sheet.presence
  rigging.draw_ropes(pen, eye, sheet, rigging.back_corners)
  rigging.draw_far_hems(pen, eye, sheet)

  // From above, the tarp is thin enough to see the map through, and thinner while that's being
  // drawn.
  thinnest = if frame.is_sketching { 0.25 } else { 0.7 }
  pen.global_alpha = (thinnest + (0.96 - thinnest) * relief) * sheet.presence
  if sheet.presence > 0.0 { draw_cloth(pen, frame) }

  pen.global_alpha = relief * sheet.presence
  rigging.draw_front_hem(pen, eye, sheet)
  rigging.draw_ropes(pen, eye, sheet, rigging.front_corners)
  pen.global_alpha = relief
  rigging.draw_poles(pen, eye, rigging.front_corners)
  pen.global_alpha = 1
}

// The cloth is shaded in code, so on a large or dense screen it gets fewer pixels and is stretched.
const most_cloth_pixels = 500_000.0

fn draw_cloth(pen: Pen, frame: Frame) {
  (corner, width, height) = shading.bounds_of(frame.cloth, frame.camera)
  density = min(frame.extent.density, (most_cloth_pixels / (width * height)).sqrt())
  var bitmap = Bitmap(to_pixels(width * density), to_pixels(height * density))
  shading.render(
    frame.cloth,
    edit bitmap,
    frame.camera.cropped_at(corner),
    density,
    frame.scale.steps,
  )

  pen.save()
  pen.translate(corner.x, corner.y)
  draw_bitmap(pen, bitmap, F64(bitmap.width) / density, F64(bitmap.height) / density)
  pen.restore()
}

// Pixels that are put straight on a canvas aren't blended or scaled, so these go by way of another.
fn draw_bitmap(pen: Pen, bitmap: Bitmap, width: F64, height: F64) {
  scratch = OffscreenCanvas(bitmap.width, bitmap.height)
  scratch_pen = scratch.get_context("2d", will_read_frequently: true) else return
  scratch_pen.put_image_data(ImageData(Uint8ClampedArray(bitmap.bytes), bitmap.width), 0, 0)
  pen.draw_image(scratch, 0, 0, width, height)
}

fn to_pixels(length: F64) -> Int { length.round().to_int_clamped(1, 8192) }

// Setting a canvas's size throws its memory away, so that's only done when the size has changed.
fn fit(canvas: HTMLCanvasElement, width: F64, height: F64) {
  (across, down) = (to_pixels(width), to_pixels(height))
  if canvas.width != across { canvas.width = across }
  if canvas.height != down { canvas.height = down }
}
