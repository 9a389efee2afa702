// Fills triangles of cloth a pixel at a time, since a 2D canvas can't shade one from its corners.
import ./scale { Color }

// Four bytes for each pixel, row by row, as a canvas takes them.
pub data Bitmap { width: Int, height: Int, bytes: List<u8> }

pub fn Bitmap.new(width: Int, height: Int) -> Bitmap {
  Bitmap { width, height, bytes: List.filled(width * height * 4, u8(0)) }
}

// `x` and `y` are pixels. There's a line on the cloth wherever one of the last three is a whole
// number.
pub data Corner { x: F64, y: F64, color: Color, contour: F64, warp: F64, weft: F64 }

// How much each kind of line darkens the cloth, from 0 to 1.
pub data Lines { contours: F64, seams: F64 }

const underside_shade = 0.78

// A pixel on the edge between two triangles mustn't be missed by both.
const overlap = 0.0001

pub fn Bitmap.fill_triangle(edit self, a: Corner, b: Corner, c: Corner, lines: Lines) {
  area = (b.x - a.x) * (c.y - a.y) - (c.x - a.x) * (b.y - a.y)
  if area.abs() < 1e-6 { return }

  // A triangle whose corners run backward is being seen from below.
  shade = if area > 0.0 { 1.0 } else { underside_shade }
  mix = Mix {
    b_across: (c.y - a.y) / area,
    b_down: (a.x - c.x) / area,
    c_across: (a.y - b.y) / area,
    c_down: (b.x - a.x) / area,
  }

  contour_gap = mix.pixels_per_unit(a.contour, b.contour, c.contour)
  warp_gap = mix.pixels_per_unit(a.warp, b.warp, c.warp)
  weft_gap = mix.pixels_per_unit(a.weft, b.weft, c.weft)
  (left, right) = covered(a.x, b.x, c.x, @width)
  (top, bottom) = covered(a.y, b.y, c.y, @height)

  for y in top..bottom {
    for x in left..right {
      (across, down) = (F64(x) + 0.5 - a.x, F64(y) + 0.5 - a.y)
      of_b = across * mix.b_across + down * mix.b_down
      of_c = across * mix.c_across + down * mix.c_down
      if of_b < -overlap or of_c < -overlap or of_b + of_c > 1.0 + overlap { continue }

      contour = line_cover(blend(a.contour, b.contour, c.contour, of_b, of_c), contour_gap)
      warp = line_cover(blend(a.warp, b.warp, c.warp, of_b, of_c), warp_gap)
      weft = line_cover(blend(a.weft, b.weft, c.weft, of_b, of_c), weft_gap)
      light = shade * (1.0 - contour * lines.contours) * (1.0 - max(warp, weft) * lines.seams)

      at = (y * @width + x) * 4
      @bytes[at] = to_byte(light * blend(a.color.red, b.color.red, c.color.red, of_b, of_c))
      @bytes[at + 1] =
        to_byte(light * blend(a.color.green, b.color.green, c.color.green, of_b, of_c))
      @bytes[at + 2] = to_byte(light * blend(a.color.blue, b.color.blue, c.color.blue, of_b, of_c))
      @bytes[at + 3] = 255
    }
  }
}

// How much more of corners b and c there is in the cloth, for each pixel across or down.
type Mix { b_across: F64, b_down: F64, c_across: F64, c_down: F64 }

// How far apart the lines are, for a quantity that has these values at the corners.
fn Mix.pixels_per_unit(self, a: F64, b: F64, c: F64) -> F64 {
  across = (b - a) * @b_across + (c - a) * @c_across
  down = (b - a) * @b_down + (c - a) * @c_down
  1.0 / (across * across + down * down + 1e-18).sqrt()
}

// The pixels whose middles lie between the least and the greatest of three coordinates.
fn covered(a: F64, b: F64, c: F64, size: Int) -> (Int, Int) {
  (low, high) = (min(a, min(b, c)), max(a, max(b, c)))
  ((low - 0.5).ceil().to_int_clamped(0, size), (high + 0.5).to_int_clamped(0, size))
}

fn blend(a: F64, b: F64, c: F64, of_b: F64, of_c: F64) -> F64 {
  a + (b - a) * of_b + (c - a) * of_c
}

// How much of a pixel a line covers. Cloth that's level has no contour, even if it's on one.
fn line_cover(value: F64, gap: F64) -> F64 {
  if gap > 1500.0 { return 0.0 }
  distance = (value - (value + 0.5).floor()).abs() * gap
  if distance < 1.0 { 1.0 - distance } else { 0.0 }
}

fn to_byte(value: F64) -> u8 { u8(value.to_int_clamped(0, 255)) }
