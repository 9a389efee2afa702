// Colors and lights the cloth, a pixel at a time.
import ../rules/tarp { columns, rows }
import ./camera { Camera, Point }
import ./cloth { Cloth, full_sag, height_of }
import ./mesh { Offset, halves }
import ./raster { Bitmap, Corner, Lines }
import ./scale { Color, color_of }

// The top left corner, the width and the height of a box of whole pixels that holds the cloth.
pub fn bounds_of(sheet: Cloth, eye: Camera) -> (Point, F64, F64) {
  var left = eye.origin.x, right = left, top = 1e9, bottom = -1e9
  for at, level in sheet.levels {
    point = eye.project(F64(at % columns), F64(at / columns), height_of(level))
    (left, right) = (min(left, point.x), max(right, point.x))
    (top, bottom) = (min(top, point.y), max(bottom, point.y))
  }

  corner = Point { x: left.floor(), y: top.floor() }
  (corner, right.ceil() - corner.x, bottom.ceil() - corner.y)
}

// Draws the cloth with `density` pixels across each of the camera's, and a contour at each of
// `steps`.
pub fn render(sheet: Cloth, edit bitmap: Bitmap, eye: Camera, density: F64, steps: Int) {
  relief = eye.pose.relief()
  lines = Lines { contours: 0.3 - 0.2 * relief, seams: 0.16 * relief }
  corners = List.filled_by(columns * rows, index => {
    corner_at(sheet, index % columns, index / columns, eye, density, F64(steps))
  })

  // Nearer cloth is drawn later, so that it hides what's behind it.
  for y in 0..rows - 1 {
    for i in 0..columns - 1 {
      at = y * columns + (if eye.pose.turn >= 0.0 { i } else { columns - 2 - i })
      for half in halves {
        bitmap.fill_triangle(
          corners[moved(at, half.a)],
          corners[moved(at, half.b)],
          corners[moved(at, half.c)],
          lines,
        )
      }
    }
  }
}

fn moved(index: Int, offset: Offset) -> Int { index + offset.south * columns + offset.east }

const paces_between_seams = 4.0

fn corner_at(sheet: Cloth, x: Int, y: Int, eye: Camera, density: F64, steps: F64) -> Corner {
  level = sheet.levels[y * columns + x]
  point = eye.project(F64(x), F64(y), height_of(level))
  Corner {
    x: point.x * density,
    y: point.y * density,
    color: lit(sheet, color_of(level), x, y, 0.4 + 0.6 * eye.pose.relief()),
    contour: level * steps,
    warp: F64(x) / paces_between_seams,
    weft: F64(y) / paces_between_seams,
  }
}

// The light comes from high in the west. Level cloth keeps its own color, so it matches the legend.
fn lit(sheet: Cloth, color: Color, x: Int, y: Int, strength: F64) -> Color {
  (west, east) = (max(x - 1, 0), min(x + 1, columns - 1))
  (north, south) = (max(y - 1, 0), min(y + 1, rows - 1))
  eastward_fall = (sheet.levels[y * columns + east] - sheet.levels[y * columns + west]) * full_sag
    / F64(east - west)
  southward_fall = (sheet.levels[south * columns + x] - sheet.levels[north * columns + x])
    * full_sag / F64(south - north)
  facing = (1.0 - 0.95 * eastward_fall + 0.25 * southward_fall)
    / (1.0 + eastward_fall * eastward_fall + southward_fall * southward_fall).sqrt()

  light = 1.0 + (facing - 1.0) * 0.3 * strength
  sheen = max(facing - 1.0, 0.0) * 30.0 * strength
  Color {
    red: color.red * light + sheen,
    green: color.green * light + sheen,
    blue: color.blue * light + sheen,
  }
}

// A pixel for each spot, for the damp patch that the tarp leaves on the map below it.
pub fn stain_of(sheet: Cloth) -> Bitmap {
  var bytes = List<u8>()
  for level in sheet.levels {
    bytes.extend([u8(40), 110, 190, u8((level * 130.0).to_int_clamped(0, 255))])
  }

  Bitmap { width: columns, height: rows, bytes }
}
