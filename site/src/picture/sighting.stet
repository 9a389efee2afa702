// Finds the cloth that's seen at a point on the canvas.
import ../rules/spot { Spot }
import ../rules/tarp { columns, rows }
import ./camera { Camera, Point }
import ./cloth { Cloth }
import ./mesh { Offset, halves, whole_edge }
import ./rigging { far_hem_width }

// The answer is to the nearest pace. This tries the triangles from the front, which hides the back.
// The line of sight crosses at most two squares of a row, at its front edge and at its back.
pub fn spot_on_cloth(sheet: Cloth, point: Point, eye: Camera) -> Spot? {
  if sheet.presence == 0.0 { return none }
  for y in reverse 0..rows - 1 {
    for edge in [y + 1, y] {
      across = (point.x - eye.project(0.0, F64(edge), 0.0).x) / eye.east.x
      square = Spot { x: across.floor().to_int_clamped(0, columns - 2), y }
      for half in reverse halves {
        (a, b, c) = (moved(square, half.a), moved(square, half.b), moved(square, half.c))
        if spot_in_triangle(sheet, a, b, c, point, eye) is some(spot) { return spot }
      }
    }
  }

  spot_on_hem(sheet, point, eye)
}

fn moved(spot: Spot, offset: Offset) -> Spot {
  Spot { x: spot.x + offset.east, y: spot.y + offset.south }
}

fn spot_in_triangle(sheet: Cloth, a: Spot, b: Spot, c: Spot, point: Point, eye: Camera) -> Spot? {
  (of_b, of_c) = try point.shares_in(
    sheet.point_over(a, eye),
    sheet.point_over(b, eye),
    sheet.point_over(c, eye),
  )
  Spot.nearest(
    F64(a.x) + F64(b.x - a.x) * of_b + F64(c.x - a.x) * of_c,
    F64(a.y) + F64(b.y - a.y) * of_b + F64(c.y - a.y) * of_c,
  )
}

// The hem is a line along the cloth's edge, so half of its width lies outside the triangles. The
// front hem is narrower, but is given the same reach.
fn spot_on_hem(sheet: Cloth, point: Point, eye: Camera) -> Spot? {
  var found: Spot? = none, least = far_hem_width / 2.0
  for i in 1..whole_edge.size {
    (a, b) = (whole_edge[i - 1], whole_edge[i])
    (from, to) = (sheet.point_over(a, eye), sheet.point_over(b, eye))
    distance = point.distance_to_line(from, to)
    if distance < least {
      (found, least) = (if point.distance(from) < point.distance(to) { a } else { b }, distance)
    }
  }

  found
}
