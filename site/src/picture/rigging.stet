// Draws what holds the tarp up: the poles, their ropes and its hem.
import browser
import ../rules/spot { Spot }
import ./camera { Camera, Point, border, pole_height }
import ./cloth { Cloth, height_of }
import ./mesh { far_edge, front_edge, northeast, northwest, southeast, southwest }
import ./pen { Pen, disc, line, stroke }

pub const back_corners = [northwest, northeast]
pub const front_corners = [southwest, southeast]

const rope = "#a08a63"
const hem_color = "#4c7086"

// In pixels.
pub const far_hem_width = 2.5
const front_hem_width = 2.0

// A point on the pole that stands outside a corner of the map.
fn on_pole(eye: Camera, corner: Spot, z: F64) -> Point {
  reach = border - 1.0
  x = F64(corner.x) + (if corner.x == 0 { -reach } else { reach })
  y = F64(corner.y) + (if corner.y == 0 { -reach } else { reach })
  eye.project(x, y, z)
}

pub fn draw_poles(pen: Pen, eye: Camera, corners: [Spot]) {
  for corner in corners {
    ends = [on_pole(eye, corner, 0.0), on_pole(eye, corner, pole_height)]
    line(pen, ends, "#7d5f3d", eye.scale * 0.85)
    line(pen, ends, "#b08d5e", eye.scale * 0.4)
    disc(pen, ends[1], eye.scale * 0.62, "#6a4f31")
  }
}

// A dashed line runs from pole to pole, where the tarp would hang if it were dry.
pub fn draw_dry_line(pen: Pen, eye: Camera) {
  corners = [southwest, northwest, northeast, southeast]
  line(pen, corners.map(corner => on_pole(eye, corner, height_of(0.0))), rope, 1.0, dashes: [
    2.0, 5.0,
  ])
}

pub fn draw_ropes(pen: Pen, eye: Camera, sheet: Cloth, corners: [Spot]) {
  for corner in corners {
    line(pen, [on_pole(eye, corner, pole_height - 0.8), sheet.point_over(corner, eye)], rope, 1.5)
  }
}

// This goes under the cloth, which hides it where it should. What shows smooths the cloth's edge.
pub fn draw_far_hems(pen: Pen, eye: Camera, sheet: Cloth) {
  line(pen, far_edge.map(spot => sheet.point_over(spot, eye)), hem_color, far_hem_width)
}

// The front hem is the one edge that the cloth can never hide.
pub fn draw_front_hem(pen: Pen, eye: Camera, sheet: Cloth) {
  edge = front_edge.map(spot => sheet.point_over(spot, eye))
  line(pen, edge, hem_color, front_hem_width)
  for x in 0..edge.size by 8 {
    disc(pen, edge[x], eye.scale * 0.36, "#f0dfae")
    stroke(pen, "#7d6a3d", 1.0)
  }
}
