// Draws the sketch map: its paper, its streets and streams, and the houses and trees that stand on
// it.
import browser
import ../rules/sketch { Mark, is_line }
import ../rules/spot { Spot }
import ./camera { Camera, Point, border, height, width }
import ./pen { Pen, disc, fill, line, paper, polygon, stroke }

// Until the pen is restored, it draws flat on the map, in paces.
pub fn lay_flat(pen: Pen, camera: Camera) {
  (east, south) = (camera.east, camera.south)
  pen.save()
  pen.transform(east.x, east.y, south.x, south.y, camera.origin.x, camera.origin.y)
}

pub fn draw_map(pen: Pen, camera: Camera, marks: [Mark]) {
  lay_flat(pen, camera)
  draw_paper(pen)
  pen.begin_path()
  pen.rect(0, 0, width, height)
  fill(pen, "#e9ebcf")
  pen.clip()
  draw_grid(pen)

  streets = marks.filter(mark => mark.kind == :street)
  for mark in marks {
    if mark.kind == :stream { draw_curve(pen, mark.spots, "#a5d2dc", 2.2) }
  }

  // All the curbs go down first, so that streets run into each other where they meet.
  for street in streets { draw_curve(pen, street.spots, "#b9ad92", 3.3) }
  for street in streets { draw_curve(pen, street.spots, "#fffdf7", 2.8) }
  pen.restore()
}

fn draw_paper(pen: Pen) {
  pen.save()
  pen.begin_path()
  pen.round_rect(-border, -border, width + 2.0 * border, height + 2.0 * border, 1.5)
  pen.shadow_color = "rgb(20 35 50 / 0.3)"
  pen.shadow_blur = 10
  pen.shadow_offset_y = 3
  fill(pen, paper)
  pen.restore()
}

fn draw_grid(pen: Pen) {
  pen.begin_path()
  for pace in 0..=96 by 8 {
    pen.move_to(pace, 0)
    pen.line_to(pace, height)
    pen.move_to(0, pace)
    pen.line_to(width, pace)
  }

  stroke(pen, "rgb(120 110 80 / 0.14)", 0.14)
}

// The curve runs through the midpoints between spots, which smooths a shaky hand's corners.
fn draw_curve(pen: Pen, spots: [Spot], color: Str, thickness: F64) {
  pen.begin_path()
  for i, spot in spots {
    if i == 0 or i == spots.size - 1 {
      pen.line_to(spot.x, spot.y)
    } else {
      next = spots[i + 1]
      pen.quadratic_curve_to(spot.x, spot.y, F64(spot.x + next.x) / 2.0, F64(spot.y + next.y) / 2.0)
    }
  }

  stroke(pen, color, thickness)
}

// Houses and trees stand up from the map, so the farthest are drawn first.
pub fn draw_scenery(pen: Pen, camera: Camera, marks: [Mark]) {
  var standing = marks
    .filter(mark => not is_line(mark.kind))
    .flat_map(mark => mark.spots.map(spot => (mark.kind, spot)))
  standing.sort_by(((_, spot)) => spot.y)
  for (kind, spot) in standing {
    if kind == :house { draw_house(pen, camera, spot) } else { draw_tree(pen, camera, spot) }
  }
}

fn draw_tree(pen: Pen, camera: Camera, spot: Spot) {
  radius = camera.scale * (1.4 + F64((spot.x * 7 + spot.y * 3) % 4) * 0.13)
  crown = camera.over(spot, 2.8)
  line(pen, [camera.over(spot, 0.0), crown], "#8a7355", camera.scale * 0.4)
  disc(pen, crown, radius, "#93b583")
  disc(
    pen,
    Point { x: crown.x - radius * 0.2, y: crown.y - radius * 0.2 },
    radius * 0.65,
    "#abc89a",
  )
}

// A corner of a house is so many paces east, south and up from the middle of its floor.
type Face { color: Str, corners: List<(F64, F64, F64)> }

// The camera never goes round the back, so this order hides the right faces from either side.
const house_faces = [
  Face {
    color: "#d9cdb2",
    corners: [
      (-2.0, -1.5, 0.0), (-2.0, 1.5, 0.0), (-2.0, 1.5, 1.8), (-2.0, 0.0, 3.0), (-2.0, -1.5, 1.8),
    ],
  },
  Face {
    color: "#d9cdb2",
    corners: [
      (2.0, -1.5, 0.0), (2.0, 1.5, 0.0), (2.0, 1.5, 1.8), (2.0, 0.0, 3.0), (2.0, -1.5, 1.8),
    ],
  },
  Face {
    color: paper,
    corners: [(-2.0, 1.5, 0.0), (2.0, 1.5, 0.0), (2.0, 1.5, 1.8), (-2.0, 1.5, 1.8)],
  },
  Face {
    color: "#b9a08c",
    corners: [(-2.2, -1.7, 1.7), (2.2, -1.7, 1.7), (2.2, 0.0, 3.0), (-2.2, 0.0, 3.0)],
  },
  Face {
    color: "#cfb59f",
    corners: [(-2.2, 1.7, 1.7), (2.2, 1.7, 1.7), (2.2, 0.0, 3.0), (-2.2, 0.0, 3.0)],
  },
]

fn draw_house(pen: Pen, camera: Camera, spot: Spot) {
  for face in house_faces {
    corners = face.corners.map(((x, y, z)) => camera.project(F64(spot.x) + x, F64(spot.y) + y, z))
    polygon(pen, corners, face.color)
  }
}
