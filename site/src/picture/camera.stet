// Where things in the scene land on the canvas. The scene is measured in paces: x runs east, y runs
// south and z is the height above the map. There's no perspective, so a pace of sag looks the same
// at the back as at the front.
import math { pi }
import ../rules/spot { Spot, map_height, map_width }

pub const width = F64(map_width)
pub const height = F64(map_height)

// The paper runs this far past the last spot, and the poles stand at its corners.
pub const border = 4.0
pub const pole_height = 47.0

// In pixels, from the canvas's top left corner.
pub data Point { x: F64, y: F64 }

pub fn Point.distance(self, other: Point) -> F64 { (@x - other.x).hypot(@y - other.y) }

pub fn Point.distance_to_line(self, from: Point, to: Point) -> F64 {
  (right, down) = (to.x - from.x, to.y - from.y)
  along = (@x - from.x) * right + (@y - from.y) * down
  if along <= 0.0 { return @distance(from) }
  share = min(along / (right * right + down * down), 1.0)
  @distance(Point { x: from.x + right * share, y: from.y + down * share })
}

// A point on the edge between two triangles mustn't be missed by both.
const overlap = 1e-9

// How far this is from a toward b and toward c, as shares. It's none if it's outside their
// triangle.
pub fn Point.shares_in(self, a: Point, b: Point, c: Point) -> (F64, F64)? {
  area = (b.x - a.x) * (c.y - a.y) - (c.x - a.x) * (b.y - a.y)
  if area == 0.0 { return none }
  of_b = ((@x - a.x) * (c.y - a.y) - (c.x - a.x) * (@y - a.y)) / area
  of_c = ((b.x - a.x) * (@y - a.y) - (@x - a.x) * (b.y - a.y)) / area
  if of_b < -overlap or of_c < -overlap or of_b + of_c > 1.0 + overlap { return none }
  (of_b, of_c)
}

// `turn` swings the scene about its middle, and `tilt` is how steeply we look down. Both are
// radians.
pub data Pose { turn: F64, tilt: F64 }

pub const from_the_side = Pose { turn: 0.2, tilt: 0.53 }
pub const from_above = Pose { turn: 0.0, tilt: pi / 2.0 }

pub fn Pose.toward(self, goal: Pose, share: F64) -> Pose {
  Pose { turn: @turn + (goal.turn - @turn) * share, tilt: @tilt + (goal.tilt - @tilt) * share }
}

// The limits keep the camera in front of the map, which drawing and pointing rely on.
pub fn Pose.dragged(self, right: F64, down: F64) -> Pose {
  Pose { turn: (@turn - right).clamp(-0.7, 0.7), tilt: (@tilt + down).clamp(0.15, 0.85) }
}

// This is 1 from the side, and falls to 0 overhead, where heights can't be seen.
pub fn Pose.relief(self) -> F64 { (@tilt.cos() * 2.0).clamp(0.0, 1.0) }

// A pace east, south or up moves a point by `east`, `south` or `rise` pixels.
pub data Camera { pose: Pose, origin: Point, east: Point, south: Point, rise: F64, scale: F64 }

const margin = 10.0

// A camera that fits the paper and the poles into a canvas of this size.
pub fn Camera.new(pose: Pose, canvas_width: F64, canvas_height: F64) -> Camera {
  (sine, cosine) = (pose.turn.sin(), pose.turn.cos())
  (paper_width, paper_height) = (width + 2.0 * border, height + 2.0 * border)
  across = paper_width * cosine + paper_height * sine.abs()
  down = (paper_width * sine.abs() + paper_height * cosine) * pose.tilt.sin()
    + pole_height * pose.tilt.cos()
  scale =
    max(min((canvas_width - 2.0 * margin) / across, (canvas_height - 2.0 * margin) / down), 0.1)

  east = Point { x: scale * cosine, y: scale * sine * pose.tilt.sin() }
  south = Point { x: -scale * sine, y: scale * cosine * pose.tilt.sin() }
  rise = scale * pose.tilt.cos()
  origin = Point {
    x: (canvas_width - east.x * width - south.x * height) / 2.0,
    y: (canvas_height - east.y * width - south.y * height + rise * pole_height) / 2.0,
  }

  Camera { pose, origin, east, south, rise, scale }
}

// The same view, for a smaller canvas whose top left corner is at `corner` of this one's.
pub fn Camera.cropped_at(self, corner: Point) -> Camera {
  Camera { ..self, origin: Point { x: @origin.x - corner.x, y: @origin.y - corner.y } }
}

pub fn Camera.project(self, x: F64, y: F64, z: F64) -> Point {
  Point {
    x: @origin.x + @east.x * x + @south.x * y,
    y: @origin.y + @east.y * x + @south.y * y - @rise * z,
  }
}

pub fn Camera.over(self, spot: Spot, z: F64) -> Point { @project(F64(spot.x), F64(spot.y), z) }

// The x and y of the ground that's drawn at a point, which may be off the map.
pub fn Camera.ground_at(self, point: Point) -> (F64, F64) {
  (right, down) = (point.x - @origin.x, point.y - @origin.y)
  area = @east.x * @south.y - @east.y * @south.x
  ((right * @south.y - down * @south.x) / area, (down * @east.x - right * @east.y) / area)
}

// The spot that's drawn at a point, if that's on the paper.
pub fn Camera.spot_on_map(self, point: Point) -> Spot? {
  (x, y) = @ground_at(point)
  if not (-border <= x <= width + border and -border <= y <= height + border) { return none }
  Spot.nearest(x, y)
}
