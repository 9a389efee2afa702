// The tarp as it's seen: a lit sheet of cloth, which may be on its way from one shape to another.
import ../rules/spot { Spot, map_height, map_width }
import ../rules/tarp { Tarp, columns, rows }
import ./camera { Camera, Point, pole_height }
import ./raster { Bitmap, Corner, Lines }
import ./scale { Color, Scale, color_of }

// A dry tarp hangs just under the tops of the poles.
const dry_height = pole_height - 2.0
const full_sag = 18.0

pub fn height_of(level: F64) -> F64 { dry_height - level * full_sag }

// Each spot's level on the scale, row by row. `presence` is 0 when there's no tarp to show, and
// between 0 and 1 while one is fading in or out.
pub data Cloth { levels: List<F64>, presence: F64 }

pub fn Cloth.absent() -> Cloth {
  Cloth { levels: List.filled(columns * rows, 0.0), presence: 0.0 }
}

pub fn Cloth.of(hung: Tarp?, measure: Scale) -> Cloth {
  sags = hung?.sags else return Cloth.absent()
  Cloth { levels: sags.map(sag => measure.level(sag)), presence: 1.0 }
}

// The cloth `share` of the way to `goal`. With a `lag`, the change rolls in from the west.
pub fn Cloth.toward(self, goal: Cloth, share: F64, lag: F64) -> Cloth {
  if share >= 1.0 { return goal }
  presence = @presence + (goal.presence - @presence) * ease(share)

  // A tarp that's leaving keeps its shape, since going flat would look like a dry day.
  if goal.presence == 0.0 { return Cloth { levels: @levels, presence } }
  shares = List.filled_by(columns, x => ease(share * (1.0 + lag) - lag * F64(x) / camera.width))
  levels = List.filled_by(@levels.size, at => {
    @levels[at] + (goal.levels[at] - @levels[at]) * shares[at % columns]
  })

  Cloth { levels, presence }
}

// Runs from 0 to 1, gently at each end, and never overshoots.
pub fn ease(share: F64) -> F64 {
  within = share.clamp(0.0, 1.0)
  within * within * (3.0 - 2.0 * within)
}

pub fn Cloth.level_at(self, spot: Spot) -> F64 { @levels[spot.y * columns + spot.x] }

pub fn Cloth.point_over(self, spot: Spot, eye: Camera) -> Point {
  eye.over(spot, height_of(@level_at(spot)))
}

// The spot whose cloth is seen at a point, to the nearest pace. This tries the triangles that
// `render` draws, from the front, which hides the back. The line of sight crosses at most two
// squares of a row, at its front edge and at its back.
pub fn Cloth.spot_at(self, point: Point, eye: Camera) -> Spot? {
  if @presence == 0.0 { return none }
  for y in reverse 0..rows - 1 {
    for edge in [y + 1, y] {
      across = (point.x - eye.project(0.0, F64(edge), 0.0).x) / eye.east.x
      x = across.floor().to_int_clamped(0, columns - 2)
      (east, south) = (Spot { x: x + 1, y }, Spot { x, y: y + 1 })
      for corner in [Spot { x: x + 1, y: y + 1 }, Spot { x, y }] {
        if @spot_in_triangle(corner, east, south, point, eye) is some(spot) { return spot }
      }
    }
  }

  @spot_on_hem(point, eye)
}

fn Cloth.spot_in_triangle(self, a: Spot, b: Spot, c: Spot, point: Point, eye: Camera) -> Spot? {
  (of_b, of_c) = try point.shares_in(@point_over(a, eye), @point_over(b, eye), @point_over(c, eye))
  Spot.nearest(
    F64(a.x) + F64(b.x - a.x) * of_b + F64(c.x - a.x) * of_c,
    F64(a.y) + F64(b.y - a.y) * of_b + F64(c.y - a.y) * of_c,
  )
}

// The hem is drawn this many pixels past the cloth's edge.
const hem_reach = 1.25

const hem = spots_round_the_edge()

fn spots_round_the_edge() -> List<Spot> {
  var spots: List<Spot> = [Spot { x: 0, y: 0 }]
  for (x, y) in [(map_width, 0), (map_width, map_height), (0, map_height), (0, 0)] {
    spots.append(spots[spots.size - 1].path_to(Spot { x, y }))
  }

  spots
}

fn Cloth.spot_on_hem(self, point: Point, eye: Camera) -> Spot? {
  var found: Spot? = none, least = hem_reach
  for i in 1..hem.size {
    (a, b) = (hem[i - 1], hem[i])
    (from, to) = (@point_over(a, eye), @point_over(b, eye))
    distance = point.distance_to_line(from, to)
    if distance < least {
      (found, least) = (if point.distance(from) < point.distance(to) { a } else { b }, distance)
    }
  }

  found
}

// The top left corner, the width and the height of a box of whole pixels that holds the cloth.
pub fn Cloth.bounds(self, eye: Camera) -> (Point, F64, F64) {
  var left = eye.origin.x, right = left, top = 1e9, bottom = -1e9
  for at, level in @levels {
    point = eye.project(F64(at % columns), F64(at / columns), height_of(level))
    (left, right) = (min(left, point.x), max(right, point.x))
    (top, bottom) = (min(top, point.y), max(bottom, point.y))
  }

  corner = Point { x: left.floor(), y: top.floor() }
  (corner, right.ceil() - corner.x, bottom.ceil() - corner.y)
}

// Draws the cloth with `density` pixels across each of the camera's, and a contour at each of
// `steps`.
pub fn Cloth.render(self, edit bitmap: Bitmap, eye: Camera, density: F64, steps: Int) {
  relief = eye.pose.relief()
  lines = Lines { contours: 0.3 - 0.2 * relief, seams: 0.16 * relief }
  corners = List.filled_by(columns * rows, index => {
    @corner(index % columns, index / columns, eye, density, F64(steps))
  })

  // Nearer cloth is drawn later, so that it hides what's behind it.
  for y in 0..rows - 1 {
    for i in 0..columns - 1 {
      at = y * columns + (if eye.pose.turn >= 0.0 { i } else { columns - 2 - i })
      below = at + columns
      bitmap.fill_triangle(corners[at], corners[at + 1], corners[below], lines)
      bitmap.fill_triangle(corners[at + 1], corners[below + 1], corners[below], lines)
    }
  }
}

const paces_between_seams = 4.0

fn Cloth.corner(self, x: Int, y: Int, eye: Camera, density: F64, steps: F64) -> Corner {
  level = @levels[y * columns + x]
  point = eye.project(F64(x), F64(y), height_of(level))
  Corner {
    x: point.x * density,
    y: point.y * density,
    color: @lit(color_of(level), x, y, 0.4 + 0.6 * eye.pose.relief()),
    contour: level * steps,
    warp: F64(x) / paces_between_seams,
    weft: F64(y) / paces_between_seams,
  }
}

// The light comes from high in the west. Level cloth keeps its own color, so it matches the legend.
fn Cloth.lit(self, color: Color, x: Int, y: Int, strength: F64) -> Color {
  (west, east) = (max(x - 1, 0), min(x + 1, columns - 1))
  (north, south) = (max(y - 1, 0), min(y + 1, rows - 1))
  eastward_fall =
    (@levels[y * columns + east] - @levels[y * columns + west]) * full_sag / F64(east - west)
  southward_fall =
    (@levels[south * columns + x] - @levels[north * columns + x]) * full_sag / F64(south - north)
  facing = (1.0 - 0.95 * eastward_fall + 0.25 * southward_fall)
    / (1.0 + eastward_fall * eastward_fall + southward_fall * southward_fall).sqrt()

  light = 1.0 + (facing - 1.0) * 0.3 * strength
  sheen = max(facing - 1.0, 0.0) * 30.0 * strength
  Color {
    red: color.red * light + sheen,
    green: color.green * light + sheen,
    blue: color.blue * light + sheen,
  }
}

// A pixel for each spot, for the damp patch that the tarp leaves on the map below it.
pub fn Cloth.stain(self) -> Bitmap {
  var bytes = List<u8>()
  for level in @levels {
    bytes.extend([u8(40), 110, 190, u8((level * 130.0).to_int_clamped(0, 255))])
  }

  Bitmap { width: columns, height: rows, bytes }
}
