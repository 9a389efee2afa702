// How the cloth is cut: its triangles and its edge. Drawing and pointing both go by these, so that
// what's pointed at is what's seen.
import ../rules/spot { Spot, map_height, map_width }

// A corner of a square, in paces east and south of its northwest one.
pub data Offset { east: Int, south: Int }

// `a` is the right angle, and the others follow it clockwise, which tells the top from the
// underside.
pub data Triangle { a: Offset, b: Offset, c: Offset }

// Each square between four spots is two triangles. The one at the back comes first.
pub const halves = [
  Triangle {
    a: Offset { east: 0, south: 0 },
    b: Offset { east: 1, south: 0 },
    c: Offset { east: 0, south: 1 },
  },
  Triangle {
    a: Offset { east: 1, south: 1 },
    b: Offset { east: 0, south: 1 },
    c: Offset { east: 1, south: 0 },
  },
]

pub const northwest = Spot { x: 0, y: 0 }
pub const northeast = Spot { x: map_width, y: 0 }
pub const southeast = Spot { x: map_width, y: map_height }
pub const southwest = Spot { x: 0, y: map_height }

pub const whole_edge = spots_along([northwest, northeast, southeast, southwest, northwest])
pub const far_edge = spots_along([southwest, northwest, northeast, southeast])
pub const front_edge = spots_along([southwest, southeast])

fn spots_along(corners: [Spot]) -> List<Spot> {
  var spots: List<Spot> = [corners[0]]
  for i in 1..corners.size { spots.append(corners[i - 1].path_to(corners[i])) }
  spots
}
