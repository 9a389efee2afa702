// Places on the map, which is a grid of paces with its origin in the northwest corner.

import json { Json }

pub const map_width = 96
pub const map_height = 64

pub type Across = Int where 0 <= it <= map_width
pub type Down = Int where 0 <= it <= map_height

pub data Spot is Json { x: Across, y: Down }

// The spot on the map that's closest to a point, which may be off it.
pub fn Spot.nearest(x: F64, y: F64) -> Spot {
  Spot { x: x.round().to_int_clamped(0, map_width), y: y.round().to_int_clamped(0, map_height) }
}

pub fn Spot.distance_squared(self, other: Spot) -> Int {
  (across, down) = (@x - other.x, @y - other.y)
  across * across + down * down
}

// The spots along a straight line, after this one and up to `end`.
pub fn Spot.path_to(self, end: Spot) -> List<Spot> {
  steps = max((end.x - @x).abs(), (end.y - @y).abs())
  List.filled_by(steps, i => {
    share = F64(i + 1) / F64(steps)
    Spot.nearest(F64(@x) + F64(end.x - @x) * share, F64(@y) + F64(end.y - @y) * share)
  })
}
