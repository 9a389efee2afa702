// The tarp's shape as it's seen, which may be on its way from one day's to another's.
import ../rules/spot { Spot }
import ../rules/tarp { Tarp, columns, rows }
import ./camera { Camera, Point, pole_height }
import ./scale { Scale }

// A dry tarp hangs just under the tops of the poles.
const dry_height = pole_height - 2.0
pub const full_sag = 18.0

pub fn height_of(level: F64) -> F64 { dry_height - level * full_sag }

// Each spot's level on the scale, row by row. `presence` is 0 when there's no tarp to show, and
// between 0 and 1 while one is fading in or out.
pub data Cloth { levels: List<F64>, presence: F64 }

pub fn Cloth.absent() -> Cloth {
  Cloth { levels: List.filled(columns * rows, 0.0), presence: 0.0 }
}

pub fn Cloth.of(hung: Tarp?, measure: Scale) -> Cloth {
  sags = hung?.sags else return Cloth.absent()
  Cloth { levels: sags.map(sag => measure.level(sag)), presence: 1.0 }
}

// The cloth `share` of the way to `goal`. With a `lag`, the change rolls in from the west.
pub fn Cloth.toward(self, goal: Cloth, share: F64, lag: F64) -> Cloth {
  if share >= 1.0 { return goal }
  presence = @presence + (goal.presence - @presence) * ease(share)

  // A tarp that's leaving keeps its shape, since going flat would look like a dry day.
  if goal.presence == 0.0 { return Cloth { levels: @levels, presence } }
  shares = List.filled_by(columns, x => ease(share * (1.0 + lag) - lag * F64(x) / camera.width))
  levels = List.filled_by(@levels.size, at => {
    @levels[at] + (goal.levels[at] - @levels[at]) * shares[at % columns]
  })

  Cloth { levels, presence }
}

// Runs from 0 to 1, gently at each end, and never overshoots.
pub fn ease(share: F64) -> F64 {
  within = share.clamp(0.0, 1.0)
  within * within * (3.0 - 2.0 * within)
}

pub fn Cloth.level_at(self, spot: Spot) -> F64 { @levels[spot.y * columns + spot.x] }

pub fn Cloth.point_over(self, spot: Spot, eye: Camera) -> Point {
  eye.over(spot, height_of(@level_at(spot)))
}
