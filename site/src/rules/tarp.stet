// The tarp: how far it sags anywhere, given the hooks that pull it down.
//
// Away from the hooks, the sag is an average of theirs in which nearer ones count for more. An
// average can't leave the range of what's averaged, so no clamp is needed to keep the tarp there.
import ./amount { Depth }
import ./spot { Spot, map_height, map_width }

pub data Hook { spot: Spot, depth: Depth }

// Within about this many paces, a hook's pull falls with the square of the distance, which rounds
// the bottom of its pocket. Further off it falls with the fourth power, so a shower stays local.
const pocket_radius = 16

// This is large enough that a hook still pulls from the far corner of the map.
const full_pull = 100_000_000_000

pub fn pull(from: Spot, on: Spot) -> Int {
  claim result >= 1

  squared = max(from.distance_squared(on), 1)
  1 + full_pull / (squared * (squared + pocket_radius * pocket_radius))
}

pub spec fn are_apart(hooks: [Hook]) -> Bool {
  every later in 0..hooks.size {
    every earlier in 0..later { hooks[earlier].spot != hooks[later].spot }
  }
}

pub spec fn is_in_range(depth: Int, hooks: [Hook]) -> Bool {
  (any hook in hooks { hook.depth <= depth }) and (any hook in hooks { depth <= hook.depth })
}

// With no hooks nothing is known, so there's no sag, not even 0.
pub fn sag_at(hooks: [Hook], spot: Spot) -> Depth? {
  claim (result is none) == hooks.is_empty()
  claim if result is some(sag) { is_in_range(sag, hooks) }
  claim if are_apart(hooks) {
    every hook in hooks { hook.spot != spot or result == hook.depth }
  }

  if hooks.is_empty() { return none }
  if hooks.first_where(hook => hook.spot == spot) is some(hook) { return hook.depth }
  average_at(hooks, spot)
}

fn average_at(hooks: [Hook], spot: Spot) -> Depth {
  require not hooks.is_empty()
  claim is_in_range(result, hooks)
  claim result == (pulled_by(hooks, spot) + pulls_of(hooks, spot) / 2) / pulls_of(hooks, spot)

  spec lowest = hooks.min_by(hook => hook.depth) else hooks[0]
  spec highest = hooks.max_by(hook => hook.depth) else hooks[0]
  var pulls = 0, pulled = 0
  for done, hook in hooks {
    invariant pulls >= done and lowest.depth * pulls <= pulled <= highest.depth * pulls
    invariant pulls == pulls_of(hooks[..done], spot) and pulled == pulled_by(hooks[..done], spot)

    strength = pull(hook.spot, spot)
    pulls += strength
    pulled += strength * hook.depth
  }

  (pulled + pulls / 2) / pulls
}

spec fn pulls_of(hooks: [Hook], spot: Spot) -> Int { hooks.sum(hook => pull(hook.spot, spot)) }

spec fn pulled_by(hooks: [Hook], spot: Spot) -> Int {
  hooks.sum(hook => pull(hook.spot, spot) * hook.depth)
}

// `without` is only for claims, so this is how code leaves a hook out.
pub fn all_but(hooks: [Hook], at: Size) -> List<Hook> {
  require at < hooks.size
  claim identical(result, hooks.without(at))

  hooks[..at] + hooks[at + 1..]
}

// The sag at a spot with each hook left out in turn. Taking each one's share off the sums is far
// quicker than averaging the rest afresh.
pub fn sags_without_each(hooks: [Hook], spot: Spot) -> List<Depth> {
  require hooks.size >= 2
  claim result.size == hooks.size
  claim every at, sag in result { is_sag_without(sag, hooks, at, spot) }
  claim every sag in result { is_in_range(sag, hooks) }

  if hooks.any(hook => hook.spot == spot) {
    return List.filled_by(hooks.size, at => {
      sag_at(all_but(hooks, at), spot) else panic("there's another hook")
    })
  }

  spec lowest = hooks.min_by(hook => hook.depth) else hooks[0]
  spec highest = hooks.max_by(hook => hook.depth) else hooks[0]
  pulls = hooks.sum(hook => pull(hook.spot, spot))
  pulled = hooks.sum(hook => pull(hook.spot, spot) * hook.depth)
  List.filled_by(hooks.size, at => {
    proof sums_without(hooks, at, spot)
    proof sums_are_between(hooks.without(at), spot, lowest.depth, highest.depth)
    strength = pull(hooks[at].spot, spot)
    sag = (pulled - strength * hooks[at].depth + (pulls - strength) / 2) / (pulls - strength)
    prove lowest.depth <= sag <= highest.depth
    sag
  })
}

pub spec fn is_sag_without(sag: Int, hooks: [Hook], at: Size, spot: Spot) -> Bool {
  at < hooks.size and if sag_at(hooks.without(at), spot) returns afresh { afresh == sag }
}

proof fn sums_are_between(hooks: [Hook], spot: Spot, low: Int, high: Int) {
  require every hook in hooks { low <= hook.depth <= high }

  spec pulls = pulls_of(hooks, spot)
  claim pulls >= hooks.size and low * pulls <= pulled_by(hooks, spot) <= high * pulls

  if hooks.size > 0 { sums_are_between(hooks[..hooks.size - 1], spot, low, high) }
}

proof fn sums_without(hooks: [Hook], at: Size, spot: Spot) {
  require at < hooks.size

  spec strength = pull(hooks[at].spot, spot)
  claim pulls_of(hooks.without(at), spot) == pulls_of(hooks, spot) - strength
  claim pulled_by(hooks.without(at), spot) == pulled_by(hooks, spot) - strength * hooks[at].depth
}

// Without its deepest hook, the tarp hangs no lower anywhere.
pub proof fn the_deepest_hook_lifts_nothing(hooks: [Hook], at: Size, spot: Spot) {
  require at < hooks.size and every hook in hooks { hook.depth <= hooks[at].depth }
  claim if sag_at(hooks.without(at), spot) is some(without) {
    sag_at(hooks, spot) is some(sag) and without <= sag
  }

  spec rest = hooks.without(at)
  if not rest.is_empty() and hooks.all(hook => hook.spot != spot) {
    adding_more_lowers_no_average(
      pulled_by(rest, spot),
      pulls_of(rest, spot),
      average_at(rest, spot),
      pull(hooks[at].spot, spot),
      hooks[at].depth,
    )
  }
}

proof fn adding_more_lowers_no_average(
  sum: Int,
  weights: Int,
  average: Int,
  weight: Int,
  more: Int,
) {
  require sum >= 0 and weights >= 1 and weight >= 1
  require average == (sum + weights / 2) / weights and average <= more
  claim average <= (sum + weight * more + (weights + weight) / 2) / (weights + weight)
}

pub const columns = map_width + 1
pub const rows = map_height + 1

// The sag at every spot on the map, row by row. Gardens stand on those same spots, so the tarp
// that's drawn passes through each reading, and not just near it.
pub type Tarp { pub readonly sags: List<Depth> }
  claim @sags.size == columns * rows

pub fn Tarp.at(self, spot: Spot) -> Depth { @sags[spot.y * columns + spot.x] }

pub fn hang(hooks: [Hook]) -> Tarp? {
  claim (result is none) == hooks.is_empty()
  claim if result is some(tarp) {
    every spot: Spot { sag_at(hooks, spot) == tarp.at(spot) }
  }

  if hooks.is_empty() { return none }
  sags = List.filled_by(columns * rows, index => {
    sag_at(hooks, Spot { x: index % columns, y: index / columns }) else panic("there are hooks")
  })

  Tarp { sags }
}
