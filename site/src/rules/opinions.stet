// What some other gauges, the witnesses, expect at a spot, and how far off a reading there may be.
import ./amount { Depth, millimeter }
import ./spot { Spot }
import ./tarp { Hook, all_but, is_in_range, sag_at }

// Gauges that stand side by side can differ by this much.
pub const least_leeway = 2 * millimeter

// What some witnesses expect at a spot, and the range that they'd allow.
pub data Opinion { depth: Depth, low: Int, high: Int }

// What all the witnesses expect, with all the room that any of their opinions gives.
pub fn allowed_by(witnesses: [Hook], spot: Spot) -> Opinion? {
  claim result?.depth == sag_at(witnesses, spot)
  claim result?.low == all_opinions(witnesses, spot).map(it => it.low).min()
  claim result?.high == all_opinions(witnesses, spot).map(it => it.high).max()
  claim if result is some(allowed) { is_sound(allowed, witnesses) }

  heard = all_opinions(witnesses, spot)
  Opinion {
    depth: (try heard.first()).depth,
    low: try heard.map(opinion => opinion.low).min(),
    high: try heard.map(opinion => opinion.high).max(),
  }
}

// The nearest gauge may have nearly all the say, and it may be the one that's wrong. So the rest
// are asked without it too.
fn all_opinions(witnesses: [Hook], spot: Spot) -> List<Opinion> {
  // One comes from all the witnesses, and one without each that's as near as any. There's no other.
  claim result.first() == opinion_of(witnesses, spot)
  claim every at, doubted in witnesses {
    if is_nearest(doubted, witnesses, spot)
        and opinion_of(witnesses.without(at), spot) is some(opinion) {
      result.has(opinion)
    }
  }

  claim every opinion in result {
    opinion_of(witnesses, spot) == opinion or any at, doubted in witnesses {
      is_nearest(doubted, witnesses, spot) and opinion_of(witnesses.without(at), spot) == opinion
    }
  }

  claim every opinion in result { is_sound(opinion, witnesses) }

  var heard: List<Opinion> = [opinion_of(witnesses, spot) else return []]
  for at, doubted in witnesses {
    if is_nearest(doubted, witnesses, spot)
        and opinion_of(all_but(witnesses, at), spot) is some(opinion) {
      heard.push(opinion)
    }
  }

  heard
}

fn is_nearest(hook: Hook, witnesses: [Hook], spot: Spot) -> Bool {
  claim result == every other in witnesses {
    hook.spot.distance_squared(spot) <= other.spot.distance_squared(spot)
  }

  distance = hook.spot.distance_squared(spot)
  not witnesses.any(other => other.spot.distance_squared(spot) < distance)
}

fn opinion_of(witnesses: [Hook], spot: Spot) -> Opinion? {
  claim result?.depth == sag_at(witnesses, spot)
  claim if result is some(opinion) { is_sound(opinion, witnesses) }

  // The room is 2 mm, a quarter of the prediction, and twice the witnesses' average distance from
  // it.
  claim if result is some(predicted) {
    distances =
      witnesses.map(it => Hook { spot: it.spot, depth: (it.depth - predicted.depth).abs() })
    sag_at(distances, spot) is some(spread)
      and predicted.high - predicted.depth == 2 * millimeter + predicted.depth / 4 + 2 * spread
      and predicted.depth - predicted.low == predicted.high - predicted.depth
  }

  depth = try sag_at(witnesses, spot)

  // Heavy rain varies more, and so does rain that the neighbors disagree on, as at a storm's edge.
  gaps = witnesses.map(hook => Hook { ..hook, depth: (hook.depth - depth).abs() })
  leeway = least_leeway + depth / 4 + 2 * (try sag_at(gaps, spot))
  Opinion { depth, low: depth - leeway, high: depth + leeway }
}

// An opinion is within the witnesses' range, and has only the least room if they all agree with it.
spec fn is_sound(opinion: Opinion, witnesses: [Hook]) -> Bool {
  is_in_range(opinion.depth, witnesses)
    and opinion.low + least_leeway <= opinion.depth <= opinion.high - least_leeway
    and if witnesses.all(hook => hook.depth == opinion.depth) {
      leeway = least_leeway + opinion.depth / 4
      opinion.low == opinion.depth - leeway and opinion.high == opinion.depth + leeway
    }
}
