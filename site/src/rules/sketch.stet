// The streets, streams, houses and trees that help people find their gardens. They have no effect
// on the tarp.
import json { Json }
import ./spot { Spot }

pub type Kind = street | stream | house | tree

// A street or a stream runs through its spots. A row of houses or trees has one on each.
pub data Mark is Json { kind: Kind, spots: List<Spot> }

pub data Sketch is Json { marks: List<Mark> = [] }

pub table is_line(kind: Kind) -> Bool {
  :street or :stream => true
  :house or :tree    => false
}

// The fewest paces from one of a mark's spots to the next.
table spacing(kind: Kind) -> Int {
  :street or :stream => 3
  :tree              => 4
  :house             => 6
}

// Carries a mark on to a spot, if that's far enough from its last one.
pub fn Mark.extend(edit self, to: Spot) {
  if @spots.last() is some(last) and last.distance_squared(to) < spacing(@kind).pow(2) { return }
  @spots.push(to)
}

// A line that has only a start would be invisible, so it's dropped.
pub fn Sketch.add(edit self, mark: Mark) {
  if mark.spots.size > (if is_line(mark.kind) { 1 } else { 0 }) { @marks.push(mark) }
}

const eraser_radius = 2.5

// Rubs out the houses and trees near a spot, and the whole of any line that passes it.
pub fn Sketch.erase(edit self, at: Spot) {
  for edit mark in @marks {
    if not is_line(mark.kind) {
      mark.spots.retain(spot => distance_to_segment(at, spot, spot) > eraser_radius)
    } else if passes_near(mark.spots, at) {
      mark.spots.clear()
    }
  }

  @marks.retain(mark => not mark.spots.is_empty())
}

fn passes_near(line: [Spot], spot: Spot) -> Bool {
  for i in 1..line.size {
    if distance_to_segment(spot, line[i - 1], line[i]) <= eraser_radius { return true }
  }

  false
}

fn distance_to_segment(spot: Spot, from: Spot, to: Spot) -> F64 {
  (run, rise) = (F64(to.x - from.x), F64(to.y - from.y))
  (across, down) = (F64(spot.x - from.x), F64(spot.y - from.y))
  along = ((across * run + down * rise) / max(run * run + rise * rise, 1.0)).clamp(0.0, 1.0)
  (across - along * run).hypot(down - along * rise)
}
