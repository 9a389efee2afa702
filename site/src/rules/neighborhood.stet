// The gardens on the map, and the ways to change them.
import json { Json }
import time { Date }
import unicode
import ./amount { Amount }
import ./garden { Garden }
import ./spot { Spot }

// With more than this, names cover the map and each tarp is slow to hang.
pub const most_gardens = 60
pub const longest_name = 24

pub table Refusal | advice: Str {
  full            | "The map has no room for another garden."
  spot_taken      | "There's already a garden there."
  name_blank      | "A garden needs a name."
  name_too_long   | "That name is too long for the map."
  name_taken      | "Another garden has that name."
}

// Two gauges on one spot could read differently, and no tarp could match them both.
pub spec fn stand_apart(gardens: [Garden]) -> Bool {
  every later in 0..gardens.size {
    every earlier in 0..later { gardens[earlier].spot != gardens[later].spot }
  }
}

pub type Neighborhood { pub readonly gardens: List<Garden> = [] }
  claim @gardens.size <= most_gardens
  // allow(slow-guard): the claim above keeps the list short.
  claim stand_apart(@gardens)
  // allow(slow-guard): the list is short.
  claim every later in 0..@gardens.size {
    every earlier in 0..later { @gardens[earlier].id != @gardens[later].id }
  }

pub Neighborhood is Json

pub fn Neighborhood.new() -> Neighborhood { Neighborhood {} }

pub fn Neighborhood.garden(self, id: Int) -> read Garden? {
  @gardens.first_where(garden => garden.id == id)
}

pub fn Neighborhood.garden_named(self, name: Str) -> read Garden? {
  wanted = unicode.name_key(name)
  @gardens.first_where(garden => unicode.name_key(garden.name) == wanted)
}

// Another tab may have removed the garden, so the changes below do nothing if it's missing.
fn Neighborhood.position_of(self, id: Int) -> Size? {
  @gardens.find_where(garden => garden.id == id)
}

// Returns the new garden's id.
pub fn Neighborhood.add_garden(edit self, spot: Spot) -> Int {
  claim fails == (old @gardens.size == most_gardens or (old @gardens).any(it => it.spot == spot))
  claim if fails { identical(self, old self) }

  if @gardens.size == most_gardens { fail Refusal.full }
  if @gardens.any(garden => garden.spot == spot) { fail Refusal.spot_taken }
  id = (@gardens.map(garden => garden.id).max() else 0) + 1
  @gardens.push(Garden { id, name: @unused_name(), spot })
  id
}

fn Neighborhood.unused_name(self) -> Text {
  var number = @gardens.size + 1
  while @garden_named("Garden {number}") is not none { number += 1 }
  "Garden {number}"
}

// A place for a new garden, away from the edges and as far from the others as can be.
pub fn Neighborhood.emptiest_spot(self) -> Spot {
  candidates = List.filled_by(11 * 7, i => Spot { x: 8 + i % 11 * 8, y: 8 + i / 11 * 8 })
  candidates.min_by(
    spot => -(@gardens.map(garden => garden.spot.distance_squared(spot)).min() else 0)
  ) else panic("there are candidates")
}

pub fn Neighborhood.move_garden(edit self, id: Int, spot: Spot) {
  claim if fails { identical(self, old self) }

  position = @position_of(id) else return
  for other, garden in @gardens {
    if other != position and garden.spot == spot { fail Refusal.spot_taken }
  }

  @gardens[position].spot = spot
}

pub fn Neighborhood.rename_garden(edit self, id: Int, typed: Str) {
  position = @position_of(id) else return
  name = unicode.trim(typed)
  if name.is_empty() { fail Refusal.name_blank }
  if name.char_count() > longest_name { fail Refusal.name_too_long }
  if (@garden_named(name)?.id else id) != id { fail Refusal.name_taken }
  @gardens[position].name = name
}

pub fn Neighborhood.remove_garden(edit self, id: Int) {
  _ = @gardens.remove(@position_of(id) else return)
}

pub fn Neighborhood.record(edit self, id: Int, date: Date, amount: Amount?) {
  claim @gardens.size == old @gardens.size
  claim every position, garden in @gardens {
    if garden.id == id {
      garden.amount_on(date) == amount
    } else {
      garden == old @gardens[position]
    }
  }

  claim every position, garden in @gardens {
    every other: Date {
      other == date or garden.amount_on(other) == (old @gardens[position]).amount_on(other)
    }
  }

  @gardens[@position_of(id) else return].record(date, amount)
}

pub fn Neighborhood.set_confirmed(edit self, id: Int, date: Date, is_confirmed: Bool) {
  @gardens[@position_of(id) else return].set_confirmed(date, is_confirmed)
}
