// The gardens on the map, and the ways to change them.
import json { Json }
import time { Date }
import unicode
import ./amount { Amount }
import ./garden { Garden, NoRoom, is_recorded }
import ./period { DayCount }
import ./spot { Spot }

// With more than this, names cover the map and each tarp is slow to hang.
pub const most_gardens = 60
pub const longest_name = 24

pub table Refusal | advice: Str {
  full            | "The map has no room for another garden."
  spot_taken      | "There's already a garden there."
  name_blank      | "A garden needs a name."
  name_too_long   | "That name is too long for the map."
  name_taken      | "Another garden has that name."
}

// Two gauges on one spot could read differently, and no tarp could match them both.
pub spec fn stand_apart(gardens: [Garden]) -> Bool {
  every later in 0..gardens.size {
    every earlier in 0..later { gardens[earlier].spot != gardens[later].spot }
  }
}

// Each garden has a name that fits the map, and that tells it from the others in a CSV. This isn't
// a claim of Neighborhood's, since a browser may keep one from before that was checked.
pub spec fn are_well_named(gardens: [Garden]) -> Bool {
  every garden in gardens {
    name = unicode.trim(garden.name)
    not name.is_empty() and name.char_count() <= longest_name and every other in gardens {
      other.id == garden.id or unicode.name_key(other.name) != unicode.name_key(garden.name)
    }
  }
}

// The lists have the same gardens in the same order, and each garden has the same readings.
pub spec fn have_same_readings(now: [Garden], before: [Garden]) -> Bool {
  now.size == before.size and every position, garden in now {
    garden.id == before[position].id and identical(garden.readings, before[position].readings)
  }
}

// The lists have the same gardens in the same order, with the same names and spots.
pub spec fn have_same_map(now: [Garden], before: [Garden]) -> Bool {
  now.size == before.size and every position, garden in now {
    was = before[position]
    garden.id == was.id and garden.name == was.name and garden.spot == was.spot
  }
}

pub type Neighborhood { pub readonly gardens: List<Garden> = [] }
  claim @gardens.size <= most_gardens
  // allow(slow-guard): the claim above keeps the list short.
  claim stand_apart(@gardens)
  // allow(slow-guard): the list is short.
  claim every later in 0..@gardens.size {
    every earlier in 0..later { @gardens[earlier].id != @gardens[later].id }
  }

pub Neighborhood is Json

pub fn Neighborhood.new() -> Neighborhood { Neighborhood {} }

pub fn Neighborhood.garden(self, id: Int) -> read Garden? {
  @gardens.first_where(garden => garden.id == id)
}

pub fn Neighborhood.garden_named(self, name: Str) -> read Garden? {
  wanted = unicode.name_key(name)
  @gardens.first_where(garden => unicode.name_key(garden.name) == wanted)
}

// Another tab may have removed the garden, so the changes below do nothing if it's missing.
fn Neighborhood.position_of(self, id: Int) -> Size? {
  @gardens.find_where(garden => garden.id == id)
}

// Returns the new garden's id, which is more than `reserved_ids`.
pub fn Neighborhood.add_garden(edit self, spot: Spot, reserved_ids: Size = 0) -> Int {
  claim if succeeds { result > reserved_ids }
  claim fails == (old @gardens.size == most_gardens or (old @gardens).any(it => it.spot == spot))
  claim if fails { identical(self, old self) }

  // The new garden starts with every day blank, and the others are as they were.
  claim if succeeds {
    @gardens.size == old @gardens.size + 1
      and identical(@gardens[..old @gardens.size], old @gardens[..])
      and @gardens.last() is some(added)
      and added.id == result
      and added.spot == spot
      and added.readings.is_empty()
  }

  if @gardens.size == most_gardens { fail Refusal.full }
  if @gardens.any(garden => garden.spot == spot) { fail Refusal.spot_taken }
  var id = max(@gardens.size, reserved_ids) + 1
  while @gardens.any(garden => garden.id == id) { id += 1 }
  @gardens.push(Garden(id, @unused_name(), spot))
  id
}

fn Neighborhood.unused_name(self) -> Text {
  var number = @gardens.size + 1
  while @garden_named("Garden {number}") is not none { number += 1 }
  "Garden {number}"
}

// A place for a new garden, away from the edges and as far from the others as can be.
pub fn Neighborhood.emptiest_spot(self) -> Spot {
  candidates = List.filled_by(11 * 7, i => Spot { x: 8 + i % 11 * 8, y: 8 + i / 11 * 8 })
  candidates.min_by(
    spot => -(@gardens.map(garden => garden.spot.distance_squared(spot)).min() else 0)
  ) else panic("there are candidates")
}

pub fn Neighborhood.move_garden(edit self, id: Int, spot: Spot) {
  claim fails
    == ((old @gardens).any(it => it.id == id)
      and (old @gardens).any(it => it.id != id and it.spot == spot))
  claim if fails { identical(self, old self) }
  claim have_same_readings(@gardens, old @gardens)
  claim every position, garden in @gardens {
    was = old @gardens[position]
    garden.name == was.name
      and garden.spot == if succeeds and was.id == id { spot } else { was.spot }
  }

  position = @position_of(id) else return
  for other, garden in @gardens {
    if other != position and garden.spot == spot { fail Refusal.spot_taken }
  }

  @gardens[position].spot = spot
}

pub fn Neighborhood.rename_garden(edit self, id: Int, typed: Str) {
  claim if fails { identical(self, old self) }
  claim have_same_readings(@gardens, old @gardens)
  claim every position, garden in @gardens {
    was = old @gardens[position]
    if succeeds and was.id == id {
      garden.name == unicode.trim(typed) and garden.spot == was.spot
    } else {
      identical(garden, was)
    }
  }

  position = @position_of(id) else return
  if @refusal_of_name(id, typed) is some(refusal) { fail refusal }
  @gardens[position].name = unicode.trim(typed)
}

// Why the garden with this id can't have this name, or none if it can.
pub fn Neighborhood.refusal_of_name(self, id: Int, typed: Str) -> Refusal? {
  (name, wanted) = (unicode.trim(typed), unicode.name_key(typed))
  if name.is_empty() { return :name_blank }
  if name.char_count() > longest_name { return :name_too_long }
  if @gardens.any(other => other.id != id and unicode.name_key(other.name) == wanted) {
    return :name_taken
  }

  none
}

pub fn Neighborhood.remove_garden(edit self, id: Int) {
  claim identical(@gardens, (old @gardens).filter(garden => garden.id != id))

  _ = @gardens.remove(@position_of(id) else return)
}

pub fn Neighborhood.record(edit self, id: Int, date: Date, amount: Amount?, days: DayCount? = none)
    fails NoRoom {
  claim have_same_map(@gardens, old @gardens)
  claim if fails { identical(self, old self) }
  claim if fails { (old @gardens).any(garden => garden.id == id) }
  claim every position, garden in @gardens {
    was = old @gardens[position]
    wanted = days else (was.readings.get(date)?.days else 1)
    if garden.id == id {
      succeeds == (amount is none or was.can_take(date, wanted))
        and (fails
          or is_recorded(garden.readings.get(date), was.readings.get(date), amount, wanted))
    } else {
      garden == was
    }
  }

  claim every position, garden in @gardens {
    every other: Date {
      other == date or garden.readings.get(other) == (old @gardens[position]).readings.get(other)
    }
  }

  @gardens[@position_of(id) else return].record(date, amount, days)
}

// Says how many days a reading covers, and leaves its amount as it is.
pub fn Neighborhood.set_days(edit self, id: Int, date: Date, days: DayCount) fails NoRoom {
  claim every position, garden in @gardens {
    was = old @gardens[position]
    every day: Date {
      is_meant = succeeds and was.id == id and day == date and was.readings.has(day)
      garden.readings.get(day)?.amount == was.readings.get(day)?.amount
        and garden.readings.get(day)?.days
          == if is_meant { days } else { was.readings.get(day)?.days }
    }
  }

  @record(id, date, @garden(id)?.readings.get(date)?.amount else return, days)
}

pub fn Neighborhood.set_confirmed(edit self, id: Int, date: Date, is_confirmed: Bool) {
  claim have_same_map(@gardens, old @gardens)

  // No amount or number of days changes, and no blank is filled. Only that one reading gains or
  // loses its confirmation.
  claim every position, garden in @gardens {
    was = old @gardens[position]
    every day: Date {
      is_meant = was.id == id and day == date and was.readings.has(day)
      garden.readings.get(day)?.amount == was.readings.get(day)?.amount
        and garden.readings.get(day)?.days == was.readings.get(day)?.days
        and garden.is_confirmed_on(day)
          == if is_meant { is_confirmed } else { was.is_confirmed_on(day) }
    }
  }

  @gardens[@position_of(id) else return].set_confirmed(date, is_confirmed)
}

// Removes each reading that `other` has too, for the same garden and day and with the same amount.
pub fn Neighborhood.remove_readings_in(edit self, other: Neighborhood) {
  claim have_same_map(@gardens, old @gardens)
  claim every position, garden in @gardens {
    was = old @gardens[position]
    every date: Date {
      is_shared = other.garden(was.id)?.amount_on(date) == was.readings.get(date)?.amount
      garden.readings.get(date) == if is_shared { none } else { was.readings.get(date) }
    }
  }

  for edit garden in @gardens {
    if other.garden(garden.id) is some(twin) { garden.remove_readings_in(twin) }
  }
}
