// Alder Creek, a made-up neighborhood, and its October, so that there's something to see on a first
// visit.
import random
import time { Date }
import ./amount { Amount }
import ./neighborhood { Neighborhood, have_same_map }
import ./notebook { Notebook }
import ./sketch { Kind, Mark, Sketch }
import ./spot { Spot }

pub const alder_creek = Notebook { neighborhood: gardens(), sketch: map(), is_sample: true }

// This day has a storm, a blank and a surprise.
pub const opening_day = october(14)

// Someone who carries on into another month has made the sample their own. Its label goes, and so
// does each reading that still has the sample's amount. Returns true if there were any of those.
pub fn hand_over_if_outgrown(edit book: Notebook) -> Bool {
  spec is_outgrown = old book.is_sample and not keeps_to_its_month(old book.neighborhood)
  claim if not is_outgrown { identical(book, old book) and not result }
  claim identical(book.sketch, old book.sketch)
  claim have_same_map(book.neighborhood.gardens, old book.neighborhood.gardens)
  claim if is_outgrown {
    not book.is_sample and every position, garden in book.neighborhood.gardens {
      was = old book.neighborhood.gardens[position]
      every date: Date {
        made_up = alder_creek.neighborhood.garden(was.id)?.amount_on(date)
        is_made_up = made_up == was.readings.get(date)?.amount
        garden.readings.get(date) == if is_made_up { none } else { was.readings.get(date) }
      }
    }
  }

  if not book.is_sample or keeps_to_its_month(book.neighborhood) { return false }
  before = copy book.neighborhood
  book.neighborhood.remove_readings_in(alder_creek.neighborhood)
  book.is_sample = false
  book.neighborhood != before
}

// A new garden mustn't get the id of one that was removed from the sample, or its own readings
// could be taken for that one's made-up ones.
pub fn reserved_ids(book: Notebook) -> Size {
  if book.is_sample { alder_creek.neighborhood.gardens.size } else { 0 }
}

fn keeps_to_its_month(place: Neighborhood) -> Bool {
  claim result == every garden in place.gardens {
    every date, _ in garden.readings { date.year == 2026 and date.month == 10 }
  }

  month = opening_day.year_month()
  place.gardens.all(garden => garden.readings.all((date, _) => date.year_month() == month))
}

fn october(day: Int) -> Date { Date.of(2026, 10, day) else panic("October has that day") }

table Neighbor | label: Str   | x: Int | y: Int {
  okafors      | "Okafors"    | 11     | 10
  lindqvist    | "Lindqvist"  | 39     | 7
  school       | "School"     | 62     | 21
  priya        | "Priya"      | 86     | 12
  bea          | "Bea & Tom"  | 22     | 27
  marisol      | "Marisol"    | 43     | 27
  old_oak      | "Old Oak"    | 84     | 39
  hiro         | "Hiro"       | 9      | 48
  allotments   | "Allotments" | 27     | 56
  walt         | "Walt"       | 51     | 46
  nguyens      | "Nguyens"    | 71     | 57
}

// A day has `everywhere` millimeters, and `peak` more under the middle of its storm.
type Weather { day: Int, everywhere: F64, peak: F64, x: F64, y: F64 }

const wet_days = [
  Weather { day: 2, everywhere: 0.5, peak: 11.0, x: 6.0, y: 14.0 },
  Weather { day: 3, everywhere: 2.0, peak: 19.0, x: 38.0, y: 22.0 },
  Weather { day: 4, everywhere: 1.0, peak: 15.0, x: 70.0, y: 42.0 },
  Weather { day: 7, everywhere: 4.0, peak: 2.0, x: 50.0, y: 60.0 },
  Weather { day: 8, everywhere: 1.2, peak: 1.0, x: 80.0, y: 50.0 },
  Weather { day: 12, everywhere: 0.0, peak: 14.0, x: 4.0, y: 54.0 },
  Weather { day: 13, everywhere: 2.0, peak: 26.0, x: 24.0, y: 48.0 },
  Weather { day: 14, everywhere: 2.0, peak: 34.0, x: 28.0, y: 26.0 },
  Weather { day: 15, everywhere: 3.0, peak: 22.0, x: 62.0, y: 20.0 },
  Weather { day: 16, everywhere: 0.5, peak: 6.0, x: 78.0, y: 16.0 },
  Weather { day: 20, everywhere: 7.0, peak: 4.0, x: 30.0, y: 40.0 },
  Weather { day: 21, everywhere: 11.0, peak: 6.0, x: 50.0, y: 40.0 },
  Weather { day: 22, everywhere: 3.0, peak: 3.0, x: 80.0, y: 50.0 },
  Weather { day: 26, everywhere: 0.0, peak: 12.0, x: 24.0, y: 4.0 },
  Weather { day: 27, everywhere: 1.0, peak: 21.0, x: 40.0, y: 30.0 },
  Weather { day: 28, everywhere: 1.5, peak: 24.0, x: 58.0, y: 56.0 },
  Weather { day: 29, everywhere: 0.0, peak: 8.0, x: 90.0, y: 58.0 },
]

const storm_radius = 34.0

fn millimeters_at(neighbor: Neighbor, day: Int) -> F64 {
  weather = wet_days.first_where(weather => weather.day == day) else return 0.0
  distance = (F64(neighbor.x) - weather.x).hypot(F64(neighbor.y) - weather.y) / storm_radius
  weather.everywhere + weather.peak * (-distance * distance).exp()
}

// What gets written down isn't always what fell.
fn written_down(neighbor: Neighbor, day: Int, fallen: F64) -> F64? {
  match (neighbor, day) {
    (_, 24) => none           // Everyone was at the street party.
    (:hiro, 13..=17) => none  // Hiro was away.
    (:school, _) if october(day).weekday() >= 6 => none
    (:nguyens, 14) => fallen * 10.0  // The decimal point slipped.
    (:priya, 8) => fallen + 11.0     // The sprinkler was on.
    (:bea, 21) => 0.0                // The gauge blew over.
    (:old_oak, _) => fallen * 0.55   // The tree keeps off some of the rain.
    else => fallen
  }
}

fn gardens() -> Neighborhood {
  var built = Neighborhood(), chance = random.new(7)
  for neighbor in Neighbor.all {
    id = built.add_garden(Spot { x: neighbor.x, y: neighbor.y }) catch _ {
      panic("the spot is free")
    }

    built.rename_garden(id, neighbor.label) catch _ { panic("the name is free") }
    for day in 1..=31 {
      fallen = millimeters_at(neighbor, day) * (0.94 + 0.12 * chance.float())
      amount = written_down(neighbor, day, fallen).map(to_amount)
      built.record(id, october(day), amount) catch _ { panic("the day is free") }
    }
  }

  built
}

fn to_amount(millimeters: F64) -> Amount {
  (millimeters * 10.0).round().to_int_clamped(0, 20_000) * 100
}

fn map() -> Sketch {
  Sketch {
    marks: [
      mark(:stream, [(0, 22), (8, 24), (14, 38), (19, 48), (17, 57), (12, 64)]),
      mark(:street, [(0, 36), (20, 34), (44, 37), (70, 30), (96, 31)]),
      mark(:street, [(29, 0), (31, 16), (31, 35), (39, 50), (38, 64)]),
      mark(:street, [(31, 17), (48, 15), (66, 10), (76, 16), (75, 30)]),
      mark(:street, [(61, 33), (62, 44), (72, 49), (86, 48), (96, 54)]),
      mark(:house, [(24, 6), (24, 13), (25, 20), (47, 9), (54, 8), (37, 22), (53, 22), (53, 29)]),
      mark(:house, [(69, 24), (82, 25), (89, 25), (69, 38), (76, 42), (56, 40), (44, 42)]),
      mark(:house, [(27, 42), (31, 49), (45, 58), (80, 55), (5, 42), (63, 52), (78, 8)]),
      mark(:tree, [
        (4, 5), (18, 4), (5, 17), (15, 20), (4, 29), (64, 4), (69, 5), (92, 5), (93, 18),
      ]),
      mark(:tree, [(89, 37), (92, 41), (88, 43), (54, 57), (57, 61), (89, 60), (4, 58), (22, 44)]),
    ],
  }
}

fn mark(kind: Kind, points: [(Int, Int)]) -> Mark {
  Mark { kind, spots: points.map(((x, y)) => Spot { x, y }) }
}
