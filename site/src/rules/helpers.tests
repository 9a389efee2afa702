import time { Date }
import ./garden { Garden }
import ./neighborhood { Neighborhood }
import ./spot { Spot }

pub fn march(day: Int) -> Date { Date.of(2027, 3, day) else panic("March has that day") }

// Builds a neighborhood from each garden's x and y, and its millimeters from March 1 on. A "-" is a
// blank, and "18/3" covers three days. The gardens' ids count from 1, and they're named "Garden 1"
// and so on.
pub fn street(gardens: [(Int, Int, Str)]) -> Neighborhood {
  var built = Neighborhood()
  for (x, y, readings) in gardens {
    id = built.add_garden(Spot { x, y }) catch _ { panic("the spot is free") }
    for i, written in readings.words().list() {
      (millimeters, days) = written.cut('/')
      amount = millimeters.to_int().map(it => it * 1000)
      built.record(id, march(i + 1), amount, days: days?.to_int() else 1) catch _ {
        panic("the days are free")
      }
    }
  }

  built
}

// Four gardens stand round a fifth, all as far from it, so its prediction is their plain average.
pub fn cross(middle: Str, round: [Str]) -> List<Garden> {
  street([
    (48, 32, middle),
    (28, 32, round[0]),
    (68, 32, round[1]),
    (48, 12, round[2]),
    (48, 52, round[3]),
  ]).gardens
}

const households = [("Ann", 24, 30), ("Bo", 20, 30), ("Cy", 60, 10), ("Di", 60, 50)]

// The first few of Ann, Bo, Cy and Di, with these readings. Ann and Bo live next door to each
// other, and the other two are far off.
pub fn neighbors(readings: [Str]) -> Neighborhood {
  var built =
    street(List.filled_by(readings.size, i => (households[i].1, households[i].2, readings[i])))
  for i in 0..readings.size {
    built.rename_garden(i + 1, households[i].0) catch _ { panic("the name is free") }
  }

  built
}

// For long readings: Ann has these, and Bo, Cy and Di all read the same.
pub fn away(ann: Str, others: Str = "2 4 6 8") -> Neighborhood {
  neighbors([ann, others, others, others])
}

pub fn february(day: Int) -> Date { Date.of(2027, 2, day) else panic("February has that day") }

// The others read 1, 3 and 4 from February 27 to March 1, and Ann has 24 for all three days.
pub fn away_over_the_months_end() -> Neighborhood {
  var built = away("24/3", others: "4")
  for id in 2..=4 {
    for (day, amount) in [(27, 1000), (28, 3000)] {
      built.record(id, february(day), amount) catch _ { panic("the day is free") }
    }
  }

  built
}

// Ann has these readings in March, and one the month before. Bo has none.
pub fn with_a_dry_day_in_february(ann: Str) -> Neighborhood {
  var built = neighbors([ann, ""])
  built.record(1, february(20), 0) catch _ { panic("the day is free") }
  built
}
