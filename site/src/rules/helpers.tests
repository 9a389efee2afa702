import time { Date }
import ./neighborhood { Neighborhood }
import ./spot { Spot }

pub fn march(day: Int) -> Date { Date.of(2027, 3, day) else panic("March has that day") }

// Builds a neighborhood from each garden's x and y, and its millimeters from March 1 on. A "-" is a
// blank, and "18/3" covers three days. The gardens' ids count from 1, and they're named "Garden 1"
// and so on.
pub fn street(gardens: [(Int, Int, Str)]) -> Neighborhood {
  var built = Neighborhood()
  for (x, y, readings) in gardens {
    id = built.add_garden(Spot { x, y }) catch _ { panic("the spot is free") }
    for i, written in readings.words().list() {
      (millimeters, days) = written.cut('/')
      amount = millimeters.to_int().map(it => it * 1000)
      built.record(id, march(i + 1), amount, days: days?.to_int() else 1) catch _ {
        panic("the days are free")
      }
    }
  }

  built
}
