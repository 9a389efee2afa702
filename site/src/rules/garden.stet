// One garden with a rain gauge, and what has been read from it.
import json { Json }
import time { Date }
import ./amount { Amount }
import ./spot { Spot }

// A reading is confirmed once someone has had a second look, and stands by it.
pub data Reading is Json { amount: Amount, is_confirmed: Bool = false }

// A day that's left blank has no entry in `readings`. A dry day has one, of 0.
pub data Garden is Json {
  key id: Int,
  name: Text,
  spot: Spot,
  readings: Map<Date, Reading> = Map(),
}

pub fn Garden.amount_on(self, date: Date) -> Amount? {
  claim (result is none) == not @readings.has(date)

  @readings.get(date)?.amount
}

pub fn Garden.is_confirmed_on(self, date: Date) -> Bool {
  @readings.get(date)?.is_confirmed else false
}

// Writes down a reading, or with none makes the day blank. A new amount hasn't been confirmed.
pub fn Garden.record(edit self, date: Date, amount: Amount?) {
  claim @amount_on(date) == amount
  claim every other: Date {
    other == date or @readings.get(other) == (old @readings).get(other)
  }

  claim if amount != old @amount_on(date) { not @is_confirmed_on(date) }
  claim @id == old @id and @spot == old @spot and @name == old @name

  match amount {
    some(measured) => if @amount_on(date) != measured {
      @readings[date] = Reading { amount: measured }
    }
    none => @readings.swap_remove(date)
  }
}

pub fn Garden.set_confirmed(edit self, date: Date, is_confirmed: Bool) {
  claim every day: Date { @amount_on(day) == (old self).amount_on(day) }

  if edit @readings.get(date) is some(reading) { reading.is_confirmed = is_confirmed }
}
