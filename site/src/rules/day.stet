// One day's readings, as hooks and as a tarp.
import time { Date }
import ./garden { Garden }
import ./neighborhood { Neighborhood, most_gardens, stand_apart }
import ./spot { Spot }
import ./tarp { Hook, Tarp, are_apart, sag_at }

// A garden has a hook just if its gauge was read, so a blank pulls the tarp neither up nor down.
pub fn hooks_on(gardens: [Garden], date: Date) -> List<Hook> {
  claim every hook in result {
    any garden in gardens {
      garden.spot == hook.spot and garden.amount_on(date) == hook.depth
    }
  }

  claim every garden in gardens {
    if garden.amount_on(date) is some(depth) { result.has(Hook { spot: garden.spot, depth }) }
  }

  claim if stand_apart(gardens) { are_apart(result) }

  gardens.filter_map(garden => hook_on(garden, date))
}

fn hook_on(garden: Garden, date: Date) -> Hook? {
  Hook { spot: garden.spot, depth: try garden.amount_on(date) }
}

// It takes a reading of just this day to give it a tarp, and so to fill a blank.
pub fn has_one_day_reading(gardens: [Garden], date: Date) -> Bool {
  claim result == (any garden in gardens { garden.readings.get(date)?.days == 1 })

  gardens.any(garden => garden.amount_on(date) is not none)
}

pub fn tarp_on(neighborhood: Neighborhood, date: Date) -> Tarp? {
  spec gardens = neighborhood.gardens

  // A day that nobody read has no tarp, and isn't shown as a dry one.
  claim (result is none) == (every garden in gardens { garden.amount_on(date) is none })

  // Only the day's hooks shape it, so a blank has no say here either.
  claim if result is some(tarp) {
    every spot: Spot { sag_at(hooks_on(gardens, date), spot) == tarp.at(spot) }
  }

  // The tarp matches every reading at its gauge.
  claim if result is some(tarp) {
    every garden in gardens {
      if garden.amount_on(date) is some(amount) { tarp.at(garden.spot) == amount }
    }
  }

  // Everywhere, some gauge read no more than the tarp shows, and some gauge read no less.
  claim if result is some(tarp) {
    every spot: Spot {
      (any garden in gardens { garden.amount_on(date) is some(low) and low <= tarp.at(spot) })
        and (any garden in gardens {
          garden.amount_on(date) is some(high) and tarp.at(spot) <= high
        })
    }
  }

  tarp.hang(hooks_on(neighborhood.gardens, date))
}

// Adding a garden whose gauge wasn't read changes nothing, wherever it comes in the list.
pub proof fn a_blank_has_no_say(before: [Garden], blank: Garden, after: [Garden], date: Date) {
  require blank.amount_on(date) is none and before.size + after.size < most_gardens
  claim hooks_on(before + [blank] + after, date) == hooks_on(before + after, date)
}
