// Works out what the picture shows: which tarp, on what scale, and what each garden's tag says.
import time { Date }
import ../rules/amount { Depth, Unit }
import ../rules/checks { Check }
import ../rules/day
import ../rules/garden { Garden }
import ../rules/month
import ../rules/neighborhood { Neighborhood }
import ../rules/predictions
import ../rules/spot { Spot }
import ../rules/tarp { Tarp }
import ../rules/totals
import ./scale { Scale }

pub type Subject = one_day(Date) | unhooked(date: Date, position: Size) | month_through(Date)

pub type Tone = measured | flagged | estimated

pub data Tag { depth: Depth, text: Text, tone: Tone }

// A garden that has nothing to pull the tarp with has no tag. One that's unhooked has its
// prediction there, and its own reading hangs `loose`.
pub data Pin { id: Int, name: Text, spot: Spot, tag: Tag?, loose: Tag? = none }

pub fn Pin.reading(self) -> Tag? {
  if @loose is none { @tag } else { @loose }
}

pub fn tarp_of(place: Neighborhood, subject: Subject) -> Tarp? {
  require if subject is :unhooked(_, position) { position < place.gardens.size }
  spec gardens = place.gardens
  claim if subject is :one_day(date) { identical(result, day.tarp_on(place, date)) }
  claim if subject is :month_through(date) {
    identical(result, totals.tarp_over(place, month.month_through(date)))
  }

  // With a gauge unhooked, its reading has no say anywhere on the tarp.
  claim if subject is :unhooked(date, position) {
    every spot: Spot {
      result?.at(spot) == tarp.sag_at(predictions.hooks_without(gardens, position, date), spot)
    }
  }

  // The tarp still meets the other readings, and settles on its prediction.
  claim if subject is :unhooked(date, position) {
    every other, garden in gardens {
      if other != position and garden.amount_on(date) is some(amount) {
        result?.at(garden.spot) == amount
      }
    }
  }

  claim if subject is :unhooked(date, position)
      and predictions.predict(gardens, position, date) is some(predicted) {
    result?.at(gardens[position].spot) == predicted.depth
  }

  match subject {
    :one_day(date) => day.tarp_on(place, date)
    :unhooked(date, position) => tarp.hang(predictions.hooks_without(place.gardens, position, date))
    :month_through(date) => totals.tarp_over(place, month.month_through(date))
  }
}

pub fn pins_of(
  gardens: [Garden],
  month_checks: [Check],
  subject: Subject,
  unit: Unit,
) -> List<Pin> {
  claim result.size == gardens.size
  claim every position, pin in result {
    garden = gardens[position]
    pin.id == garden.id and pin.name == garden.name and pin.spot == garden.spot and match subject {
      :unhooked(date, unhooked) if unhooked == position => pin.tag?.depth
          == predictions.predict(gardens, position, date)?.depth
        and pin.loose == reading_tag(gardens, position, date, unit)
      :one_day(date) | :unhooked(date, _) =>
        pin.tag == reading_tag(gardens, position, date, unit) and pin.loose is none
      :month_through(date) =>
        pin.tag == total_tag(gardens, month_checks, garden, date, unit) and pin.loose is none
    }
  }

  var pins = List.filled_by(gardens.size, position => {
    garden = gardens[position]
    tag = match subject {
      :one_day(date) | :unhooked(date, _) => reading_tag(gardens, position, date, unit)
      :month_through(date) => total_tag(gardens, month_checks, garden, date, unit)
    }

    Pin { id: garden.id, name: garden.name, spot: garden.spot, tag }
  })

  if subject is :unhooked(date, position) {
    edit pin = pins[position]
    pin.loose = pin.tag.take()
    if predictions.predict(gardens, position, date)?.depth is some(depth) {
      pin.tag = Tag { depth, text: "≈{unit.number(depth)}", tone: :estimated }
    }
  }

  pins
}

fn reading_tag(gardens: [Garden], position: Size, date: Date, unit: Unit) -> Tag? {
  require position < gardens.size

  // A blank has no tag, and a reading only has a flag if its check says so.
  claim (result is none) == (gardens[position].amount_on(date) is none)
  claim if result is some(tag) {
    gardens[position].amount_on(date) == tag.depth
      and tag.text == unit.number(tag.depth)
      and (tag.tone == :flagged)
        == (checks.check(gardens, position, date) is some(made) and made.is_flagged())
  }

  depth = try gardens[position].amount_on(date)
  is_flagged = checks.check(gardens, position, date)?.is_flagged() else false
  Tag { depth, text: unit.number(depth), tone: if is_flagged { :flagged } else { :measured } }
}

fn total_tag(
  gardens: [Garden],
  month_checks: [Check],
  garden: Garden,
  date: Date,
  unit: Unit,
) -> Tag? {
  spec covered = month.month_through(date)
  claim match totals.total_of(gardens, garden, covered) {
    some(total) => result is some(tag)
      and tag.depth == total.depth
      and tag.text == total.text(unit, totals.includes_a_flag(month_checks, garden, covered))
    none => result is none
  }

  days = month.month_through(date)
  total = try totals.total_of(gardens, garden, days)
  text = total.text(unit, totals.includes_a_flag(month_checks, garden, days))
  Tag { depth: total.depth, text, tone: if total.is_estimate() { :estimated } else { :measured } }
}

// A total's tag has a "?" just if the total includes a flagged reading of that garden.
pub proof fn a_tag_owns_up_to_flags(place: Neighborhood, position: Size, date: Date, unit: Unit) {
  spec gardens = place.gardens

  require position < gardens.size

  spec month_checks = checks.check_all(gardens, month.month_on_record(gardens, date.with_day(1)))
  claim if total_tag(gardens, month_checks, gardens[position], date, unit) is some(tag) {
    tag.text.ends_with("?") == any day in month.month_through(date) {
      checks.check(gardens, position, day) is some(made) and made.is_flagged()
    }
  }

  totals.finds_just_its_own_flags(place, position, month.month_through(date), date.with_day(1))
}

// A month's days share a scale, so that they can be compared. A flagged reading stretches it only
// on its own day, or one slip would flatten all the others.
pub fn scale_of(gardens: [Garden], subject: Subject, wettest_trusted: Int, unit: Unit) -> Scale {
  (hooks, at_least) = match subject {
    :one_day(date) | :unhooked(date, _) => (day.hooks_on(gardens, date), wettest_trusted)
    :month_through(date) => (totals.hooks_over(gardens, month.whole_month(date)), 0)
  }

  Scale(max(at_least, hooks.map(hook => hook.depth).max() else 0), unit)
}
