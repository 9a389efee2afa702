// Works out what the picture shows: which tarp, on what scale, and what each garden's tag says.
import time { Date }
import ../rules/amount { Depth, Unit }
import ../rules/checks
import ../rules/day
import ../rules/garden { Garden }
import ../rules/neighborhood { Neighborhood }
import ../rules/spot { Spot }
import ../rules/tarp { Tarp }
import ../rules/totals
import ./scale { Scale }

pub type Subject = one_day(Date) | unhooked(date: Date, position: Size) | month_through(Date)

pub type Tone = measured | flagged | estimated

pub data Tag { depth: Depth, text: Text, tone: Tone }

// A garden that has nothing to pull the tarp with has no tag. One that's unhooked has its
// prediction there, and its own reading hangs `loose`.
pub data Pin { id: Int, name: Text, spot: Spot, tag: Tag?, loose: Tag? = none }

pub fn Pin.reading(self) -> Tag? {
  if @loose is none { @tag } else { @loose }
}

pub fn tarp_of(place: Neighborhood, subject: Subject) -> Tarp? {
  match subject {
    :one_day(date) => day.tarp_on(place, date)
    :unhooked(date, position) => tarp.hang(checks.hooks_without(place.gardens, position, date))
    :month_through(date) => totals.tarp_over(place, totals.month_through(date))
  }
}

pub fn pins_of(gardens: [Garden], subject: Subject, unit: Unit) -> List<Pin> {
  var pins = List.filled_by(gardens.size, position => {
    garden = gardens[position]
    tag = match subject {
      :one_day(date) | :unhooked(date, _) => reading_tag(gardens, position, date, unit)
      :month_through(date) => total_tag(gardens, garden, date, unit)
    }

    Pin { id: garden.id, name: garden.name, spot: garden.spot, tag }
  })

  if subject is :unhooked(date, position) {
    edit pin = pins[position]
    pin.loose = pin.tag.take()
    if checks.predict(gardens, position, date)?.depth is some(depth) {
      pin.tag = Tag { depth, text: "≈{unit.number(depth)}", tone: :estimated }
    }
  }

  pins
}

fn reading_tag(gardens: [Garden], position: Size, date: Date, unit: Unit) -> Tag? {
  depth = try gardens[position].amount_on(date)
  is_flagged = checks.check(gardens, position, date)?.is_flagged() else false
  Tag { depth, text: unit.number(depth), tone: if is_flagged { :flagged } else { :measured } }
}

fn total_tag(gardens: [Garden], garden: Garden, date: Date, unit: Unit) -> Tag? {
  total = try totals.total_of(gardens, garden, totals.month_through(date))
  tone: Tone = if total.days_filled > 0 { :estimated } else { :measured }
  Tag { depth: total.depth, text: total.text(unit), tone }
}

// A month's days share a scale, so that they can be compared. A flagged reading stretches it only
// on its own day, or one slip would flatten all the others.
pub fn scale_of(gardens: [Garden], subject: Subject, wettest_trusted: Int, unit: Unit) -> Scale {
  (hooks, at_least) = match subject {
    :one_day(date) | :unhooked(date, _) => (day.hooks_on(gardens, date), wettest_trusted)
    :month_through(date) => (totals.hooks_over(gardens, totals.whole_month(date)), 0)
  }

  Scale(max(at_least, hooks.map(hook => hook.depth).max() else 0), unit)
}
