// The words over the picture, which say what it shows.
import locale
import ./period_words { dates_of, over_days }
import ./picture/scene { Pin }
import ./rules/amount { Unit }
import ./rules/checks { Check, Verdict }
import ./store
import ./viewing

live title = match viewing.span {
  _ if viewing.unhooked is some(check) => "{store.name_of(check.garden_id)}, unhooked {if check.period.is_long() { "from" } else { "on" }} {dates_of(check.period)}"
  :one_day => locale.date(viewing.date, :full)
  :month => "{locale.date(viewing.date.with_day(1), :month_and_day)} to {locale.date(viewing.date)}"
}

live summary = match viewing.span {
  _ if store.gardens.is_empty() => "There are no gardens on the map yet."
  _ if viewing.unhooked is some(check) => describe_check(check, store.unit)
  :one_day => describe_day(viewing.pins, store.unit, viewing.covered_ids.size)
  :month => describe_totals(viewing.pins, store.unit, viewing.unknown_days)
}

fn describe_day(pins: [Pin], unit: Unit, covered: Int) -> Text {
  range = describe_range(pins, unit) else {
    if covered > 0 {
      return "Only readings of several days cover this one, so it has no tarp."
    }

    return "No gauge was read, so this day is unknown, not dry."
  }

  more = if covered > 0 { ", and {covered} more over several days" } else { "" }
  "{range} {pins.count(pin => pin.tag is not none)} of {pins.size.with_noun("gauge", "gauges")} read{more}."
}

fn describe_totals(pins: [Pin], unit: Unit, unknown: Int) -> Text {
  range = describe_range(pins, unit) else return "No gauge was read on these days."
  if unknown == 0 { return range }
  is_dry = pins.all(pin => pin.tag is none or pin.tag?.depth == 0)
  known = if is_dry { "Dry on the days that were read." } else { range }
  "{known} Nobody read on {unknown.with_noun("day", "days")}, so there may have been more."
}

fn describe_check(check: Check, unit: Unit) -> Text {
  depth = check.predicted.depth
  var low = max(check.predicted.low, 0), high = check.predicted.high

  // A limit that was rounded to the same mark as a surprise would seem to allow it.
  match check.verdict() {
    :wetter => high = min(high, check.amount - unit.mark())
    :drier => low = max(low, check.amount + unit.mark())
    :agrees => {}
  }

  allowed = "{unit.number(low)} to {unit.number(high)}"
  "It read {unit.show(check.amount)}{over_days(check.period)}. "
    + "The others predict {unit.number(depth)}, and allow {allowed}. "
    + describe_verdict(check.verdict())
}

table describe_verdict(verdict: Verdict) -> Str {
  :agrees => "No surprise."
  :wetter => "That's surprisingly wet."
  :drier  => "That's surprisingly dry."
}

fn describe_range(pins: [Pin], unit: Unit) -> Text? {
  depths = pins.filter_map(pin => pin.tag?.depth)
  (low, high) = (try depths.min(), try depths.max())
  if high == 0 { return "Dry." }
  if low == high { return "{unit.show(high)}." }
  wettest = pins.filter(pin => pin.tag?.depth == high).map(pin => pin.name)
  place = if wettest.size > 2 { "{wettest.size} gardens" } else { wettest.join(" and ") }
  "{unit.number(low)} to {unit.show(high)}, wettest at {place}."
}

// The picture in words, for someone who can't see it.
pub live picture_text =
  "A tarp over the map. " + viewing.pins.map(pin => "{pin.name}: {describe_tag(pin)}").join(", ")

fn describe_tag(pin: Pin) -> Text {
  pin.tag?.text
    else if viewing.covered_ids.has(pin.id) { "part of a long reading" } else { "blank" }
}

pub view Caption() {
  <hgroup>
    <h2>{@title}</h2>
    <p class="summary">{@summary}</p>
  </hgroup>
}
