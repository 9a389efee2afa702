// What the person has chosen to look at, and all that follows from that.
import locale
import storage
import time { Date }
import ./picture/scene { Subject }
import ./rules/amount { Unit }
import ./rules/sample
import ./store

pub table Span | label: Str {
  one_day      | "One day"
  month        | "Month so far"
}

pub var date = opening_day()
pub var span = Span.one_day

live uses_inches = storage.slot("uses_inches", false)
pub live unit = if @uses_inches.value { Unit.inches } else { Unit.millimeters }

pub live subject: Subject = match @span {
  :one_day => :one_day(@date)
  :month => :month_through(@date)
}

pub live hung = scene.tarp_of(store.book.neighborhood, @subject)
pub live pins = scene.pins_of(store.gardens, @subject, @unit)
pub live scale = scene.scale_of(store.gardens, @subject, @unit)

pub fn today() -> Date {
  locale.local_date(Clock.now()) else panic("the clock is past year 9999")
}

fn opening_day() -> Date {
  if store.book.is_sample { sample.opening_day } else { today() }
}

pub fn set_unit(chosen: Unit) { @uses_inches.set(chosen == :inches) }

pub fn set_span(chosen: Span) { @span = chosen }
