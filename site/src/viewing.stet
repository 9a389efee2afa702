// What the person has chosen to look at, and all that follows from that.
import locale
import time { Date }
import widgets/toasts
import ./picture/camera { Pose }
import ./picture/scene { Subject }
import ./rules/checks { Check }
import ./rules/habits
import ./rules/month
import ./rules/overview
import ./rules/sample
import ./rules/totals
import ./store

pub table Span | label: Str {
  one_day      | "One day"
  month        | "Month so far"
}

pub table Pane | label: Str {
  readings     | "Readings"
  second_look  | "Second look"
  map          | "Map"
}

pub var pane = Pane.readings
pub var date = opening_day()
var current_day = today()
pub var span = Span.one_day
pub var selected: Int? = none
var unhooked_id: Int? = none
pub var can_resume = false
pub var side_pose = camera.from_the_side
var wants_overhead = false

pub live is_sketching = @pane == :map
pub live is_overhead = @wants_overhead or @is_sketching

pub live day_checks = @month_checks.filter(check => check.period.last == @date)
pub live unhooked = @day_checks.first_where(check => check.garden_id == @unhooked_id)
live unhooked_position = store.gardens.find_where(garden => garden.id == @unhooked?.garden_id)

// A long reading is off the day's tarp already, and one day's sag isn't its prediction.
live subject: Subject = match (@span, @unhooked_position) {
  (:month, _) => :month_through(@date)
  (:one_day, some(position)) if @unhooked?.period.days == 1 => :unhooked(@date, position)
  (:one_day, _) => :one_day(@date)
}

pub live hung = scene.tarp_of(store.book.neighborhood, @subject)
pub live pins = scene.pins_of(store.gardens, @month_checks, @subject, store.unit)
pub live scale = scene.scale_of(store.gardens, @subject, @wettest_trusted, store.unit)

// How many of the days that the tarp covers were read by nobody, and so give a total its "+".
pub live unknown_days = match @subject {
  :month_through(last) => totals.count_unknown_days(store.gardens, month.month_through(last))
  else => 0
}

// The gardens whose gauges are off the chosen day's tarp, since a long reading covers it.
pub live covered_ids = store.gardens
  .filter(garden => garden.reading_over(@date) is some(reading) and reading.period.is_long())
  .map(garden => garden.id)

// These follow the month and not the day, so they aren't worked out again as it plays.
live first_of_month = @date.with_day(1)
pub live days_on_record = month.month_on_record(store.gardens, @first_of_month)
pub live days_to_date = month.month_to_date(store.gardens, @first_of_month, @current_day)
pub live month_checks = checks.check_all(store.gardens, @days_on_record)

pub live month_habits =
  store.gardens.filter_map(garden => habits.habit_of(@month_checks, garden.id))

pub live wettest_trusted = overview.wettest_trusted(store.gardens, @month_checks, @first_of_month)
pub live days = overview.overview_of(store.gardens, @month_checks, @first_of_month)

pub fn today() -> Date {
  locale.local_date(Clock.now()) else panic("the clock is past year 9999")
}

// The page may be left open for days, and a computer that sleeps would put off one long timer.
task follow_the_calendar {
  loop {
    await sleep(1m)
    @current_day = today()
  }
}

fn opening_day() -> Date {
  if store.book.is_sample { sample.opening_day } else { today() }
}

// For when one neighborhood has taken another's place.
pub fn start_over() {
  go_to(opening_day())
  (@span, @selected) = (:one_day, none)
}

// Undo can swap the sample in or out, and the two seldom have readings in the same month.
pub fn step_history(direction: store.Direction) {
  was_sample = store.book.is_sample
  store.step_history(direction)
  if store.book.is_sample != was_sample { start_over() }
}

pub fn set_span(chosen: Span) {
  hook_back()
  @span = chosen
}

pub fn select(garden_id: Int?) { @selected = garden_id }

pub fn toggle_overhead() { @wants_overhead = not @wants_overhead }

pub fn turn_to(pose: Pose) {
  if not @is_overhead { @side_pose = pose }
}

pub fn open(chosen: Pane) {
  // The map's tools take the timeline's place, so there would be no way to pause.
  if chosen == :map { go_to(@date) }
  @pane = chosen
}

// Goes to the field that holds a reading.
pub fn go_to_reading(garden_id: Int, day: Date) {
  go_to(day)
  (@pane, @span) = (:readings, :one_day)
  position = store.gardens.find_where(garden => garden.id == garden_id) else return
  Window.focus("reading-{position}")
}

pub fn go_to(chosen: Date) {
  play.stop()
  hook_back()
  @can_resume = false
  @date = chosen
}

pub fn step_days(count: Int) { go_to(@date.plus_days(count) else return) }

pub fn step_months(count: Int) { go_to(@date.plus_months(count) else return) }

// The day mustn't move on while someone is writing a reading for it.
pub fn attend_to(garden_id: Int) {
  if play.running { toggle_play() }
  if tour.running { hook_back() }
  @selected = garden_id
}

pub fn toggle_play() {
  if play.running {
    play.stop()
    @can_resume = true
  } else {
    play(if @can_resume { @date } else { @first_of_month })
  }
}

pub action play(from: Date) {
  restart if running

  hook_back()
  @can_resume = false
  for day in @days_on_record.filter(day => day >= from) {
    @date = day
    is_wet = store.gardens.any(garden => garden.amount_on(day) is some(amount) and amount > 0)
    await sleep(if is_wet { 1100ms } else { 500ms })
  }
}

// Only single days are unhooked. A total has blanks filled from every gauge, including this one.
pub fn unhook(check: Check) {
  go_to(check.period.last)
  @span = :one_day
  (@selected, @unhooked_id) = (check.garden_id, check.garden_id)
}

pub fn hook_back() {
  tour.stop()
  @unhooked_id = none
}

pub action tour() {
  restart if running

  if play.running { toggle_play() }
  @span = :one_day
  stops = store.gardens.filter_map(
    garden => @day_checks.first_where(check => check.garden_id == garden.id)
  )

  for check in stops {
    (@selected, @unhooked_id) = (check.garden_id, check.garden_id)
    await sleep(if check.is_surprise() { 4s } else { 2s })
  }

  (@selected, @unhooked_id) = (none, none)
  surprises = stops.count(check => check.is_surprise()).with_noun("surprise", "surprises")
  toasts.show("Checked {stops.size} gauges, and found {surprises}.")
}
