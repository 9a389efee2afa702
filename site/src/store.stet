// The notebook and the unit as this browser keeps them, and every change to either.
import storage
import extra/undo
import widgets/toasts
import ./rules/amount { Unit }
import ./rules/notebook { Notebook, Stroke }
import ./rules/sample

const book_key = "notebook"
const unit_key = "uses_inches"

// What the page shows while nothing is stored.
const default_book = sample.alder_creek
const default_uses_inches = false

// Undo would erase another tab's work, so the history is dropped when that arrives.
live saved =
  storage.slot(book_key, default_book, shows_notice: false, on.outside_change: @history.clear())

live uses_inches = storage.slot(unit_key, default_uses_inches, shows_notice: false)

// No step is forgotten, since Undo may have been promised for it. In a browser, the steps share
// whatever didn't change between them.
var history = undo.History<Notebook>.new(max_steps: Size.largest())

pub var has_unsaved_changes = false

// A stroke that's under way is shown, but isn't saved until it ends.
var unfinished: Stroke? = none

pub live book = with_stroke(@saved.value, @unfinished)
pub live gardens = @book.neighborhood.gardens
pub live unit = if @uses_inches.value { Unit.inches } else { Unit.millimeters }
pub live is_damaged = @saved.is_unreadable
pub live can_undo = @history.can_undo()
pub live can_redo = @history.can_redo()

fn with_stroke(take changed: Notebook, stroke: Stroke?) -> Notebook {
  if stroke is some(it) { changed.apply(it) }
  changed
}

pub fn preview(stroke: Stroke?) { @unfinished = stroke }

pub fn name_of(id: Int) -> Text { @book.neighborhood.garden(id)?.name else "" }

// What a question says before a change that takes readings away.
pub const promise_of_undo =
  "Undo brings them back, but a reload, closing the page or a change in another tab ends Undo."

// Saves a change, as one step to undo.
pub fn change<R: Owned, E>(make_change: pure fn(edit Notebook) -> R fails E) -> R fails E {
  @saved.read_again()
  before = copy @saved.value
  (outcome, has_lost_made_up_readings) = @saved.change(it => {
    answer = make_change(edit it)
    (answer, sample.hand_over_if_outgrown(edit it))
  })

  retry_failed_saves()
  update_warning()
  if @saved.value != before { @history.record(before) }
  if has_lost_made_up_readings {
    toasts.show(
      "This neighborhood is now your own, so the sample's made-up readings were removed. Undo reverses this.",
      kind: :warning,
      duration: 15s,
    )
  }

  outcome
}

pub fn set_unit(chosen: Unit) {
  @uses_inches.change(it => it = chosen == :inches)
  retry_failed_saves()
  update_warning()
}

pub type Direction = undo | redo

pub fn step_history(direction: Direction) {
  @saved.read_again()
  var restored = copy @saved.value
  has_moved = match direction {
    :undo => @history.undo(edit restored)
    :redo => @history.redo(edit restored)
  }

  if not has_moved { return }

  // A slot with unsaved changes doesn't hear of another tab's, which `set` would erase.
  @saved.change(it => it = copy restored)
  retry_failed_saves()
  update_warning()
}

// There may be room now for what failed before, but a slot only tries again when it's written to.
fn retry_failed_saves() {
  // `set` would save over another tab's later work. `change` never does, so it's asked to change
  // nothing.
  if @saved.has_failed {
    @saved.change(_ => {})
  }

  if @uses_inches.has_failed { @uses_inches.set(@uses_inches.value) }
}

fn update_warning() {
  is_book_safe = not @saved.has_failed or is_shown_anyway(book_key, @saved.value == default_book)
  is_unit_safe = not @uses_inches.has_failed
    or is_shown_anyway(unit_key, @uses_inches.value == default_uses_inches)
  @has_unsaved_changes = not (is_book_safe and is_unit_safe)
}

// A default needs no saving while nothing else is stored, since a reload shows it anyway.
fn is_shown_anyway(key: Str, is_default: Bool) -> Bool {
  is_default and Storage.get(:local, key) is none
}
