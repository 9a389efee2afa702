// The notebook as this browser keeps it, and every change to it.
import storage
import extra/undo
import widgets/toasts
import ./rules/notebook { Notebook, Stroke }
import ./rules/sample

// Undo would erase another tab's work, so the history is dropped when that arrives.
live saved = storage.slot("notebook", sample.alder_creek, on.outside_change: @history.clear())
var history = undo.History<Notebook>.new(max_steps: 100)

// A stroke that's under way is shown, but isn't saved until it ends.
var unfinished: Stroke? = none

pub live book = with_stroke(@saved.value, @unfinished)
pub live gardens = @book.neighborhood.gardens
pub live is_damaged = @saved.is_unreadable
pub live can_undo = @history.can_undo()
pub live can_redo = @history.can_redo()

fn with_stroke(take changed: Notebook, stroke: Stroke?) -> Notebook {
  if stroke is some(it) { changed.apply(it) }
  changed
}

pub fn preview(stroke: Stroke?) { @unfinished = stroke }

pub fn name_of(id: Int) -> Text { @book.neighborhood.garden(id)?.name else "" }

// Saves a change, as one step to undo.
pub fn change<R: Owned, E>(make_change: pure fn(edit Notebook) -> R fails E) -> R fails E {
  @saved.read_again()
  before = copy @saved.value
  (outcome, has_lost_made_up_readings) = @saved.change(it => {
    answer = make_change(edit it)
    (answer, sample.hand_over_if_outgrown(edit it))
  })

  if @saved.value != before { @history.record(before) }
  if has_lost_made_up_readings {
    toasts.show(
      "This neighborhood is now your own, so the sample's made-up readings were removed. Undo reverses this.",
      kind: :warning,
      duration: 15s,
    )
  }

  outcome
}

pub type Direction = undo | redo

pub fn step_history(direction: Direction) {
  @saved.read_again()
  var restored = copy @saved.value
  has_moved = match direction {
    :undo => @history.undo(edit restored)
    :redo => @history.redo(edit restored)
  }

  if has_moved { @saved.set(restored) }
}
