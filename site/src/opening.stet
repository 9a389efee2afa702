// Opening a file: a saved copy replaces the neighborhood, and a CSV is merged into it.
import browser
import locale
import time { Date }
import widgets/toasts
import ./changes
import ./replacing { replace_notebook }
import ./rules/notebook
import ./rules/sheet/comparing { Change, changes_in }
import ./rules/sheet/merging { merge }
import ./store

// Each skipped cell is a garden's id and a day.
pub type Outcome = taken_in | partly_skipped(List<(Int, Date)>) | cancelled | refused(reason: Text)

// What to tell the person, unless the file was wholly taken in.
pub fn Outcome.problem(self) -> Text? {
  match self {
    :taken_in => none
    :partly_skipped(cells) => describe_skipped(cells)
    :cancelled => "Cancelled, so nothing was taken from this file."
    :refused(reason) => reason
  }
}

fn describe_skipped(skipped: [(Int, Date)]) -> Text {
  names = skipped.sorted().map(((id, date)) => "{store.name_of(id)}, {locale.date(date)}")
  "Skipped {skipped.size.with_noun("cell", "cells")} for overlapping a reading that was already here: {names.join("; ")}."
}

pub fn open_file(file: File) -> Outcome {
  text = await Files.read_text(file) else return :refused("That file isn't UTF-8 text.")
  if text.trim().starts_with("\{") { return await open_copy(text) }
  await open_sheet(Files.name(file), text) catch problem {
    :refused("Nothing was added. {problem.message}")
  }
}

fn open_copy(text: Str) -> Outcome {
  opened = notebook.read_copy(text) catch problem { return :refused(problem.message) }
  if await replace_notebook(opened) { :taken_in } else { :cancelled }
}

// Asks first if the sheet would change any readings.
fn open_sheet(file_name: Str, text: Str) -> Outcome {
  var listed = List<Change>(), ticked = Set<Change>()

  // Another tab may change the readings while the question is open, and then it's asked afresh.
  loop {
    found = changes_in(store.book.neighborhood, text)
    if found.is_empty() or found == listed { break }
    ticked = await changes.ask_about(file_name, found) else return :cancelled
    listed = found
  }

  (added, replaced, skipped) = store.change(it => {
    merged = merge(it.neighborhood, text, ticked)
    it.neighborhood = merged.neighborhood
    (merged.added, merged.replaced, merged.skipped)
  })

  toasts.show(
    "Added {added.with_noun("reading", "readings")}, and changed {replaced}.",
    kind: :success,
  )
  if skipped.is_empty() { :taken_in } else { :partly_skipped(skipped) }
}
