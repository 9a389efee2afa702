// Starting afresh, and passing readings between neighbors as files.
import browser
import icons { Icon }
import json
import locale
import time { Date }
import uploads
import widgets/dialog
import widgets/toasts
import ./changes
import ./rules/notebook { Notebook }
import ./rules/sample
import ./rules/sheet/comparing { Change, changes_in }
import ./rules/sheet/merging { merge }
import ./rules/sheet/writing { write_sheet }
import ./store
import ./viewing

pub var is_open = false

// Each file that wasn't wholly taken in, and why, with the latest lot first. It's kept outside the
// dialog, since a browser may close that along with a question.
var file_problems = List<Text>()

pub fn open() { @is_open = true }

pub action start_afresh() {
  skip if running

  if await replace_notebook(Notebook()) { viewing.open(:map) }
}

pub action show_sample() {
  skip if running

  if await replace_notebook(sample.alder_creek) { viewing.open(:readings) }
}

// Asks first if there's any work to lose, and returns false if the answer is no.
fn replace_notebook(next: Notebook) -> Bool {
  has_work = store.book != sample.alder_creek and store.book != Notebook()
  if has_work {
    is_wanted = await dialog.confirm(
      "Replace this neighborhood?",
      detail: "Its map and readings will go. {store.promise_of_undo}",
      accept: "Replace",
      is_destructive: true,
    )

    if not is_wanted { return false }
  }

  store.change(it => it = copy next)
  viewing.start_over()
  true
}

fn download_readings() {
  // Without the byte-order mark, Excel garbles names that aren't ASCII.
  sheet = "\u{feff}" + write_sheet(store.gardens, viewing.unit)
  Files.download(File([sheet], "rain-readings.csv"))
}

pub fn download_notebook() {
  Files.download(File([json.encode(store.book)], "rain-tarp.json"))
}

action open_files(chosen: List<File>) {
  queue if running

  var count = 0
  for file in chosen {
    problem = await open_file(file) else continue

    // The list may have been dismissed meanwhile.
    @file_problems.insert(min(count, @file_problems.size), "{Files.name(file)}: {problem}")
    count += 1
  }

  if count == 0 { @is_open = false }
}

const cancellation = "Cancelled, so nothing was taken from this file."

// Returns why the file, or some of it, wasn't taken in, or none if it has been dealt with.
fn open_file(file: File) -> Text? {
  text = await Files.read_text(file) else return "That file isn't UTF-8 text."
  if text.trim().starts_with("\{") {
    opened = notebook.read_copy(text) catch problem { return problem.message }
    return if await replace_notebook(opened) { none } else { cancellation }
  }

  outcome = await take_in_sheet(Files.name(file), text) catch problem {
    return "Nothing was added. {problem.message}"
  }

  skipped = outcome else return cancellation
  if skipped.is_empty() { none } else { describe_skipped(skipped) }
}

fn describe_skipped(skipped: [(Int, Date)]) -> Text {
  names = skipped.sorted().map(((id, date)) => "{store.name_of(id)}, {locale.date(date)}")
  "Skipped {skipped.size.with_noun("cell", "cells")} for overlapping a reading that was already here: {names.join("; ")}."
}

// Asks first if the sheet would change any readings. Returns the cells that were skipped, or none
// if it's cancelled.
fn take_in_sheet(file_name: Str, text: Str) -> List<(Int, Date)>? {
  var listed = List<Change>(), ticked = Set<Change>()

  // Another tab may change the readings while the question is open, and then it's asked afresh.
  loop {
    found = changes_in(store.book.neighborhood, text)
    if found.is_empty() or found == listed { break }
    ticked = await changes.ask_about(file_name, found) else return none
    listed = found
  }

  (added, replaced, skipped) = store.change(it => {
    merged = merge(it.neighborhood, text, ticked)
    it.neighborhood = merged.neighborhood
    (merged.added, merged.replaced, merged.skipped)
  })

  toasts.show(
    "Added {added.with_noun("reading", "readings")}, and changed {replaced}.",
    kind: :success,
  )
  skipped
}

pub view SharingDialog() {
  <dialog.Dialog aria-labelledby="sharing-title" on.close={@is_open = false}>
    <h2 id="sharing-title">"Share and back up"</h2>
    <FileProblems/>
    <p>"Everything stays in this browser, so neighbors swap files."</p>
    <ul class="list">
      <li>
        <div>
          "The whole neighborhood"
          <small>"The map and every reading"</small>
        </div>
        <button autofocus on.click={download_notebook()}>
          <Icon name={icons.download}/>"Save a copy"
        </button>
      </li>
      <li>
        <div>"Just the readings" <small>"For a spreadsheet"</small></div>
        <button on.click={download_readings()}><Icon name={icons.download}/>"Save a CSV"</button>
      </li>
    </ul>
    <uploads.DropZone class="empty" on.files={open_files(value)}>
      <uploads.FileButton accept=".json,.csv" on.files={open_files(value)}>
        "Open a file"
      </uploads.FileButton>
      <p class="hint">
        "A copy replaces this neighborhood. A CSV's readings are added to it. You're asked before it changes any, and its empty cells erase nothing."
      </p>
    </uploads.DropZone>
    <footer><button on.click={@is_open = false}>"Close"</button></footer>
  </dialog.Dialog>
}

// This is in the dialog while that's open, and otherwise at the top of the page.
pub view FileProblems() {
  if @file_problems.is_empty() { return }

  <section class="file-problems" aria-label="Files that weren't wholly taken in">
    <header>
      <strong>"{@file_problems.size.with_noun("file", "files")} not wholly taken in"</strong>
      <button class="small" aria-label="Dismiss this list" on.click={@file_problems.clear()}>
        "Dismiss"
      </button>
    </header>
    <div>
      for i, problem in @file_problems key i { <p role="alert">{problem}</p> }
    </div>
  </section>
}
