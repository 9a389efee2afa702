// Putting another neighborhood in this one's place: a blank one, the sample or a saved copy.
import widgets/dialog
import ./rules/notebook { Notebook }
import ./rules/sample
import ./store
import ./viewing

pub action start_afresh() {
  skip if running

  if await replace_notebook(Notebook()) { viewing.open(:map) }
}

pub action show_sample() {
  skip if running

  if await replace_notebook(sample.alder_creek) { viewing.open(:readings) }
}

// Asks first if there's any work to lose, and returns false if the answer is no.
pub fn replace_notebook(next: Notebook) -> Bool {
  has_work = store.book != sample.alder_creek and store.book != Notebook()
  if has_work {
    is_wanted = await dialog.confirm(
      "Replace this neighborhood?",
      detail: "Its map and readings will go. {store.promise_of_undo}",
      accept: "Replace",
      is_destructive: true,
    )

    if not is_wanted { return false }
  }

  store.change(it => it = copy next)
  viewing.start_over()
  true
}
