// Asks which of the readings that a CSV disagrees with should take the file's amount.
import fields
import locale
import extra/data_table
import widgets/dialog
import ./rules/amount { Unit }
import ./rules/spreadsheet { Change }
import ./store
import ./viewing

// Each question has its own number, so that no tick is carried over to the next.
type Question { number: Int, file_name: Text, changes: List<Change> }

var questions_asked = 0
var question: Question? = none
var answer: Set<Change>? = none

// Waits for the changes that were ticked. It's none if the person cancels.
pub fn ask_about(file_name: Str, changes: [Change]) -> Set<Change>? {
  await until @question is none
  @questions_asked += 1
  @question = Question { number: @questions_asked, file_name, changes }
  await until @question is none
  @answer.take()
}

fn reply(ticked: Set<Change>?) { (@question, @answer) = (none, ticked) }

pub view ChangesDialog() {
  if @question is some(asked) { <Choice asked={asked} key={asked.number}/> }
}

data Row is fields.Fields { position: Size, reading: Text, here: Text, in_file: Text }

fn row_of(position: Size, change: Change) -> Row {
  // Two amounts that differ can look the same in inches.
  look_alike = viewing.unit.in_full(change.here) == viewing.unit.in_full(change.in_file)
  unit = if look_alike { Unit.millimeters } else { viewing.unit }
  Row {
    position,
    reading: "{store.name_of(change.garden_id)}, {locale.date(change.date)}",
    here: "{unit.in_full(change.here)} {unit.symbol}",
    in_file: "{unit.in_full(change.in_file)} {unit.symbol}",
  }
}

const columns = [
  data_table.column("reading", "Garden and day", sortable: false),
  data_table.column("here", "Here", sortable: false, width: 110, numeric: true),
  data_table.column("in_file", "In the file", sortable: false, width: 110, numeric: true),
]

view Choice(asked: Question) {
  live rows = List.filled_by(asked.changes.size, i => row_of(i, asked.changes[i]))
  live table =
    data_table.table(@rows, row => "{row.position}", columns, is_paged: false, selectable: true)

  <dialog.AlertDialog class="changes" aria-labelledby="changes-title" on.close={reply(none)}>
    <h2 id="changes-title">
      "{asked.file_name} would change {asked.changes.size.with_noun("reading", "readings")}"
    </h2>
    <p>
      "Tick the ones that should take the file's amount, or the top box for all. The rest stay as they are, and any new readings are added."
    </p>
    <data_table.Table table={@table} label="Readings that differ" style.max-height="45vh"/>
    <footer>
      <button on.click={reply(none)}>"Cancel"</button>
      <button
        class="primary"
        on.click={reply(Set.of(@table.selected_rows().map(row => asked.changes[row.position])))}
      >
        "Accept"
      </button>
    </footer>
  </dialog.AlertDialog>
}
