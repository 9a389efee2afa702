// Asks which of the readings that a CSV disagrees with should be changed to the file's.
import fields
import locale
import extra/data_table
import widgets/dialog
import ./rules/amount { Unit }
import ./rules/garden { Catch }
import ./rules/sheet/comparing { Change }
import ./store

// Each question has its own number, so that no tick is carried over to the next.
type Question { number: Int, file_name: Text, changes: List<Change> }

var questions_asked = 0
var question: Question? = none
var answer: Set<Change>? = none

// Waits for the changes that were ticked. It's none if the person cancels.
pub fn ask_about(file_name: Str, changes: [Change]) -> Set<Change>? {
  await until @question is none
  @questions_asked += 1
  @question = Question { number: @questions_asked, file_name, changes }
  await until @question is none
  @answer.take()
}

fn reply(ticked: Set<Change>?) { (@question, @answer) = (none, ticked) }

pub view ChangesDialog() {
  if @question is some(asked) { <Choice asked={asked} key={asked.number}/> }
}

data Row is fields.Fields { position: Size, reading: Text, here: Text, in_file: Text }

fn row_of(position: Size, change: Change) -> Row {
  (here, in_file) = (change.here, change.in_file)

  // Two amounts that differ can look the same in inches.
  look_alike = here.amount != in_file.amount
    and store.unit.in_full(here.amount) == store.unit.in_full(in_file.amount)
  unit = if look_alike { Unit.millimeters } else { store.unit }
  shows_days = here.days > 1 or in_file.days > 1
  Row {
    position,
    reading: "{store.name_of(change.garden_id)}, {locale.date(change.date)}",
    here: describe(here, unit, shows_days),
    in_file: describe(in_file, unit, shows_days),
  }
}

fn describe(caught: Catch, unit: Unit, shows_days: Bool) -> Text {
  amount = "{unit.in_full(caught.amount)} {unit.symbol}"
  if shows_days { "{amount} ({caught.days.with_noun("day", "days")})" } else { amount }
}

const columns = [
  data_table.column("reading", "Garden and day", sortable: false),
  data_table.column("here", "Here", sortable: false, width: 170, numeric: true),
  data_table.column("in_file", "In the file", sortable: false, width: 170, numeric: true),
]

view Choice(asked: Question) {
  live rows = List.filled_by(asked.changes.size, i => row_of(i, asked.changes[i]))
  live table =
    data_table.table(@rows, row => "{row.position}", columns, is_paged: false, selectable: true)

  <dialog.AlertDialog class="changes" aria-labelledby="changes-title" on.close={reply(none)}>
    <h2 id="changes-title">
      "{asked.file_name} would change {asked.changes.size.with_noun("reading", "readings")}"
    </h2>
    <p>
      "Tick the ones that should take the file's amount and days, or the top box for all. The rest stay as they are, and any new readings are added."
    </p>
    <data_table.Table table={@table} label="Readings that differ" style.max-height="45vh"/>
    <footer>
      <button on.click={reply(none)}>"Cancel"</button>
      <button
        class="primary"
        on.click={reply(Set.of(@table.selected_rows().map(row => asked.changes[row.position])))}
      >
        "Accept"
      </button>
    </footer>
  </dialog.AlertDialog>
}
