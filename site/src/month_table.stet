// The whole month for each garden: its days, its dry spell, its total, and how it compares with its
// neighbors.
import fields
import locale
import extra/data_table
import ./period_words { dates_of }
import ./rules/dry_spell { dry_spell_of }
import ./rules/garden { DatedReading, Garden }
import ./rules/totals
import ./store
import ./viewing

// The numbers are for sorting by. A garden that has no dry spell, total or habit to give has none.
data Row is fields.Fields {
  id: Int,
  name: Text,
  dry_days: Int? = none,
  dry_text: Text = "Unknown",
  total: Int?,
  total_text: Text,
  days_read: Int,
  percent: Int?,
  leans: Bool,
}

// Only the dry spells follow the chosen day, so the totals aren't worked out again as the month
// plays.
live month_rows = store.gardens.map(garden => row_of(garden))
live rows = @month_rows.map(row => with_dry_spell(row))

fn with_dry_spell(row: Row) -> Row {
  garden = store.book.neighborhood.garden(row.id) else panic("each row has a garden")
  spell = dry_spell_of(garden, viewing.date) else return row
  Row { ..row, dry_days: spell.days, dry_text: spell.text() }
}

fn row_of(garden: Garden) -> Row {
  total = totals.total_of(store.gardens, garden, viewing.days_to_date)
  has_flag = totals.includes_a_flag(viewing.month_checks, garden, viewing.days_to_date)
  habit = viewing.month_habits.first_where(habit => habit.garden_id == garden.id)
  Row {
    id: garden.id,
    name: garden.name,
    total: total?.depth,
    total_text: total.map(it => "{it.text(store.unit, has_flag)} {store.unit.symbol}")
      else "No readings",
    days_read: total?.days_covered else 0,
    percent: habit?.percent,
    leans: (habit?.lean else :level) != :level,
  }
}

const columns = [
  data_table.column("name", "Garden", width: 150),
  data_table.column("days", "Day by day", sortable: false, has_data: false),
  data_table.column("dry_days", "Dry spell", width: 165, numeric: true),
  data_table.column("total", "Total", width: 130, numeric: true),
  data_table.column("days_read", "Days read", width: 110, numeric: true),
  data_table.column("percent", "Against prediction", width: 165, numeric: true),
]

pub view MonthTable() {
  live table =
    data_table.table(@rows, row => "{row.id}", columns, default_sort: "-total", is_paged: false)

  <section class="panel month" aria-labelledby="month-title">
    <header>
      <h2 id="month-title">"{locale.date(viewing.date, :month_and_year)}, garden by garden"</h2>
      <p class="key" aria-hidden="true">
        <span><i class="dry"></i>"dry"</span>
        <span><i class="wet"></i>"rain"</span>
        <span><i class="wet flagged"></i>"flagged"</span>
        <span><i class="covered"></i>"several days"</span>
        <span><i class="blank"></i>"blank"</span>
      </p>
    </header>
    <p class="hint">"Dry spells count up to and including {locale.date(viewing.date, :long)}."</p>
    <data_table.Table table={@table} label="The month by garden" empty="There are no gardens yet.">
      view cell(row, field) {
        match field {
          "name" => "{row.name}"
          "days" => if store.book.neighborhood.garden(row.id) is some(garden) {
            <Strip garden={garden}/>
          }
          "dry_days" => <span class="dry-spell">{row.dry_text}</span>
          "total" => <b>{row.total_text}</b>
          "days_read" => "{row.days_read} of {viewing.days_to_date.size}"
          else => <span class.leans={row.leans}>
            {row.percent.map(it => "{it}%") else "Too soon"}
          </span>
        }
      }
    </data_table.Table>
    <p class="hint">
      "A dry spell is “At least” so long if it runs back to a blank, or to rain that was read over several days. On such a day it's unknown. "
      "≈ means that the garden's blank days were filled in from its neighbors, or that the total has only a share of a reading of several days. "
      "+ means that on some days nobody read a gauge, so more may have fallen. "
      "? means that the total includes one of the garden's own flagged readings. "
      "The last column is what the gauge caught on a typical wet day, as a share of what the others predicted."
    </p>
  </section>
}

fn describe(covering: DatedReading?) -> Text {
  reading = covering else return "blank"
  (amount, period) = (store.unit.show(reading.amount), reading.period)
  if period.is_long() { "part of {amount} for {dates_of(period)}" } else { amount }
}

// A bar for each day, and one band across a long reading's. It's a shortcut for a pointer, and the
// timeline does the same for the keys.
view Strip(garden: Garden) {
  live flagged_days = viewing.month_checks
    .filter(check => check.garden_id == garden.id and check.is_flagged())
    .flat_map(check => check.period.dates())

  <div class="strip" aria-hidden="true">
    for day in viewing.days {
      reading = garden.reading_over(day.date)
      amount = garden.amount_on(day.date)
      <span
        role="presentation"
        class.chosen={day.date == viewing.date}
        title="{locale.date(day.date, :month_and_day)}: {describe(reading)}"
        on.click={viewing.go_to_reading(garden.id, reading?.period.last else day.date)}
      >
        match amount {
          none if reading?.period is some(long) => <i
            class="covered"
            class.first={day.date == long.first()}
            class.last={day.date == long.last}
            class.flagged={@flagged_days.has(day.date)}
          ></i>
          none => <i class="blank"></i>
          some(0) => <i class="dry" class.flagged={@flagged_days.has(day.date)}></i>
          some(depth) => <i
            class="wet"
            class.flagged={@flagged_days.has(day.date)}
            style.height="{min(depth * 100 / max(viewing.wettest_trusted, 1), 100)}%"
          ></i>
        }
      </span>
    }
  </div>
}
