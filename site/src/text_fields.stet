// What's being typed in the page's text fields, and saving it.
//
// A browser only reports a change on Enter, or when the focus leaves. It says nothing if the field
// is taken away or the page is closed, so the text is held here, along with what it was typed for.
import browser
import locale
import time { Date }
import widgets/toasts
import ./rules/amount { Unit }
import ./rules/garden { NoRoom }
import ./rules/period { advice_on_days, parse_days }
import ./store
import ./viewing

pub type Field =
  | reading(garden_id: Int, date: Date, unit: Unit)
  | days(garden_id: Int, date: Date)
  | name(garden_id: Int)

var drafts = Map<Field, Text>()

// Why the last thing that was typed in a field wasn't saved.
pub var problems = Map<Field, Text>()

pub fn text_in(field: Field) -> Text { @drafts.get(field) else saved_text(field) }

fn saved_text(field: Field) -> Text {
  match field {
    :reading(id, date, unit) =>
      store.book.neighborhood.garden(id)?.catch_on(date).map(it => unit.in_full(it.amount)) else ""
    :days(id, date) =>
      store.book.neighborhood.garden(id)?.catch_on(date).map(it => "{it.days}") else ""
    :name(id) => store.name_of(id)
  }
}

pub fn hold(field: Field, typed: Str) { @drafts[field] = typed }

pub fn save_drafts() {
  for field, typed in replace(edit @drafts, Map()) {
    @problems.swap_remove(field)

    // Inches are rounded to be shown, so saving the same text could change a reading.
    if typed == saved_text(field) { continue }
    match field {
      :reading(id, date, unit) => {
        amount = unit.parse(typed) catch mistake {
          @problems[field] = "“{typed}” wasn't saved. {mistake.advice}"
          continue
        }

        _ = store.change(it => it.neighborhood.record(id, date, amount)) catch no_room {
          @problems[field] = "“{typed}” wasn't saved. {explain(no_room)}"
        }
      }
      :days(id, date) => {
        days = parse_days(if typed.is_blank() { "1" } else { typed[..] }) else {
          @problems[field] = "“{typed}” days wasn't saved. {advice_on_days}"
          continue
        }

        _ = store.change(it => it.neighborhood.set_days(id, date, days)) catch no_room {
          @problems[field] = "“{typed}” days wasn't saved. {explain(no_room)}"
        }
      }
      :name(id) => _ = store.change(it => it.neighborhood.rename_garden(id, typed)) catch refusal {
        @problems[field] = refusal.advice
      }
    }
  }
}

pub fn explain(no_room: NoRoom) -> Text {
  match no_room {
    :taken(date) => "Another reading already covers {locale.date(date, :month_and_day)}."
    :before_the_calendar => "The calendar doesn't go back that far."
  }
}

// A problem is shown under its field, so one whose field has gone has to be told another way.
task save_when_the_fields_go {
  restart on viewing.date, store.unit, viewing.pane, store.gardens.size

  save_drafts()
  for field, problem in replace(edit @problems, Map()) {
    toasts.show("{label_of(field) else continue}: {problem}", kind: :warning, duration: 10s)
  }
}

// It's none if the garden has been removed.
fn label_of(field: Field) -> Text? {
  match field {
    :reading(id, date, _) | :days(id, date) =>
      "{(try store.book.neighborhood.garden(id)).name}, {locale.date(date, :month_and_day)}"
    :name(id) => "{(try store.book.neighborhood.garden(id)).name} wasn't renamed"
  }
}

// A phone may close a hidden page without telling it.
task save_when_the_page_goes {
  loop {
    await Window.wait_for(["visibilitychange", "pagehide"])
    save_drafts()
  }
}

// Selects what's in the field that has the focus, so that typing replaces it.
pub fn select_contents() {
  if document.active_element?.as<HTMLInputElement>() is some(field) { field.select() }
}
