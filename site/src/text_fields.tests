import test_tabs { BrowserTab, css, open_tab }
import ./helpers { open_street, saved }
import ./rules/helpers as rules

with test_tabs

const row = [(20, 30, "4 10"), (40, 30, "- 12"), (60, 30, "6 20")]

// The ways to stop typing. Only the first two move the focus or press Enter.
type Exit = enter | click | finger | unit_changed_elsewhere | hide | reload | close

// Returns a tab that's still open.
fn leave(tab: BrowserTab, exit: Exit) -> BrowserTab {
  match exit {
    :enter => tab.press("enter")
    :click => tab.click(css("[role=tab]", showing: "Second look"))
    :finger => tab.tap("Day of the month")
    :unit_changed_elsewhere => tab.store(:local, "uses_inches", "true")
    :hide => tab.hide()
    :reload => tab.reload()
    :close => tab.close()
  }

  if exit == :close { open_tab("/") } else { tab }
}

test "however a reading is left, it's saved for the day and the unit that it was typed for" {
  set_time_limit(3m)
  tab = open_street(row)
  tab.type("Garden 2", "9")
  expect saved(leave(tab, each(Exit.all))).neighborhood
    == rules.street([(20, 30, "4 10"), (40, 30, "9 12"), (60, 30, "6 20")])
}

test "however a name is left, it's saved" {
  set_time_limit(3m)
  tab = open_street(row)
  tab.click("Map")
  tab.type("Name of Garden 2", "Jo")
  left = leave(tab, each(Exit.enter, Exit.click, Exit.hide, Exit.reload, Exit.close))
  expect saved(left).neighborhood.gardens.map(garden => garden.name)
    == ["Garden 1", "Jo", "Garden 3"]
}

test "however a refused reading or name is left, the page says that it wasn't saved" {
  set_time_limit(3m)
  (pane, field, typed, explanation, exit) = each(
    ("Readings", "Garden 2", "-9", "Rain can't be less than 0.", Exit.click),
    ("Readings", "Garden 2", "-9", "Rain can't be less than 0.", Exit.finger),
    ("Readings", "Garden 2", "-9", "Rain can't be less than 0.", Exit.unit_changed_elsewhere),
    ("Readings", "Garden 2", "-9", "Rain can't be less than 0.", Exit.hide),
    ("Map", "Name of Garden 2", "Garden 1", "Another garden has that name.", Exit.click),
    ("Map", "Name of Garden 2", "Garden 1", "Another garden has that name.", Exit.hide),
  )

  tab = open_street(row)
  tab.click(pane)
  tab.type(field, typed)
  expect leave(tab, exit).has_text(css("body"), explanation)
  expect saved(tab).neighborhood == rules.street(row)
}
