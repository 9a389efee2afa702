// The list in which gardens are named, removed, and placed without a pointer.
import icons { Icon }
import widgets/dialog
import widgets/toasts
import ./marker
import ./rules/garden { Garden }
import ./rules/neighborhood { longest_name }
import ./sketching
import ./store
import ./text_fields { Field }
import ./viewing

pub fn ask_for_name(id: Int) { Window.focus("name-{id}") }

pub view GardenList() {
  fn add() {
    ask_for_name(sketching.add_garden(store.book.neighborhood.emptiest_spot()) else return)
  }

  if store.gardens.is_empty() {
    <p class="hint">
      "Sketch a street or two, and then click the map wherever someone has a rain gauge. It only has to be roughly to scale."
    </p>
  }
  <ul tabindex="-1" aria-label="Garden list">
    for garden in store.gardens { <Entry garden={garden}/> }
  </ul>
  <button on.click={add()}><Icon name={icons.plus}/>"Add a garden"</button>
}

view Entry(garden: Garden) {
  live field = Field.name(garden.id)

  <li class.selected={viewing.selected == garden.id} on.focusin={viewing.select(garden.id)}>
    <input
      id="name-{garden.id}"
      aria-label="Name of {garden.name}"
      autocomplete="off"
      maxlength={longest_name}
      value={text_fields.text_in(@field)}
      on.focus={text_fields.select_contents()}
      on.input={text_fields.hold(@field, value)}
      on.change={text_fields.save_drafts()}
      on.blur={text_fields.save_drafts()}
    />
    <button
      class="ghost icon small"
      aria-label="Move {garden.name} with the arrow keys"
      data-tip="Move with the arrow keys"
      on.keydown={nudge(garden, event)}
    >
      <Icon name={icons.move}/>
    </button>
    <button
      class="ghost icon small"
      aria-label="Remove {garden.name}"
      data-tip="Remove"
      on.click={remove(garden.id)}
    >
      <Icon name={icons.trash_2}/>
    </button>
    if text_fields.problems.get(@field) is some(problem) { <p role="alert">{problem}</p> }
  </li>
}

fn nudge(garden: Garden, event: KeyEvent) {
  to = marker.step_from(garden.spot, event) else return
  event.prevent_default()
  store.change(it => it.apply(:move_garden(garden.id, to)))
}

action remove(id: Int) {
  skip if running

  loop {
    garden = copy (store.book.neighborhood.garden(id) else return)
    readings = garden.readings.size.with_noun("reading", "readings")
    is_wanted = garden.readings.is_empty()
      or await dialog.confirm(
        "Remove {garden.name} and its {readings}?",
        detail: "That's from every month. {store.promise_of_undo}",
        accept: "Remove",
        is_destructive: true,
      )

    if not is_wanted { return }

    // Another tab may have changed its readings meanwhile, and then the question is asked afresh.
    is_removed = store.change(it => {
      is_unchanged = it.neighborhood.garden(id)?.readings == garden.readings
      if is_unchanged { it.neighborhood.remove_garden(id) }
      is_unchanged
    })

    if is_removed {
      return toasts.show("Removed {garden.name} and its {readings}. Undo brings it back.")
    }
  }
}
