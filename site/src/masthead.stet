// The bar along the top of the page.
import icons { Icon }
import widgets/menus
import ./help { HelpDialog }
import ./replacing
import ./rules/amount { Unit }
import ./sharing { SharingDialog }
import ./store
import ./viewing

pub view Masthead() {
  <header class="masthead">
    <hgroup>
      <h1>"The Neighborhood Rain Tarp"</h1>
      <p>"The more rain a garden catches, the lower it sags."</p>
    </hgroup>
    if store.book.is_sample {
      <p class="invitation">
        <span>"This is Alder Creek, a made-up sample."</span>
        <button class="small" on.click={replacing.start_afresh()}>"Start your own"</button>
      </p>
    }
    <div class="controls">
      <button
        class="ghost icon"
        aria-label="Undo"
        data-tip="Undo"
        disabled={not store.can_undo}
        on.click={viewing.step_history(:undo)}
      >
        <Icon name={icons.undo_2}/>
      </button>
      <button
        class="ghost icon"
        aria-label="Redo"
        data-tip="Redo"
        disabled={not store.can_redo}
        on.click={viewing.step_history(:redo)}
      >
        <Icon name={icons.redo_2}/>
      </button>
      <UnitChoice/>
      <HelpButton/>
      <MainMenu/>
    </div>
  </header>
}

view HelpButton() {
  var is_open = false

  <button
    class="ghost icon"
    aria-label="How it works"
    data-tip="How it works"
    on.click={@is_open = true}
  >
    <Icon name={icons.circle_help}/>
  </button>
  if @is_open { <HelpDialog on.close={@is_open = false}/> }
}

view MainMenu() {
  <menus.Menu class="ghost icon" aria-label="Menu">
    view label() { <Icon name={icons.menu}/> }
    <menus.MenuItem on.click={sharing.open()}>"Share and back up"</menus.MenuItem>
    <menus.MenuItem on.click={replacing.start_afresh()}>"Start a new neighborhood"</menus.MenuItem>
    <menus.MenuItem on.click={replacing.show_sample()}>"Show the sample"</menus.MenuItem>
  </menus.Menu>
  if sharing.is_open { <SharingDialog/> }
}

view UnitChoice() {
  <div class="segmented" role="group" aria-label="Unit">
    for unit in Unit.all {
      <button
        aria-label={unit.word}
        aria-pressed={store.unit == unit}
        on.click={store.set_unit(unit)}
      >
        {unit.symbol}
      </button>
    }
  </div>
}
