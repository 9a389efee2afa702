// The bar along the top of the page.
import icons { Icon }
import ./rules/amount { Unit }
import ./store
import ./viewing

pub view Masthead() {
  <header class="masthead">
    <h1>"The Neighborhood Rain Tarp"</h1>
    <button
      class="ghost icon"
      aria-label="Undo"
      data-tip="Undo"
      disabled={not store.can_undo}
      on.click={store.undo_change()}
    >
      <Icon name={icons.undo_2}/>
    </button>
    <button
      class="ghost icon"
      aria-label="Redo"
      data-tip="Redo"
      disabled={not store.can_redo}
      on.click={store.redo_change()}
    >
      <Icon name={icons.redo_2}/>
    </button>
    <UnitChoice/>
  </header>
}

view UnitChoice() {
  <div class="segmented" role="group" aria-label="Unit">
    for unit in Unit.all {
      <button
        aria-label={unit.word}
        aria-pressed={viewing.unit == unit}
        on.click={viewing.set_unit(unit)}
      >
        {unit.symbol}
      </button>
    }
  </div>
}
