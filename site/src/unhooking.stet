// The controls that unhook a gauge, or each gauge in turn.
import icons { Icon }
import ./rules/checks { Check }
import ./store
import ./viewing

// On a narrow screen these controls are below the picture, which may be out of sight.
fn show_picture() { Window.scroll_into_view("scene") }

pub fn unhook_and_show(check: Check) {
  viewing.unhook(check)
  show_picture()
}

// Shows what the other gauges predict, and unhooks this one to show how.
pub view PredictionButton(check: Check, name: Str) {
  live is_unhooked = viewing.unhooked?.garden_id == check.garden_id

  <button
    class="ghost small prediction"
    class.flagged={check.is_flagged()}
    aria-label="Unhook {name}"
    aria-pressed={@is_unhooked}
    data-tip={
      if check.is_flagged() { "A surprise. Unhook it to see why" } else { "Unhook this gauge" }
    }
    on.click={if @is_unhooked { viewing.hook_back() } else { unhook_and_show(check) }}
  >
    if check.is_flagged() { <Icon name={icons.flag}/> }
    "≈{store.unit.number(check.predicted.depth)}"
  </button>
}

pub view TourButton() {
  fn toggle() {
    if viewing.tour.running { return viewing.hook_back() }
    viewing.tour()
    show_picture()
  }

  <button disabled={viewing.day_checks.is_empty()} on.click={toggle()}>
    <Icon name={icons.unlink}/>
    if viewing.tour.running { "Stop unhooking" } else { "Unhook each gauge in turn" }
  </button>
}
