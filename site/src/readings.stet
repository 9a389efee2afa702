// The list in which one day's readings are entered.
import icons { Icon }
import locale
import ./rules/garden { Garden }
import ./store
import ./text_fields { Field }
import ./unhooking { PredictionButton, TourButton }
import ./viewing

pub view Readings() {
  if store.gardens.is_empty() {
    <div class="empty">
      <p>"Readings belong to gardens, and there aren't any yet."</p>
      <button on.click={viewing.open(:map)}>"Put one on the map"</button>
    </div>
    return
  }
  <DayChoice/>
  <div class="headings" aria-hidden="true">
    <span>"Reading in {viewing.unit.symbol}"</span>
    <span>"Others say"</span>
  </div>
  <ul class="gauges" key={viewing.date}>
    for position, garden in store.gardens { <Entry garden={garden} position={position}/> }
  </ul>
  <p class="hint">"Write 0 for a dry day. Leave it blank if the gauge wasn't read."</p>
  <TourButton/>
}

view DayChoice() {
  <div class="day">
    <button class="ghost icon small" aria-label="Previous day" on.click={viewing.step_days(-1)}>
      <Icon name={icons.chevron_left}/>
    </button>
    <strong>
      "{locale.date(viewing.date, :short_weekday)}, {locale.date(viewing.date, :month_and_day)}"
    </strong>
    <button class="ghost icon small" aria-label="Next day" on.click={viewing.step_days(1)}>
      <Icon name={icons.chevron_right}/>
    </button>
    <button class="ghost small end" on.click={viewing.go_to(viewing.today())}>"Today"</button>
  </div>
}

view Entry(garden: Garden, position: Int) {
  live field = Field.reading(garden.id, viewing.date, viewing.unit)

  <li class.selected={viewing.selected == garden.id}>
    <label for="reading-{position}">{garden.name}</label>
    <input
      id="reading-{position}"
      inputmode="decimal"
      autocomplete="off"
      enterkeyhint="next"
      placeholder="blank"
      value={text_fields.text_in(@field)}
      on.focus={
        viewing.attend_to(garden.id)
        text_fields.select_contents()
      }
      on.input={text_fields.hold(@field, value)}
      on.change={text_fields.save_drafts()}
      on.blur={text_fields.save_drafts()}
      on.keydown.enter={
        if position + 1 < store.gardens.size { Window.focus("reading-{position + 1}") }
      }
    />
    <span class="others">
      if viewing.day_checks.first_where(check => check.garden_id == garden.id) is some(check) {
        <PredictionButton check={check} name={garden.name}/>
      }
    </span>
    if text_fields.problems.get(@field) is some(problem) { <p role="alert">{problem}</p> }
  </li>
}
