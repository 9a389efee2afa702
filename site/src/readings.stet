// The list in which one day's readings are entered.
import icons { Icon }
import locale
import ./period_words { dates_of }
import ./rules/garden { DatedReading, Garden }
import ./rules/predictions { fewest_witnesses }
import ./store
import ./text_fields { Field }
import ./unhooking { PredictionButton, TourButton }
import ./viewing

pub view Readings() {
  if store.gardens.is_empty() {
    <div class="empty">
      <p>"Readings belong to gardens, and there aren't any yet."</p>
      <button on.click={viewing.open(:map)}>"Put one on the map"</button>
    </div>
    return
  }
  <DayChoice/>
  <div class="headings" aria-hidden="true">
    <span>"Reading in {store.unit.symbol}"</span>
    <span class="days-covered">"Days"</span>
    <span>"Others say"</span>
  </div>
  <ul class="gauges" key={viewing.date}>
    for position, garden in store.gardens { <Entry garden={garden} position={position}/> }
  </ul>
  <p class="hint">
    "Write 0 for a dry day. Leave it blank if the gauge wasn't read. If it caught several days' rain, enter it all on the last day, and then set its Days."
  </p>
  <TourButton/>
}

view DayChoice() {
  <div class="day">
    <button class="ghost icon small" aria-label="Previous day" on.click={viewing.step_days(-1)}>
      <Icon name={icons.chevron_left}/>
    </button>
    <strong>
      "{locale.date(viewing.date, :short_weekday)}, {locale.date(viewing.date, :month_and_day)}"
    </strong>
    <button class="ghost icon small" aria-label="Next day" on.click={viewing.step_days(1)}>
      <Icon name={icons.chevron_right}/>
    </button>
    <button class="ghost small end" on.click={viewing.go_to(viewing.today())}>"Today"</button>
  </div>
}

view Entry(garden: Garden, position: Int) {
  live field = Field.reading(garden.id, viewing.date, store.unit)
  live days_field = Field.days(garden.id, viewing.date)
  live reading = garden.reading_over(viewing.date)

  <li class.selected={viewing.selected == garden.id}>
    <label for="reading-{position}">{garden.name}</label>
    <div class="numbers">
      <NumberField
        field={@field}
        garden_id={garden.id}
        position={position}
        id="reading-{position}"
        inputmode="decimal"
        placeholder={if @reading is none { "blank" } else { "covered" }}
      />
      <span class="days-covered">
        // A blank has no such field, so Tab goes from one new reading straight to the next.
        if garden.readings.has(viewing.date) {
          <NumberField
            field={@days_field}
            garden_id={garden.id}
            position={position}
            inputmode="numeric"
            aria-label="Days covered by {garden.name}"
            class.single={@reading?.period.days == 1}
          />
        }
      </span>
      <span class="others">
        if viewing.day_checks.first_where(check => check.garden_id == garden.id) is some(check) {
          <PredictionButton check={check} name={garden.name}/>
        }
      </span>
    </div>
    if @reading is some(long) and long.period.is_long() {
      <LongReading garden={garden} reading={long}/>
    }
    if text_fields.problems.get(@field) is some(problem) { <p role="alert">{problem}</p> }
    if text_fields.problems.get(@days_field) is some(problem) { <p role="alert">{problem}</p> }
  </li>
}

view NumberField(field: Field, garden_id: Int, position: Int, ...input) {
  <input
    ...
    autocomplete="off"
    enterkeyhint="next"
    value={text_fields.text_in(field)}
    on.focus={
      viewing.attend_to(garden_id)
      text_fields.select_contents()
    }
    on.input={text_fields.hold(field, value)}
    on.change={text_fields.save_drafts()}
    on.blur={text_fields.save_drafts()}
    on.keydown.enter={
      if position + 1 < store.gardens.size { Window.focus("reading-{position + 1}") }
    }
  />
}

// Says which reading a covered day belongs to.
view LongReading(garden: Garden, reading: DatedReading) {
  live is_checked = viewing.month_checks.any(
    check => check.garden_id == garden.id and check.period == reading.period
  )

  period = reading.period
  last_day = locale.date(period.last, :month_and_day)

  <p class="hint covers">
    if period.last == viewing.date {
      "Covers {dates_of(period)}."
    } else {
      "Part of {store.unit.show(reading.amount)} for {dates_of(period)}."
    }
    if not @is_checked {
      " It couldn't be checked, since a day has fewer than {fewest_witnesses} other one-day readings."
    }
    if period.last != viewing.date {
      " "
      <button
        class="ghost small"
        aria-label="Go to {last_day} for {garden.name}"
        on.click={viewing.go_to_reading(garden.id, period.last)}
      >
        "Go to {last_day}"
      </button>
    }
  </p>
}
