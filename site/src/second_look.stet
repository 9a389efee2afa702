// The month's surprising readings, and the gauges that always lean one way.
import icons { Icon }
import locale
import widgets/toasts
import ./period_words { dates_of, over_days }
import ./rules/checks { Check }
import ./rules/habits { Habit }
import ./rules/period { DayCount }
import ./rules/predictions { fewest_witnesses }
import ./store
import ./text_fields
import ./unhooking { unhook_and_show }
import ./viewing

live flagged = viewing.month_checks.filter(check => check.is_flagged())
live confirmed = viewing.month_checks.filter(check => check.is_surprise() and check.is_confirmed)
live leaning = viewing.month_habits.filter(habit => habit.lean != :level)

pub live flag_count = @flagged.size

pub view SecondLook() {
  live month = locale.date(viewing.date, :month)

  <p class="hint verdict" id="verdict" tabindex="-1">
    if viewing.month_checks.is_empty() {
      "Nothing in {@month} can be checked yet. That takes {fewest_witnesses + 1} readings on the same day."
    } else {
      "{viewing.month_checks.size} readings in {@month} were each predicted from the other gauges. "
      match @flagged.size {
        0 => "None needs another look."
        1 => "1 deserves another look."
        else => "{@flagged.size} deserve another look."
      }
    }
  </p>
  <ul>
    for check in @flagged key (check.garden_id, check.period.last) { <Surprise check={check}/> }
    for habit in @leaning key habit.garden_id { <Leaning habit={habit}/> }
    for check in @confirmed key (check.garden_id, check.period.last) { <Confirmed check={check}/> }
  </ul>
}

fn heading_of(check: Check) -> Text { "{store.name_of(check.garden_id)}, {dates_of(check.period)}" }

// What might be worth asking the gardener.
fn guess_at(check: Check) -> Str {
  tenth = check.amount / 10
  if check.amount == 0 { return "Was it really read? If not, it should be blank." }
  if check.verdict() == :drier { return "Did it spill, or was it read early?" }
  if (tenth - check.predicted.depth).abs() * 3 <= check.predicted.depth * 2 {
    return "Did a decimal point slip?"
  }

  if check.period.is_long() {
    return "A sprinkler, still more days' rain, or a real cloudburst?"
  }

  "A sprinkler, two days' rain, or a real cloudburst?"
}

// The pressed button goes away with its row, so the focus needs somewhere to land.
fn set_confirmed(check: Check, is_confirmed: Bool) {
  store.change(
    it => it.neighborhood.set_confirmed(check.garden_id, check.period.last, is_confirmed)
  )
  Window.focus("verdict")
}

// A day that's too wet after some blanks may have their rain too.
fn days_to_offer(check: Check) -> DayCount? {
  if check.period.is_long() or check.verdict() != :wetter { return none }
  store.book.neighborhood.garden(check.garden_id)?.days_since_previous(check.period.last)
}

fn set_days(check: Check, days: DayCount) {
  _ = store.change(
    it => it.neighborhood.set_days(check.garden_id, check.period.last, days)
  ) catch no_room {
    toasts.show(text_fields.explain(no_room), kind: :warning)
  }

  Window.focus("verdict")
}

view Surprise(check: Check) {
  live heading = heading_of(check)

  <li class="surprise" class.shown={viewing.unhooked == check}>
    <h3><Icon name={icons.flag}/>{@heading}</h3>
    <p>
      "Read "
      <b>{store.unit.show(check.amount)}</b>
      "{over_days(check.period)}, where the others predict {store.unit.number(check.predicted.depth)}. {guess_at(check)}"
    </p>
    <div class="row">
      <button class="small" aria-label="Show me {@heading}" on.click={unhook_and_show(check)}>
        "Show me"
      </button>
      <button
        class="small"
        aria-label="Correct {@heading}"
        on.click={viewing.go_to_reading(check.garden_id, check.period.last)}
      >
        "Correct"
      </button>
      <button
        class="small"
        aria-label="It's right: {@heading}"
        on.click={set_confirmed(check, true)}
      >
        "It's right"
      </button>
      if days_to_offer(check) is some(days) {
        <button
          class="small"
          aria-label="It covers {days} days: {@heading}"
          on.click={set_days(check, days)}
        >
          "It covers {days} days"
        </button>
      }
    </div>
  </li>
}

view Leaning(habit: Habit) {
  live is_low = habit.lean == :low

  <li class="habit">
    <h3>
      <Icon name={if @is_low { icons.trending_down } else { icons.trending_up }}/>
      "{store.name_of(habit.garden_id)} runs {habit.lean.name}"
    </h3>
    <p>
      "Over {habit.wet_days} wet days, it typically caught {habit.percent}% of its prediction. "
      if @is_low { "Is it under a tree or by a wall?" } else { "Does something drip into it?" }
    </p>
  </li>
}

view Confirmed(check: Check) {
  <li class="confirmed">
    <Icon name={icons.check}/>
    <span>"{heading_of(check)}: {store.unit.show(check.amount)} is right."</span>
    <button
      class="ghost small"
      aria-label="Flag again: {heading_of(check)}"
      on.click={set_confirmed(check, false)}
    >
      "Flag again"
    </button>
  </li>
}
