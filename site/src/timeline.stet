// The month as a row of days, to scrub through or play.
import icons { Icon }
import locale
import ./rules/overview { DayOverview }
import ./viewing

pub view Timeline() {
  <div class="timeline">
    <div class="controls">
      <PlayButton/>
      <MonthChoice/>
    </div>
    <Days/>
  </div>
}

view PlayButton() {
  <button
    class="primary"
    disabled={viewing.days_on_record.is_empty()}
    on.click={viewing.toggle_play()}
  >
    if viewing.play.running {
      <Icon name={icons.pause}/>
      "Pause"
    } else {
      <Icon name={icons.play}/>
      if viewing.can_resume { "Resume" } else { "Play the month" }
    }
  </button>
}

view MonthChoice() {
  <div class="month">
    <button class="ghost icon small" aria-label="Previous month" on.click={viewing.step_months(-1)}>
      <Icon name={icons.chevron_left}/>
    </button>
    <span>"{locale.date(viewing.date, :short_month)} {viewing.date.year}"</span>
    <button class="ghost icon small" aria-label="Next month" on.click={viewing.step_months(1)}>
      <Icon name={icons.chevron_right}/>
    </button>
  </div>
}

// An invisible slider lies over the bars, and gives them its dragging and its keys.
view Days() {
  live wettest = viewing.days.filter_map(day => day.average).max() else 0

  <div class="days">
    <input
      type="range"
      min="1"
      max={viewing.days.size}
      aria-label="Day of the month"
      aria-valuetext={locale.date(viewing.date, :long)}
      value={Int(viewing.date.day)}
      on.input={viewing.go_to(viewing.date.with_day(value))}
    />
    <ol aria-hidden="true">
      for day in viewing.days { <Bar day={day} wettest={@wettest}/> }
    </ol>
  </div>
}

view Bar(day: DayOverview, wettest: Int) {
  <li
    class.chosen={day.date == viewing.date}
    class.counted={viewing.span == :month and day.date < viewing.date}
    class.flagged={day.has_flag}
    class.milestone={day.date.day == 1 or day.date.day % 5 == 0}
  >
    <span class="well">
      match day.average {
        none => <i class="unknown"></i>
        some(0) => <i class="dry"></i>
        some(average) => <i class="wet" style.height="{average * 100 / max(wettest, 1)}%"></i>
      }
    </span>
    <span class="numeral">"{day.date.day}"</span>
  </li>
}
