// How the tarp works, in a neighbor's words.
import widgets/dialog
import widgets/shortcuts
import ./commands

pub view HelpDialog(on.close) {
  <dialog.Dialog class="help" aria-labelledby="help-title" on.close={on.close()}>
    <h2 id="help-title" tabindex="-1" autofocus>"How the tarp works"</h2>
    <h3>"It sags by what was measured"</h3>
    <p>
      "Each gauge pulls the tarp down by exactly its reading. In between, the tarp takes an average in which nearer gauges count for more. "
      "So it never hangs lower than the wettest gauge or higher than the driest, and it can't show a shower that missed them all."
    </p>
    <h3>"A blank isn't a dry day"</h3>
    <p>
      "A gauge that wasn't read has no hook that day. In a total, its blank is filled with what the tarp showed over it, and marked ≈. "
      "If nobody read a gauge on some day, totals are marked +, since more may have fallen. "
      "A total that includes one of its garden's own flagged readings is marked ?."
    </p>
    <h3>"One reading can cover several days"</h3>
    <p>
      "Back from a trip, enter the whole catch on the day that you read it, and set its Days, up to 31. "
      "Nobody knows how much of it fell on which day, so that gauge is off the tarp on all of them, and has no say in habits or in anyone else's numbers."
    </p>
    <p>
      "For totals, the catch is shared among its days as the tarp over the garden suggests, or equally if it can't tell. "
      "Shares are estimates, so a total with only some of the days is marked ≈. One with all of them has exactly the catch. "
      "It's checked against the sum of its days' predictions, which allows a wide range, and only if each day has two other one-day readings. "
      "In a CSV it's written on its last day, as 18 (3 days)."
    </p>
    <h3>"A dry spell is the days since the last rain"</h3>
    <p>
      "The table counts them for each garden, up to and including the chosen day, however many months that takes. It's 0 days if it rained that day. "
      "Any amount above 0 is rain, flagged or not. A garden that has had no rain yet counts from the first day of its first reading, and before that its spell is Unknown."
    </p>
    <p>
      "A day is dry only if the garden's own gauge read 0, for that day or for several together. "
      "A blank may have been wet or dry, and so may each day of a longer reading that caught rain. "
      "On such a day the spell is Unknown, and a count that runs back to one stops there, as in “At least 2 days”."
    </p>
    <h3>"No gauge is its own judge"</h3>
    <p>
      "Each gauge is unhooked, to see where the others leave the tarp. Its reading may differ from that by 2 mm (about 0.08 in) and a quarter of the prediction, and by more where the others disagree. "
      "One very wet gauge is no excuse for a reading that's too dry. "
      "Beyond that it's flagged. A flag is only a question, and the reading stays on the tarp."
    </p>
    <h3>"Keys"</h3>
    <shortcuts.Sheet commands={commands.all}/>
    <footer><button on.click={on.close()}>"Close"</button></footer>
  </dialog.Dialog>
}
