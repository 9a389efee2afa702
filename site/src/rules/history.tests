// Counts up from `value`, a step at a time.
fn count_on(edit history: History<Int>, edit value: Int, steps: Int, is_promised: Bool) {
  for _ in 0..steps {
    history.record(value, is_promised)
    value += 1
  }
}

fn undo_all(edit history: History<Int>, edit value: Int) -> List<Int> {
  var seen = List<Int>()
  while history.undo(edit value) { seen.push(value) }
  seen
}

type Count = Int where 0 <= it <= 120

test "Undo goes through the latest 100 steps and every promised one, and Redo comes back" (
  runs: List<(Count, Bool)>,
) {
  var history = History<Int>.new(), value = 0, promised = List<Int>()
  for (steps, is_promised) in runs {
    if is_promised { promised.extend(List.filled_by(steps, i => value + i)) }
    count_on(edit history, edit value, steps, is_promised)

    // Going all the way back and forth loses nothing.
    latest = copy value
    wanted = List.filled_by(latest, i => i).filter(it => it >= latest - 100 or promised.has(it))
    expect undo_all(edit history, edit value) == wanted.reversed()
    while history.redo(edit value) {}
    expect value == latest
  }
}

test "a change after Undo leaves nothing to redo, and keeps an earlier promise" {
  var history = History<Int>.new(), value = 0
  count_on(edit history, edit value, 1, true)
  count_on(edit history, edit value, 300, false)
  for _ in 0..99 { expect history.undo(edit value) }
  count_on(edit history, edit value, 1, false)
  expect not history.redo(edit value)
  expect undo_all(edit history, edit value) == [202, 201, 0]
}
