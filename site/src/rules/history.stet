// The earlier and later versions of a value, for Undo and Redo.

// Each step is a whole copy, so older ones are forgotten unless they were promised.
const latest_kept = 100

// A version to go to. It's promised if someone was told that Undo would bring it back.
pub data Step<T> { version: T, is_promised: Bool }

// The next step to undo or redo is the last of its list.
pub type History<T> { pub readonly past: List<Step<T>>, pub readonly future: List<Step<T>> }

pub fn History.new<T>() -> History<T> { History { past: [], future: [] } }

// Adds a step for a change that has been made. `before` is what Undo will bring back.
pub fn History.record<T: Copy>(edit self, take before: T, is_promised: Bool) {
  claim @future.is_empty()
  claim @past.last() is some(step) and identical(step, Step { version: old before, is_promised })

  // No promised step is ever forgotten, and nor is any of the latest 100.
  claim every at, step in old @past {
    if step.is_promised or at + 100 > old @past.size {
      any kept in @past { identical(kept, step) }
    }
  }

  @future.clear()
  if @past.size >= latest_kept and not @past[@past.size - latest_kept].is_promised {
    _ = @past.remove(@past.size - latest_kept)
  }

  @past.push(Step { version: before, is_promised })
}

// These return false, and do nothing, if there's no step to take.
pub fn History.undo<T: Copy>(edit self, edit value: T) -> Bool {
  take_step(edit @past, edit @future, edit value)
}

pub fn History.redo<T: Copy>(edit self, edit value: T) -> Bool {
  take_step(edit @future, edit @past, edit value)
}

fn take_step<T: Copy>(edit from: List<Step<T>>, edit to: List<Step<T>>, edit value: T) -> Bool {
  Step { version, is_promised } = take (from.pop() else return false)
  to.push(Step { version: replace(edit value, version), is_promised })
  true
}
