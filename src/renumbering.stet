// Inserts or deletes a step, and has each repeat follow its rows as those move.
import ./by_hand { is_note }
import ./editing { has_proper_repeats, is_allowed, is_made, may_stand_at, skipping }
import ./notation { Repeat, Step }
import ./reply { Refusal }

// A repeat takes in a step that's inserted among its rows.
pub fn inserted(steps: [Step], at: Size, step: Step) -> List<Step> {
  claim is_made(:insert(at, step), steps, result)
  claim if has_proper_repeats(steps) {
    has_proper_repeats(result) == is_allowed(steps, :insert(at, step))
  }

  var moved = steps.map(other => after_insertion(other, at))
  moved.insert(at, step)
  moved
}

fn after_insertion(step: Step, at: Size) -> Step {
  :repeat(Repeat { first, last, times }) = step else return step
  if at > last { return step }
  :repeat(Repeat { first: if at <= first { first + 1 } else { first }, last: last + 1, times })
}

pub fn deleted(steps: [Step], at: Size) -> List<Step> {
  require at < steps.size

  claim succeeds == is_allowed(steps, :delete(at))
  claim if succeeds and has_proper_repeats(steps) { is_made(:delete(at), steps, result) }
  claim if succeeds and has_proper_repeats(steps) { has_proper_repeats(result) }

  var moved = List<Step>()
  for done, step in steps {
    invariant moved.size == done
    invariant if has_proper_repeats(steps) {
      every i in 0..done { is_narrowed(steps[i], moved[i], steps, at) }
    }

    moved.push(after_deletion(step, steps, at))
  }

  _ = moved.remove(at)
  moved
}

fn after_deletion(step: Step, steps: [Step], at: Size) -> Step {
  claim if succeeds and may_stand_at(steps, steps.size, step) {
    is_narrowed(step, result, steps, at)
  }

  :repeat(repeat) = step else return step
  var first = repeat.first, last = repeat.last
  if first == at and last == at {
    fail Refusal("A repeat has nothing but step {at + 1}, so delete that repeat first.")
  }

  // A repeat that loses an end row also loses the notes that are then no longer between rows.
  while first == at or steps[first].is_note() {
    invariant every i in repeat.first..first {
      i == at or (steps.get(i) is some(passed) and is_note(passed))
    }

    first += 1
  }

  while last == at or steps[last].is_note() {
    // As above, the repeat gives up no row but the deleted one.
    invariant every i in last + 1..repeat.last + 1 {
      i == at or (steps.get(i) is some(passed) and is_note(passed))
    }

    last -= 1
  }

  :repeat(Repeat {
    first: if at < first { first - 1 } else { first },
    last: if at < last { last - 1 } else { last },
    times: repeat.times,
  })
}

// A repeat's new ends are the first and the last of the rows that it has left.
spec fn is_narrowed(was: Step, now: Step, steps: [Step], at: Int) -> Bool {
  :repeat(repeat) = was else return now == was
  :repeat(moved) = now else return false
  first = skipping(at, moved.first)
  last = skipping(at, moved.last)
  moved.times == repeat.times
    and repeat.first <= first
    and last <= repeat.last < steps.size
    and steps[first] is :row(_)
    and steps[last] is :row(_)
    and every i in repeat.first..repeat.last + 1 {
      if i != at and steps[i] is :row(_) { first <= i <= last }
    }
}
