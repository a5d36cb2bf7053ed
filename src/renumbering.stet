// Inserts or deletes a step, and has each repeat follow its rows as those move.
import ./notation { Repeat, Step }
import ./reply { Refusal }

// A repeat takes in a step that's inserted among its rows.
pub fn inserted(steps: [Step], at: Size, step: Step) -> List<Step> {
  var moved = steps.map(other => after_insertion(other, at))
  moved.insert(at, step)
  moved
}

fn after_insertion(step: Step, at: Size) -> Step {
  :repeat(Repeat { first, last, times }) = step else return step
  if at > last { return step }
  :repeat(Repeat { first: if at <= first { first + 1 } else { first }, last: last + 1, times })
}

pub fn deleted(steps: [Step], at: Size) -> List<Step> {
  var moved = List<Step>()
  for step in steps { moved.push(after_deletion(step, steps, at)) }
  _ = moved.remove(at)
  moved
}

fn after_deletion(step: Step, steps: [Step], at: Size) -> Step {
  :repeat(repeat) = step else return step
  var first = repeat.first, last = repeat.last
  if first == at and last == at {
    fail Refusal("A repeat has nothing but step {at + 1}, so delete that repeat first.")
  }

  // A repeat that loses an end row also loses the notes that are then no longer between rows.
  while first == at or steps[first] is :note(_) { first += 1 }
  while last == at or steps[last] is :note(_) { last -= 1 }
  :repeat(Repeat {
    first: if at < first { first - 1 } else { first },
    last: if at < last { last - 1 } else { last },
    times: repeat.times,
  })
}
