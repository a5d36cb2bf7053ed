// What a designer means by an edit, and which edits she may make. As in by_hand, these are terms
// for claims, and share no function with the code that they judge.
import ./by_hand { is_note }
import ./notation { Repeat, Step }

pub type Edit = change(at: Size, step: Step) | insert(at: Size, step: Step) | delete(at: Size)

// ## Which edits are allowed

// A repeat covers earlier rows, and the notes between them.
pub spec fn may_stand_at(steps: [Step], at: Int, step: Step) -> Bool {
  :repeat(repeat) = step else return true
  repeat.last < at <= steps.size
    and steps[repeat.first] is :row(_)
    and steps[repeat.last] is :row(_)
    and every i in repeat.first..repeat.last + 1 { is_repeatable(steps[i]) }
}

spec fn is_repeatable(step: Step) -> Bool { step is :row(_) or is_note(step) }

pub spec fn has_proper_repeats(steps: [Step]) -> Bool {
  every at, step in steps { may_stand_at(steps, at, step) }
}

// Whether the stitch counts fit doesn't come into this.
pub spec fn is_allowed(steps: [Step], wanted: Edit) -> Bool {
  match wanted {
    :change(at, step) => at < steps.size and has_proper_repeats(steps.with_item_at(at, step))
    :insert(at, step) => at <= steps.size
      and may_stand_at(steps, at, step)
      and (is_repeatable(step) or not any other in steps {
        other is :repeat(repeat) and repeat.first < at <= repeat.last
      })
    :delete(at) => at < steps.size and not any other in steps {
      other is :repeat(repeat) and repeat.first == at and repeat.last == at
    }
  }
}

// ## What an edit does

pub spec fn is_made(wanted: Edit, before: [Step], after: [Step]) -> Bool {
  match wanted {
    :change(at, step) => at < before.size and after == before.with_item_at(at, step)
    :insert(at, step) => at <= before.size
      and after.size == before.size + 1
      and after[at] == step
      and every i, was in before { follows_insertion(was, after[skipping(at, i)], at) }
    :delete(at) => at < before.size
      and after.size == before.size - 1
      and every i, now in after { follows_deletion(before[skipping(at, i)], now, before, at) }
  }
}

// Where the shorter list's step `i` is in the longer list, which has one more at `extra`.
pub spec fn skipping(extra: Int, i: Int) -> Int {
  if i < extra { i } else { i + 1 }
}

// A repeat still runs from the same row to the same row, as many times. No other step changes.
pub spec fn follows_insertion(was: Step, now: Step, at: Int) -> Bool {
  :repeat(repeat) = was else return now == was
  now is :repeat(moved)
    and moved.times == repeat.times
    and moved.first == skipping(at, repeat.first)
    and moved.last == skipping(at, repeat.last)
}

// Of the rows that remain, a repeat covers just those that it did, as many times. No other step
// changes.
pub spec fn follows_deletion(was: Step, now: Step, before: [Step], at: Int) -> Bool {
  :repeat(repeat) = was else return now == was
  now is :repeat(moved) and moved.times == repeat.times and every i in 0..before.size - 1 {
    if before[skipping(at, i)] is :row(_) { covers(moved, i) == covers(repeat, skipping(at, i)) }
  }
}

spec fn covers(repeat: Repeat, at: Int) -> Bool { repeat.first <= at <= repeat.last }
