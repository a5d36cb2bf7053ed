// Limits on a pattern, which bound the memory that it takes and the time that a check takes.
import ./notation { Step }

pub const max_pieces = 50
pub const max_steps = 5_000     // in a pattern
pub const max_written = 30_000  // in a pattern
pub const max_worked = 300_000  // in one size of a piece

const note_bytes_per_instruction = 200  // toward an address's daily quota

// Counts instructions as they're written: one for the step, and one for each stitch, pair of
// brackets or action on a marker. A hold or a resume counts as ten, since it searches the holders.
pub fn written(step: Step) -> Int {
  :row(row) = step else return 1
  var count =
    1 + 10 * row.parts.count(part => part is :hold(_, _) | :hold_to_marker(_) | :resume(_))
  count += row.parts.count(part => part is :marker(_))
  step.each_motif(_ => { count += 1 })
  count
}

// What a step counts as toward an address's daily quota, which has to cover a note's length too.
pub fn charged(step: Step) -> Int {
  if step is :note(text) | :whole_note(text) {
    text.size.ceil_div(note_bytes_per_instruction)
  } else {
    written(step)
  }
}

// Counts each step's instructions, where a repeat has those of its rows for every pass.
pub fn worked(steps: [Step], size: Size) -> List<Int> {
  var counts = List<Int>()
  for step in steps {
    count = match step {
      :repeat(repeat) => 1 + repeat.times[size] * counts[repeat.first..repeat.last + 1].sum()
      :cast_on(_) | :row(_) | :note(_) | :whole_note(_) => written(step)
    }

    counts.push(count)
  }

  counts
}

pub fn is_too_long(steps: [Step], size_count: Size) -> Bool {
  for size in 0..size_count {
    if worked(steps, size).sum() > max_worked { return true }
  }

  false
}
