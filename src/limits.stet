// Limits on a pattern, which bound the memory that it takes and the time that a check takes. Those
// on the dictionary and on one size's needles stand beside the types that they bound.
import ./notation { Step }
import ./reply { Refusal }

pub const max_pieces = 50
pub const max_steps = 5_000
pub const max_name_size = 40    // in bytes, for a size, a piece or a holder
pub const max_prose_size = 200  // in bytes, for a title, a meaning or one size's share of a note

// ## Sizes

const max_sizes = 20

pub fn check_sizes(sizes: [Text]) {
  if sizes.is_empty() { fail Refusal("A pattern needs at least one size.") }
  if sizes.size > max_sizes {
    fail Refusal("A pattern can have at most {max_sizes} sizes.")
  }

  if Set.of(sizes.map(size => size.lower_ascii())).size < sizes.size {
    fail Refusal("Each size needs a name of its own.")
  }
}

// ## Instructions as they're written

pub const max_written_instructions = 30_000  // in a pattern

// Counts one for the step, and one for each stitch, pair of brackets or action on a marker. A hold
// or a resume counts as ten, since it searches the holders.
pub fn written_instructions(step: Step) -> Int {
  :row(row) = step else return 1
  var count =
    1 + 10 * row.parts.count(part => part is :hold(_, _) | :hold_to_marker(_) | :resume(_))
  count += row.parts.count(part => part is :marker(_))
  step.each_motif(_ => { count += 1 })
  count
}

// ## Instructions with the rows repeated

pub const max_with_repeated_rows = 300_000  // in one size of a piece

// Counts each step's instructions, where a repeat has those of its rows for every pass.
pub fn instructions_with_repeated_rows(steps: [Step], size: Size) -> List<Int> {
  var counts = List<Int>()
  for step in steps {
    count = match step {
      :repeat(repeat) => 1 + repeat.times[size] * counts[repeat.first..repeat.last + 1].sum()
      :cast_on(_) | :row(_) | :note(_) | :whole_note(_) => written_instructions(step)
    }

    counts.push(count)
  }

  counts
}

pub fn has_too_many_repeated_rows(steps: [Step], size_count: Size) -> Bool {
  for size in 0..size_count {
    if instructions_with_repeated_rows(steps, size).sum() > max_with_repeated_rows { return true }
  }

  false
}
