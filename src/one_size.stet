// Proves that a size is knitted by its own numbers alone. None of this is built.
import ./by_hand {
  after_block, after_part, after_parts, after_passes, after_plain_step, after_step, after_steps,
  number, written_out,
}
import ./needles { Needles }
import ./notation { Part, Step }

// Whether two steps ask just the same of a knitter in this size, stitch by stitch.
pub spec fn are_alike(a: Step, b: Step, size: Int) -> Bool {
  match a {
    :cast_on(count) => b is :cast_on(other) and number(count, size) == number(other, size)
    :row(row) =>
      b is :row(other) and row.kind == other.kind and are_alike_parts(row.parts, other.parts, size)
    :repeat(repeat) => b is :repeat(other)
      and repeat.first == other.first
      and repeat.last == other.last
      and number(repeat.times, size) == number(other.times, size)
    :note(_) | :whole_note(_) => a == b
  }
}

spec fn are_alike_steps(a: [Step], b: [Step], size: Int) -> Bool {
  a.size == b.size and every at, step in a { are_alike(step, b[at], size) }
}

spec fn are_alike_parts(a: [Part], b: [Part], size: Int) -> Bool {
  a.size == b.size and every at, part in a { is_alike_part(part, b[at], size) }
}

pub spec fn is_alike_part(a: Part, b: Part, size: Int) -> Bool {
  match a {
    :run(run) => b is :run(other)
      and written_out(run.motif, size) == written_out(other.motif, size)
      and number(run.times, size) == number(other.times, size)
    :fill(motif, leave) => b is :fill(other, other_leave)
      and written_out(motif, size) == written_out(other, size)
      and number(leave, size) == number(other_leave, size)
    :fill_to_marker(motif, leave) => b is :fill_to_marker(other, other_leave)
      and written_out(motif, size) == written_out(other, size)
      and number(leave, size) == number(other_leave, size)
    :hold(holder, count) => b is :hold(other, other_count)
      and holder == other
      and number(count, size) == number(other_count, size)
    :hold_to_marker(_) | :resume(_) | :marker(_) => a == b
  }
}

pub proof fn other_sizes_dont_matter(steps: [Step], at: Int, a: Step, b: Step, size: Int) {
  require 0 <= at < steps.size, are_alike(a, b, size)

  claim after_steps(steps.with_item_at(at, a), size) == after_steps(steps.with_item_at(at, b), size)

  steps_end_alike(steps.with_item_at(at, a), steps.with_item_at(at, b), size)
}

proof fn steps_end_alike(a: [Step], b: [Step], size: Int) {
  require are_alike_steps(a, b, size)

  claim after_steps(a, size) == after_steps(b, size)

  if a.size > 0 {
    last = a.size - 1
    steps_end_alike(a[..last], b[..last], size)
    if after_steps(a[..last], size) is some(start) {
      plain_steps_end_alike(start, a[last], b[last], size)
      if a[last] is :repeat(repeat) and repeat.last < last {
        (from, to) = (repeat.first, repeat.last + 1)
        passes_end_alike(
          start,
          a[..last][from..to],
          b[..last][from..to],
          number(repeat.times, size),
          size,
        )
      }
    }
  }
}

proof fn passes_end_alike(start: Needles, a: [Step], b: [Step], passes: Int, size: Int) {
  require are_alike_steps(a, b, size)

  claim after_passes(start, a, passes, size) == after_passes(start, b, passes, size)

  if passes > 0 {
    passes_end_alike(start, a, b, passes - 1, size)
    if after_passes(start, a, passes - 1, size) is some(middle) {
      blocks_end_alike(middle, a, b, size)
    }
  }
}

proof fn blocks_end_alike(start: Needles, a: [Step], b: [Step], size: Int) {
  require are_alike_steps(a, b, size)

  claim after_block(start, a, size) == after_block(start, b, size)

  if a.size > 0 {
    last = a.size - 1
    blocks_end_alike(start, a[..last], b[..last], size)
    if after_block(start, a[..last], size) is some(middle) {
      plain_steps_end_alike(middle, a[last], b[last], size)
    }
  }
}

proof fn plain_steps_end_alike(start: Needles, a: Step, b: Step, size: Int) {
  require are_alike(a, b, size)

  claim after_plain_step(start, a, size) == after_plain_step(start, b, size)

  if a is :row(row) and b is :row(other) { parts_end_alike(start, row.parts, other.parts, size) }
}

proof fn parts_end_alike(start: Needles, a: [Part], b: [Part], size: Int) {
  require are_alike_parts(a, b, size)

  claim after_parts(start, a, size) == after_parts(start, b, size)

  if a.size > 0 {
    parts_end_alike(start, a[..a.size - 1], b[..a.size - 1], size)
  }
}
