// Proves that a size is knitted by its own numbers alone. None of this is built.
import ./by_hand {
  after_block, after_parts, after_passes, after_plain_step, after_steps, all_written_out, is_note,
  number, written_out,
}
import ./needles { Needles }
import ./notation { Part, Run, Step }

// Whether two steps ask just the same of a knitter in this size, stitch by stitch.
pub spec fn are_alike(a: Step, b: Step, size: Int) -> Bool {
  is_same_work(a, size, b, size) and (not is_note(a) or a == b)
}

// Whether `a` in one size has just the counts that `b` has in another, stitch by stitch. A note has
// none, whatever its words.
pub spec fn is_same_work(a: Step, a_size: Int, b: Step, b_size: Int) -> Bool {
  match a {
    :cast_on(count) => b is :cast_on(other) and number(count, a_size) == number(other, b_size)
    :row(row) => b is :row(other)
      and row.kind == other.kind
      and are_same_parts(row.parts, a_size, other.parts, b_size)
    :repeat(repeat) => b is :repeat(other)
      and repeat.first == other.first
      and repeat.last == other.last
      and number(repeat.times, a_size) == number(other.times, b_size)
    else => is_note(a) and is_note(b)
  }
}

pub spec fn are_same_steps(a: [Step], a_size: Int, b: [Step], b_size: Int) -> Bool {
  a.size == b.size and every at, step in a { is_same_work(step, a_size, b[at], b_size) }
}

spec fn are_same_parts(a: [Part], a_size: Int, b: [Part], b_size: Int) -> Bool {
  a.size == b.size and every at, part in a { is_same_part(part, a_size, b[at], b_size) }
}

pub spec fn is_same_part(a: Part, a_size: Int, b: Part, b_size: Int) -> Bool {
  match a {
    :run(run) => b is :run(other)
      and written_out(run.motif, a_size) == written_out(other.motif, b_size)
      and number(run.times, a_size) == number(other.times, b_size)
    :fill(motif, leave) => b is :fill(other, other_leave)
      and written_out(motif, a_size) == written_out(other, b_size)
      and number(leave, a_size) == number(other_leave, b_size)
    :fill_to_marker(motif, leave) => b is :fill_to_marker(other, other_leave)
      and written_out(motif, a_size) == written_out(other, b_size)
      and number(leave, a_size) == number(other_leave, b_size)
    :hold(holder, count) => b is :hold(other, other_count)
      and holder == other
      and number(count, a_size) == number(other_count, b_size)
    :hold_to_marker(_) | :resume(_) | :marker(_) => a == b
  }
}

pub proof fn other_sizes_dont_matter(steps: [Step], at: Int, a: Step, b: Step, size: Int) {
  require 0 <= at < steps.size, are_alike(a, b, size)

  claim after_steps(steps.with_item_at(at, a), size) == after_steps(steps.with_item_at(at, b), size)

  steps_end_alike(steps.with_item_at(at, a), size, steps.with_item_at(at, b), size)
}

pub proof fn steps_end_alike(a: [Step], a_size: Int, b: [Step], b_size: Int) {
  require are_same_steps(a, a_size, b, b_size)

  claim after_steps(a, a_size) == after_steps(b, b_size)

  if a.size > 0 {
    last = a.size - 1
    steps_end_alike(a[..last], a_size, b[..last], b_size)
    if after_steps(a[..last], a_size) is some(start) {
      plain_steps_end_alike(start, a[last], a_size, b[last], b_size)
      if a[last] is :repeat(repeat) and repeat.last < last {
        (from, to) = (repeat.first, repeat.last + 1)
        passes_end_alike(
          start,
          a[..last][from..to],
          a_size,
          b[..last][from..to],
          b_size,
          number(repeat.times, a_size),
        )
      }
    }
  }
}

proof fn passes_end_alike(
  start: Needles,
  a: [Step],
  a_size: Int,
  b: [Step],
  b_size: Int,
  passes: Int,
) {
  require are_same_steps(a, a_size, b, b_size)

  claim after_passes(start, a, passes, a_size) == after_passes(start, b, passes, b_size)

  if passes > 0 {
    passes_end_alike(start, a, a_size, b, b_size, passes - 1)
    if after_passes(start, a, passes - 1, a_size) is some(middle) {
      blocks_end_alike(middle, a, a_size, b, b_size)
    }
  }
}

proof fn blocks_end_alike(start: Needles, a: [Step], a_size: Int, b: [Step], b_size: Int) {
  require are_same_steps(a, a_size, b, b_size)

  claim after_block(start, a, a_size) == after_block(start, b, b_size)

  if a.size > 0 {
    last = a.size - 1
    blocks_end_alike(start, a[..last], a_size, b[..last], b_size)
    if after_block(start, a[..last], a_size) is some(middle) {
      plain_steps_end_alike(middle, a[last], a_size, b[last], b_size)
    }
  }
}

proof fn plain_steps_end_alike(start: Needles, a: Step, a_size: Int, b: Step, b_size: Int) {
  require is_same_work(a, a_size, b, b_size)

  claim after_plain_step(start, a, a_size) == after_plain_step(start, b, b_size)

  if a is :row(row) and b is :row(other) {
    parts_end_alike(start, row.parts, a_size, other.parts, b_size)
  }
}

proof fn parts_end_alike(start: Needles, a: [Part], a_size: Int, b: [Part], b_size: Int) {
  require are_same_parts(a, a_size, b, b_size)

  claim after_parts(start, a, a_size) == after_parts(start, b, b_size)

  if a.size > 0 {
    parts_end_alike(start, a[..a.size - 1], a_size, b[..a.size - 1], b_size)
  }
}

pub proof fn runs_are_alike(a: [Run], a_size: Int, b: [Run], b_size: Int) {
  require a.size == b.size,
    every at, run in a { is_same_part(:run(run), a_size, :run(b[at]), b_size) }

  claim all_written_out(a, a_size) == all_written_out(b, b_size)

  if a.size > 0 {
    runs_are_alike(a[..a.size - 1], a_size, b[..a.size - 1], b_size)
  }
}
