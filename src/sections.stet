// Proves that no stitch crosses a marker. It's stated by how many stitches lie before each marker,
// whichever needle they're on, so a section is the difference of two of those. None of this is
// built.
import ./by_hand {
  after_block, after_part, after_parts, after_passes, after_passing, after_plain_step, after_row,
  after_steps, as_stitch, made, made_before_marker, number, slipped, stitches_of, used,
}
import ./markers { Markers }
import ./needles { Needles }
import ./notation { Count, Numbers, Part, Row, Step, Stitch }

pub spec fn marker_count(work: Needles) -> Int { work.markers.left.size + work.markers.right.size }

// How many live stitches lie before a marker. Markers count from 0, in the direction of the work,
// and the edges stand for one before the first and one after the last.
pub spec fn sts_before(work: Needles, marker: Int) -> Int {
  if marker < 0 { return 0 }
  if marker < work.markers.right.size { return work.markers.right[marker] }
  work.ahead + work.behind - (work.markers.left.get(marker_count(work) - 1 - marker) else 0)
}

// Every marker is among its needle's stitches, and none has overtaken another.
pub spec fn is_orderly(work: Needles) -> Bool {
  rises_to(work.markers.left, work.ahead) and rises_to(work.markers.right, work.behind)
}

spec fn rises_to(markers: [Count], most: Int) -> Bool {
  every i in 0..markers.size {
    markers[i] <= most and every j in 0..i { markers[j] <= markers[i] }
  }
}

// ## What may change a section

// The stitches are divided at each marker on the left needle, with none on both sides. What lies
// before the marker changes by just the first lot.
spec fn are_worked_in_place(start: Needles, stitches: [Stitch], end: Needles) -> Bool {
  marker_count(end) == marker_count(start) and every marker in 0..marker_count(start) {
    change = sts_before(end, marker) - sts_before(start, marker)
    if marker < start.markers.right.size {
      change == 0
    } else {
      is_divided(stitches, sts_before(start, marker) - start.behind, change)
    }
  }
}

spec fn is_divided(stitches: [Stitch], loops: Int, change: Int) -> Bool {
  (used(stitches) <= loops and change == made(stitches) - used(stitches))
    or any cut in 0..stitches.size {
      used(stitches[..cut]) == loops and change == made(stitches[..cut]) - loops
    }
}

// Only the section at the tip of the left needle grows.
spec fn grows_at_tip(start: Needles, end: Needles) -> Bool {
  marker_count(end) == marker_count(start) and every marker in 0..marker_count(start) {
    added = if marker < start.markers.right.size { 0 } else { end.ahead - start.ahead }
    sts_before(end, marker) == sts_before(start, marker) + added
  }
}

// `more` has another marker between the needles' tips, and is otherwise the same.
spec fn is_split(fewer: Needles, more: Needles) -> Bool {
  extra = fewer.markers.right.size
  marker_count(more) == marker_count(fewer) + 1
    and sts_before(more, extra) == fewer.behind
    and every marker in 0..=marker_count(fewer) {
      sts_before(more, if marker < extra { marker } else { marker + 1 })
        == sts_before(fewer, marker)
    }
}

// **No stitch crosses a marker.**
pub proof fn instruction_stays_in_its_sections(start: Needles, part: Part, size: Int) {
  require is_orderly(start)

  claim if after_part(start, part, size) is some(end) {
    is_orderly(end) and match part {
      :run(_) | :fill(_, _) | :fill_to_marker(_, _) | :marker(:slip) =>
        are_worked_in_place(start, stitches_of(start, part, size), end)
      :hold(_, _) | :hold_to_marker(_) => end.ahead <= start.ahead
        and are_worked_in_place(start, [as_stitch(start.ahead - end.ahead)], end)
      :resume(_) => grows_at_tip(start, end)
      :marker(:place) => is_split(start, end)
      :marker(:remove) => is_split(end, start)
    }
  }

  if after_part(start, part, size) is some(end) {
    match part {
      :run(_) | :fill(_, _) | :fill_to_marker(_, _) =>
        stitches_stay_in_place(start, stitches_of(start, part, size), end)
      :hold(_, _) | :hold_to_marker(_) =>
        stitches_stay_in_place(start, [as_stitch(start.ahead - end.ahead)], end)
      :resume(_) | :marker(_) => {}
    }
  }
}

pub proof fn cast_on_stays_in_its_section(start: Needles, count: Numbers, size: Int) {
  claim if after_plain_step(start, :cast_on(count), size) is some(end) { grows_at_tip(start, end) }
}

// A round leaves its sections in the same order, and any other row in the opposite order. Markers
// come off only when there are no live stitches.
pub proof fn turning_changes_no_section(start: Needles, row: Row, size: Int) {
  require is_orderly(start)

  claim if after_row(start, row, size) is some(next) {
    after_parts(start, row.parts, size) is some(end)
      and is_orderly(next)
      and is_turned(end, next, row.kind is :round)
  }

  parts_stay_orderly(start, row.parts, size)
}

spec fn is_turned(end: Needles, next: Needles, is_round: Bool) -> Bool {
  live = end.ahead + end.behind
  count = marker_count(next)
  count == (if live == 0 { 0 } else { marker_count(end) }) and every marker in 0..count {
    sts_before(next, marker)
      == if is_round { sts_before(end, marker) } else { live - sts_before(end, count - 1 - marker) }
  }
}

// The claims above assume orderly needles, which are the only kind that steps lead to.
pub proof fn steps_stay_orderly(steps: [Step], size: Int) {
  claim if after_steps(steps, size) is some(end) { is_orderly(end) }

  if steps.last() is some(last) {
    earlier = steps[..steps.size - 1]
    steps_stay_orderly(earlier, size)
    if after_steps(earlier, size) is some(start) {
      if last is :row(row) { turning_changes_no_section(start, row, size) }
      if last is :repeat(repeat) and repeat.last < earlier.size {
        passes_stay_orderly(
          start,
          earlier[repeat.first..repeat.last + 1],
          number(repeat.times, size),
          size,
        )
      }
    }
  }
}

// ## Lemmas

proof fn passes_stay_orderly(start: Needles, block: [Step], passes: Int, size: Int) {
  require is_orderly(start)

  claim if after_passes(start, block, passes, size) is some(end) { is_orderly(end) }

  if passes > 0 {
    passes_stay_orderly(start, block, passes - 1, size)
    if after_passes(start, block, passes - 1, size) is some(middle) {
      block_stays_orderly(middle, block, size)
    }
  }
}

proof fn block_stays_orderly(start: Needles, block: [Step], size: Int) {
  require is_orderly(start)

  claim if after_block(start, block, size) is some(end) { is_orderly(end) }

  if block.last() is some(last) {
    block_stays_orderly(start, block[..block.size - 1], size)
    if after_block(start, block[..block.size - 1], size) is some(middle) and last is :row(row) {
      turning_changes_no_section(middle, row, size)
    }
  }
}

proof fn parts_stay_orderly(start: Needles, parts: [Part], size: Int) {
  require is_orderly(start)

  claim if after_parts(start, parts, size) is some(end) { is_orderly(end) }

  if parts.last() is some(last) {
    parts_stay_orderly(start, parts[..parts.size - 1], size)
    if after_parts(start, parts[..parts.size - 1], size) is some(middle) {
      instruction_stays_in_its_sections(middle, last, size)
    }
  }
}

proof fn stitches_stay_in_place(start: Needles, stitches: [Stitch], end: Needles) {
  require is_orderly(start)
  require after_passing(start.markers, start.ahead, start.behind, stitches) == end.markers
  require end.ahead == start.ahead - used(stitches), end.behind == start.behind + made(stitches)

  claim is_orderly(end) and are_worked_in_place(start, stitches, end)

  what_passing_does(start.markers, start.ahead, start.behind, stitches, end.markers)
  prove every marker in start.markers.right.size..end.markers.right.size {
    is_divided(
      stitches,
      sts_before(start, marker) - start.behind,
      sts_before(end, marker) - sts_before(start, marker),
    )
  } by {
    slipping_divides(stitches, sts_before(start, marker) - start.behind)
  }

  prove every i in start.markers.right.size..end.markers.right.size {
    every j in start.markers.right.size..i { end.markers.right[j] <= end.markers.right[i] }
  }
}

proof fn what_passing_does(
  start: Markers,
  ahead: Int,
  behind: Int,
  stitches: [Stitch],
  end: Markers,
) {
  decreases start.left.size
  require rises_to(start.left, ahead), after_passing(start, ahead, behind, stitches) == end

  spec count = start.left.size + start.right.size

  claim end.left.size + end.right.size == count and end.right.size >= start.right.size
  claim every i, beyond in end.left { beyond == start.left[i] and beyond <= ahead - used(stitches) }
  claim every i, before in end.right {
    if i < start.right.size {
      before == start.right[i]
    } else {
      made_before_marker(stitches, ahead - start.left[count - 1 - i]) == before - behind
    }
  }

  if start.left.last() is some(beyond)
      and ahead - beyond < used(stitches)
      and made_before_marker(stitches, ahead - beyond) is some(made_first)
      and slipped(start, behind + made_first) is some(next) {
    what_passing_does(next, ahead, behind, stitches, end)
  }
}

proof fn slipping_divides(stitches: [Stitch], loops: Int) {
  claim if made_before_marker(stitches, loops) is some(count) {
    any cut in 0..stitches.size {
      used(stitches[..cut]) == loops and made(stitches[..cut]) == count
    }
  }
}
