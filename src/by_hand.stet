// What a pattern means to someone who knits it. The other modules' claims are stated in these
// terms. None of this is built, and it shares no function with the code that it judges.
import ./markers { Markers, max_markers }
import ./needles { Holder, Needles }
import ./notation {
  Count, Loops, MarkerAction, max_count, Motif, Numbers, Part, Row, RowKind, Run, Step, Stitch,
}

pub spec fn number(numbers: Numbers, size: Int) -> Int {
  claim 0 <= result <= max_count

  numbers.get(size) else 0
}

// ## Repeats

// The stitches of a motif one by one, with every repeat written out.
pub spec fn written_out(motif: Motif, size: Int) -> [Stitch] {
  match motif {
    :stitch(stitch) => [stitch]
    :group(runs) => all_written_out(runs, size)
  }
}

pub spec fn all_written_out(runs: [Run], size: Int) -> [Stitch] {
  if runs.size == 0 { return [] }
  last = runs[runs.size - 1]
  all_written_out(runs[..runs.size - 1], size)
    + repeated(written_out(last.motif, size), number(last.times, size))
}

pub spec fn repeated(stitches: [Stitch], times: Int) -> [Stitch] {
  claim if times >= 0 { used(result) == times * used(stitches) }
  claim if times >= 0 { made(result) == times * made(stitches) }

  if times <= 0 { [] } else { repeated(stitches, times - 1) + stitches }
}

pub spec fn used(stitches: [Stitch]) -> Int {
  claim result >= 0

  stitches.sum(stitch => stitch.loops.uses)
}

pub spec fn made(stitches: [Stitch]) -> Int {
  claim result >= 0

  stitches.sum(stitch => stitch.loops.makes)
}

// ## Markers

// A marker has this many loops before it, and is slipped when one of the stitches needs the next.
// This is how many loops have been made by then, or none if that stitch has loops on both sides.
pub spec fn made_before_marker(stitches: [Stitch], loops: Int) -> Int? {
  claim if result is some(count) { 0 <= count <= made(stitches) }

  if stitches.size == 0 { return none }
  earlier = stitches[..stitches.size - 1]
  if used(earlier) > loops { return made_before_marker(earlier, loops) }
  if used(earlier) == loops { made(earlier) } else { none }
}

// The markers once she has worked these stitches, from needles that had `ahead` and `behind`.
pub spec fn after_passing(start: Markers, ahead: Int, behind: Int, stitches: [Stitch]) -> Markers? {
  decreases start.left.size

  beyond = start.left.last() else return start
  if not (0 <= ahead - beyond < used(stitches)) { return start }
  count = try made_before_marker(stitches, ahead - beyond)
  after_passing(try slipped(start, behind + count), ahead, behind, stitches)
}

pub spec fn slipped(start: Markers, behind: Int) -> Markers? {
  if start.left.is_empty() or not (0 <= behind <= max_count) { return none }
  Markers { left: start.left[..start.left.size - 1], right: start.right + [behind] }
}

// To a marker, a hold is like one stitch that uses all of its loops and makes none.
pub spec fn as_stitch(count: Count) -> Stitch {
  Stitch { name: "hold", loops: Loops { uses: count, makes: 0 } }
}

// The markers as the next row finds them, when this one has come to `end`.
pub spec fn after_turning(end: Needles, kind: RowKind) -> Markers? {
  if end.ahead + end.behind == 0 { return Markers {} }
  if kind is :short {
    return Markers { left: end.markers.right, right: end.markers.left }
  }

  all = end.markers.right + end.markers.left.map(_ => end.behind)
  if kind is :row { return Markers { left: all } }
  if all.any(before => before > end.behind) { return none }
  Markers { left: all.reversed().map(before => end.behind - before) }
}

// ## Rows
// Each `after_` function is none if the knitter would be stuck.

// The stitches that she works for one instruction.
pub spec fn stitches_of(start: Needles, part: Part, size: Int) -> [Stitch] {
  match part {
    :run(run) => repeated(written_out(run.motif, size), number(run.times, size))
    :fill(motif, _) | :fill_to_marker(motif, _) => {
      once = written_out(motif, size)
      stop = stop_of(start, part, size) else return []
      if used(once) == 0 { return [] }
      repeated(once, (start.ahead - stop) / used(once))
    }
    :hold(_, _) | :hold_to_marker(_) | :resume(_) | :marker(_) => []
  }
}

// How many stitches an open repeat has to leave on the left needle.
pub spec fn stop_of(start: Needles, part: Part, size: Int) -> Int? {
  match part {
    :fill(_, leave) => number(leave, size)
    :fill_to_marker(_, leave) => number(leave, size) + try start.markers.left.last()
    else => none
  }
}

pub spec fn after_part(start: Needles, part: Part, size: Int) -> Needles? {
  stitches = stitches_of(start, part, size)
  match part {
    :run(_) => after_stitches(start, stitches)
    :fill(motif, _) | :fill_to_marker(motif, _) => {
      once = written_out(motif, size)
      if not (1 <= used(once) <= max_count and made(once) <= max_count) { return none }
      if stop_of(start, part, size) != start.ahead - used(stitches) { return none }
      after_stitches(start, stitches)
    }
    :hold(name, counts) => after_hold(start, name, number(counts, size))
    :hold_to_marker(name) => after_hold(start, name, start.ahead - try start.markers.left.last())
    :resume(name) => {
      at = try start.held.find_where(holder => holder.name == name)
      needles_with(
        start.ahead + start.held[at].count,
        start.behind,
        start.held.without(at),
        start.markers,
      )
    }
    :marker(action) =>
      needles_with(start.ahead, start.behind, start.held, try after_action(start, action))
  }
}

pub spec fn after_stitches(start: Needles, stitches: [Stitch]) -> Needles? {
  markers = try after_passing(start.markers, start.ahead, start.behind, stitches)
  needles_with(start.ahead - used(stitches), start.behind + made(stitches), start.held, markers)
}

pub spec fn after_hold(start: Needles, name: Text, count: Int) -> Needles? {
  if not (0 <= count <= start.ahead) or start.held.any(holder => holder.name == name) {
    return none
  }

  markers = try after_passing(start.markers, start.ahead, start.behind, [as_stitch(count)])
  needles_with(start.ahead - count, start.behind, start.held + [Holder { name, count }], markers)
}

pub spec fn after_action(start: Needles, action: MarkerAction) -> Markers? {
  Markers { left, right } = start.markers
  is_at_marker = left.last() == start.ahead
  match action {
    :place if left.size + right.size < max_markers => Markers {
      left,
      right: right + [start.behind],
    }
    :slip if is_at_marker => slipped(start.markers, start.behind)
    :remove if is_at_marker => Markers { left: left[..left.size - 1], right }
    else => none
  }
}

pub spec fn needles_with(ahead: Int, behind: Int, held: [Holder], markers: Markers) -> Needles? {
  if ahead < 0 or behind < 0 or ahead + behind > max_count or held.size > needles.max_holders {
    return none
  }

  Needles { ahead, behind, held, markers }
}

pub spec fn after_parts(start: Needles, parts: [Part], size: Int) -> Needles? {
  last = parts.last() else return start
  after_part(try after_parts(start, parts[..parts.size - 1], size), last, size)
}

pub spec fn after_row(start: Needles, row: Row, size: Int) -> Needles? {
  end = try after_parts(start, row.parts, size)
  if row.kind is not :short and end.ahead != 0 { return none }
  is_bare = start.ahead + start.behind == 0 and end.ahead + end.behind == 0
  if is_bare and not row.parts.any(part => part is :resume(_)) { return none }
  needles_with(end.behind, end.ahead, end.held, try after_turning(end, row.kind))
}

// All the stitches that she works for these instructions, one by one.
pub spec fn knitted(start: Needles, parts: [Part], size: Int) -> [Stitch] {
  last = parts.last() else return []
  earlier = parts[..parts.size - 1]
  middle = after_parts(start, earlier, size) else return []
  knitted(start, earlier, size) + stitches_of(middle, last, size)
}

pub spec fn set_aside(work: Needles) -> Int { work.held.sum(holder => holder.count) }

pub spec fn all_loops(work: Needles) -> Int { work.ahead + work.behind + set_aside(work) }

// ## Pieces

pub spec fn is_note(step: Step) -> Bool { step is :note(_) | :whole_note(_) }

// This is for the steps that a repeat covers, which aren't repeats themselves.
pub spec fn after_plain_step(start: Needles, step: Step, size: Int) -> Needles? {
  match step {
    :cast_on(count) =>
      needles_with(start.ahead + number(count, size), start.behind, start.held, start.markers)
    :row(row) => after_row(start, row, size)
    _ if is_note(step) => start
    else => none
  }
}

pub spec fn after_block(start: Needles, block: [Step], size: Int) -> Needles? {
  last = block.last() else return start
  after_plain_step(try after_block(start, block[..block.size - 1], size), last, size)
}

pub spec fn after_passes(start: Needles, block: [Step], passes: Int, size: Int) -> Needles? {
  if passes <= 0 { return start }
  after_block(try after_passes(start, block, passes - 1, size), block, size)
}

pub spec fn after_step(start: Needles, earlier: [Step], step: Step, size: Int) -> Needles? {
  :repeat(repeat) = step else return after_plain_step(start, step, size)
  if repeat.last >= earlier.size { return none }
  after_passes(start, earlier[repeat.first..repeat.last + 1], number(repeat.times, size), size)
}

pub spec fn after_steps(steps: [Step], size: Int) -> Needles? {
  last = steps.last() else return Needles {}
  earlier = steps[..steps.size - 1]
  after_step(try after_steps(earlier, size), earlier, last, size)
}

pub spec fn fits(steps: [Step], size_count: Int) -> Bool {
  every size in 0..size_count { after_steps(steps, size) is not none }
}

pub spec fn leaves_nothing_aside(steps: [Step], size_count: Int) -> Bool {
  every size in 0..size_count {
    after_steps(steps, size) is some(end) and set_aside(end) == 0
  }
}
