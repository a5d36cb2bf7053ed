// The live stitches of one size, and what a row does to them.
import ./by_hand {
  after_hold, after_part, after_parts, after_passing, after_row, after_stitches, after_turning,
  all_loops, as_stitch, knitted, made, repeated, set_aside, used, written_out,
}
import ./counting { motif_loops, Tally }
import ./markers { Markers, max_markers }
import ./notation { Count, Loops, max_count, Motif, Numbers, Part, Row, RowKind }
import ./sections { marker_count, sts_before }

pub const max_holders = 50

pub data Holder { name: Text, count: Count }

pub data Needles {
  ahead: Count = 0,   // on the left needle, and so available
  behind: Count = 0,  // on the right needle, which between rows is empty unless the last was short
  held: List<Holder> = [],
  markers: Markers = Markers {},
} where ahead + behind <= max_count and held.size <= max_holders

// What an open repeat works toward: the end of the row, or the first marker on the left needle.
pub type Goal = end | marker

pub type Problem =
  | missing(Int)                              // The row needs this many more stitches.
  | left_over(Count)                          // A full row stops this far from the end.
  | uneven(goal: Goal, span: Int, unit: Int)  // An open repeat doesn't divide its span.
  | endless(Goal)                             // An open repeat uses no stitches.
  | no_stitches                               // A row has nothing to work on.
  | holder_in_use(Text)
  | not_held(Text)
  | too_many_stitches
  | too_many_holders
  | no_marker                     // The left needle has none.
  | short_of_marker(Count)        // It can't be slipped or removed with this many before it.
  | stitch_across(beyond: Count)  // The marker has this many stitches beyond it.
  | hold_across(beyond: Count)
  | too_many_markers
  | marker_too_near(has: Count, leave: Count)  // A repeat can't stop that far before the marker.

pub fn Needles.live(self) -> Count { @ahead + @behind }

// The live stitches on each side of each marker, in the direction that the next row goes.
pub fn Needles.sections(self) -> List<Count> {
  // **Her own sections.** There's one count for each stretch between her markers and the edges.
  claim result.size == marker_count(self) + 1
  claim every at, count in result { count == sts_before(self, at) - sts_before(self, at - 1) }

  ends = @markers.right + @markers.left.reversed().map(beyond => @live() - beyond) + [@live()]
  List.filled_by(ends.size, at => ends[at] - if at == 0 { 0 } else { ends[at - 1] })
}

pub fn Needles.cast_on(edit self, count: Count) { @set(@ahead + count, @behind) }

// After a failure the needles are partway through the row, so discard them.
pub fn Needles.work_row(edit self, row: Row, size: Size) {
  claim succeeds == (after_row(old self, row, size) is not none)
  claim if succeeds { after_row(old self, row, size) == self }

  spec stitches = knitted(old self, row.parts, size)

  // **Exact rows.** A full row works each available stitch or sets it aside, and no more.
  claim if succeeds and row.kind is not :short {
    used(stitches) + set_aside(self) == old @ahead + set_aside(old self) and @behind == 0
  }

  // **No lost loops.** Loops come and go only by being made and used.
  claim if succeeds {
    all_loops(self) == all_loops(old self) - used(stitches) + made(stitches)
  }

  proof loops_add_up(self, row.parts, size)
  has_stitches = @live() > 0 or row.parts.any(part => part is :resume(_))
  for at, part in row.parts {
    invariant after_parts(old self, row.parts[..at], size) == self

    proof stays_stuck(old self, row.parts, at + 1, size)
    @work_part(part, size) catch :missing(_) {
      fail Problem.missing(fewest_needed(row.parts[at..], size) - @ahead)
    }
  }

  if row.kind is not :short and @ahead > 0 { fail Problem.left_over(@ahead) }
  if not has_stitches and @live() == 0 { fail Problem.no_stitches }
  if @markers.count() > 0 { @turn_markers(row.kind) }
  @set(@behind, @ahead)  // The needles change hands.
}

// Leaves the markers as the next row will find them.
fn Needles.turn_markers(edit self, kind: RowKind) {
  proved require kind is :short or @ahead == 0

  claim after_turning(old self, kind) == @markers
  claim self == Needles { ..old self, markers: @markers }

  if @live() == 0 { @markers = Markers {} }
  if kind is not :short {
    spec all = @markers.right + @markers.left.map(_ => @behind)
    while not @markers.left.is_empty() {
      invariant every at, before in all { before == (@markers.right.get(at) else @behind) }

      @markers.slip(@behind)
    }
  }

  if kind is :round { @markers.start_round(@behind) } else { @markers.turn() }
}

fn Needles.work_part(edit self, part: Part, size: Size) {
  claim succeeds == (after_part(old self, part, size) is not none)
  claim if succeeds { after_part(old self, part, size) == self }

  match part {
    :run(run) => {
      times = run.times[size]
      if times == 0 { return }
      once = motif_loops(run.motif, size) else fail Problem.too_many_stitches
      @work_motif(run.motif, once, times, size)
    }
    :fill(motif, leave) => @fill(motif, :end, leave, size)
    :fill_to_marker(motif, leave) => @fill(motif, :marker, leave, size)
    :hold(name, count) => @hold(name, count[size])
    :hold_to_marker(name) => @hold(name, @before_marker())
    :resume(name) => {
      at = @held.find_where(holder => holder.name == name) else fail Problem.not_held(name)
      @set(@ahead + @held[at].count, @behind)
      _ = @held.remove(at)
    }
    :marker(:place) => {
      if @markers.count() == max_markers { fail Problem.too_many_markers }
      @markers.right.push(@behind)
    }
    :marker(:slip) => {
      @check_at_marker()
      @markers.slip(@behind)
    }
    :marker(:remove) => {
      @check_at_marker()
      _ = @markers.left.pop()
    }
  }
}

// Works an open repeat, which stops `leave` stitches before its goal.
inline fn Needles.fill(edit self, motif: Motif, goal: Goal, leave: Numbers, size: Size) {
  before = if goal is :marker { @before_marker() } else { @ahead }
  once = motif_loops(motif, size) else fail Problem.too_many_stitches
  span = before - leave[size]
  if once.uses == 0 { fail Problem.endless(goal) }
  if span < 0 {
    fail if goal is :marker {
      Problem.marker_too_near(before, leave[size])
    } else {
      Problem.missing(-span)
    }
  }

  if span % once.uses != 0 { fail Problem.uneven(goal, span, once.uses) }
  @work_motif(motif, once, span / once.uses, size)
}

// Works a motif whose loops are `once`, and slips the markers that it passes.
inline fn Needles.work_motif(edit self, motif: Motif, once: Loops, times: Count, size: Size) {
  proved require once.uses == used(written_out(motif, size))
  proved require once.makes == made(written_out(motif, size))

  spec end = after_stitches(old self, repeated(written_out(motif, size), times))

  claim succeeds == (end is not none)
  claim if succeeds { end == self }

  (ahead, behind) = (@ahead, @behind)
  @set(ahead - times * once.uses, behind + times * once.makes)
  if @has_passed_marker() { @slip_passed(motif, proof_only(times), size, ahead, behind) }
}

// The needles had `ahead` and `behind` stitches before the motif was worked.
fn Needles.slip_passed(
  edit self,
  motif: Motif,
  times: ProofOnly<Count>,
  size: Size,
  ahead: Count,
  behind: Count,
) {
  spec stitches = repeated(written_out(motif, size), times)

  proved require @ahead == ahead - used(stitches)

  spec end = after_passing(old @markers, ahead, behind, stitches)

  claim succeeds == (end is not none)
  claim if succeeds {
    end == @markers and self == Needles { ..old self, markers: @markers }
  }

  tally = Tally(motif, size)
  while @has_passed_marker() {
    invariant after_passing(@markers, ahead, behind, stitches) == end

    beyond = @beyond_marker()
    before: Count = ahead - beyond
    proof counting.marker_in_repeat(written_out(motif, size), times, before)
    count = tally.made_before(motif, size, before) else fail Problem.stitch_across(beyond)
    @markers.slip(behind + count)
  }
}

fn Needles.has_passed_marker(self) -> Bool {
  @markers.left.last() is some(beyond) and beyond > @ahead
}

fn Needles.hold(edit self, name: Text, count: Count) {
  claim succeeds == (after_hold(old self, name, count) is not none)
  claim if succeeds { after_hold(old self, name, count) == self }

  if @held.any(holder => holder.name == name) { fail Problem.holder_in_use(name) }
  if @held.size == max_holders { fail Problem.too_many_holders }
  ahead = @ahead
  @set(ahead - count, @behind)
  while @has_passed_marker() {
    invariant after_passing(@markers, ahead, @behind, [as_stitch(count)])
      == after_passing(old @markers, ahead, @behind, [as_stitch(count)])

    before: Count = ahead - @beyond_marker()
    if before > 0 { fail Problem.hold_across(@beyond_marker()) }
    @markers.slip(@behind)
  }

  @held.push(Holder { name, count })
}

// How many stitches lie beyond the first marker on the left needle.
fn Needles.beyond_marker(self) -> Count { @markers.left.last() else fail Problem.no_marker }

fn Needles.before_marker(self) -> Count { @ahead - @beyond_marker() }

fn Needles.check_at_marker(self) {
  if @before_marker() > 0 { fail Problem.short_of_marker(@before_marker()) }
}

fn Needles.set(edit self, ahead: Int, behind: Size) {
  if ahead < 0 { fail Problem.missing(-ahead) }
  if ahead + behind > max_count { fail Problem.too_many_stitches }
  self = Needles { ..self, ahead, behind }
}

// How many stitches these instructions need, up to the next one that takes some back from a holder.
fn fewest_needed(parts: [Part], size: Size) -> Int {
  var needed = 0
  for part in reverse parts {
    match part {
      :run(run) if run.times[size] == 0 => {}
      :run(run) => {
        once = motif_loops(run.motif, size) else fail Problem.too_many_stitches
        needed += run.times[size] * once.uses
      }
      :fill(_, leave) | :fill_to_marker(_, leave) => needed = max(needed, leave[size])
      :hold(_, count) => needed += count[size]
      :resume(_) => needed = 0
      :marker(_) | :hold_to_marker(_) => {}
    }
  }

  needed
}

proof fn stays_stuck(start: Needles, parts: [Part], count: Int, size: Int) {
  require 0 <= count <= parts.size

  claim if after_parts(start, parts[..count], size) is none {
    after_parts(start, parts, size) is none
  }
}

proof fn loops_add_up(start: Needles, parts: [Part], size: Int) {
  claim if after_parts(start, parts, size) is some(end) {
    end.ahead + set_aside(end) + used(knitted(start, parts, size)) == start.ahead + set_aside(start)
      and end.behind == start.behind + made(knitted(start, parts, size))
  }
}
