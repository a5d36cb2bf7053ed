// Counts the loops of nested repeats.
import ./by_hand { all_written_out, made, made_before_marker, number, repeated, used, written_out }
import ./notation { Count, Loops, max_count, Motif, Run, Stitch }

// Returns none if the motif uses or makes more than `max_count` loops.
pub fn motif_loops(motif: Motif, size: Size) -> Loops? {
  // **Repeats.** The counts are those of the stitches written out one by one.
  spec stitches = written_out(motif, size)

  claim (result is none) == (used(stitches) > max_count or made(stitches) > max_count)
  claim if result is some(loops) {
    loops.uses == used(stitches) and loops.makes == made(stitches)
  }

  match motif {
    :stitch(stitch) => stitch.loops
    :group(runs) => {
      var total = Loops { uses: 0, makes: 0 }
      for at, run in runs {
        invariant total.uses == used(all_written_out(runs[..at], size))
        invariant total.makes == made(all_written_out(runs[..at], size))

        proof later_runs_only_add(runs, at + 1, size)
        times = run.times[size]
        if times == 0 { continue }  // This size leaves it out, however large it is.
        once = try motif_loops(run.motif, size)
        total.uses = try Count.of(total.uses + times * once.uses)
        total.makes = try Count.of(total.makes + times * once.makes)
      }

      total
    }
  }
}

// ## Where a marker falls

// The loops of a motif and of each run inside it. With these at hand, a large motif needn't be
// counted again for every marker and every level of brackets.
pub type Tally { once: Loops, inner: List<Tally> = [] }

pub fn Tally.new(motif: Motif, size: Size) -> Tally {
  claim is_tally_of(result, motif, size)

  once = motif_loops(motif, size) else panic("a motif that's worked has been counted")
  :group(runs) = motif else return Tally { once }
  var inner = List<Tally>()
  for at, run in runs {
    invariant inner.size == at and every i in 0..at {
      number(runs[i].times, size) == 0 or is_tally_of(inner[i], runs[i].motif, size)
    }

    inner.push(if run.times[size] == 0 { left_out } else { Tally(run.motif, size) })
  }

  Tally { once, inner }
}

pub spec fn is_tally_of(tally: Tally, motif: Motif, size: Int) -> Bool {
  stitches = written_out(motif, size)
  if tally.once.uses != used(stitches) or tally.once.makes != made(stitches) { return false }
  :group(runs) = motif else return true
  tally.inner.size == runs.size and every at, run in runs {
    number(run.times, size) == 0 or is_tally_of(tally.inner[at], run.motif, size)
  }
}

const left_out = Tally { once: Loops { uses: 0, makes: 0 } }

// The motif is repeated past a marker that has this many loops before it. Returns how many are made
// before the marker is slipped, or none if one stitch would take loops from both sides of it.
pub fn Tally.made_before(self, motif: Motif, size: Size, loops: Size) -> Size? {
  proved require is_tally_of(self, motif, size)

  claim result == made_in_passes(written_out(motif, size), loops)

  var count = loops / @once.uses * @once.makes, rest = loops % @once.uses
  :group(runs) = motif else return if rest == 0 { count } else { none }
  for at, run in runs {
    invariant rest == loops % @once.uses - used(all_written_out(runs[..at], size))
    invariant count == loops / @once.uses * @once.makes + made(all_written_out(runs[..at], size))

    times = run.times[size]
    inner = @inner[at]
    if rest < times * inner.once.uses {
      proof marker_in_run(runs, at, size, rest)
      return count + try inner.made_before(run.motif, size, rest)
    }

    rest -= times * inner.once.uses
    count += times * inner.once.makes
  }

  panic("a motif's runs use all of its loops")
}

// What `made_before_marker` comes to, when these stitches are worked over and over.
pub spec fn made_in_passes(once: [Stitch], loops: Int) -> Int? {
  if used(once) == 0 { return none }
  loops / used(once) * made(once) + try made_before_marker(once, loops % used(once))
}

pub proof fn marker_in_repeat(once: [Stitch], times: Int, loops: Int) {
  require times >= 0, 0 <= loops < times * used(once)

  claim made_before_marker(repeated(once, times), loops) == made_in_passes(once, loops)

  marker_in_join(repeated(once, times - 1), once, loops)
  if loops < (times - 1) * used(once) { marker_in_repeat(once, times - 1, loops) }
}

proof fn marker_in_run(runs: [Run], at: Int, size: Int, rest: Int) {
  require 0 <= at < runs.size
  require 0 <= rest < number(runs[at].times, size) * used(written_out(runs[at].motif, size))

  spec earlier = all_written_out(runs[..at], size)
  spec once = written_out(runs[at].motif, size)

  claim made_before_marker(all_written_out(runs, size), used(earlier) + rest)
    == plus(made(earlier), made_in_passes(once, rest))

  last = runs.size - 1
  added = repeated(written_out(runs[last].motif, size), number(runs[last].times, size))
  later_runs_only_add(runs, at + 1, size)
  marker_in_join(all_written_out(runs[..last], size), added, used(earlier) + rest)
  if at == last {
    marker_in_repeat(once, number(runs[at].times, size), rest)
  } else {
    later_runs_only_add(runs[..last], at + 1, size)
    marker_in_run(runs[..last], at, size, rest)
  }
}

proof fn marker_in_join(a: [Stitch], b: [Stitch], loops: Int) {
  require 0 <= loops < used(a) + used(b)

  claim made_before_marker(a + b, loops)
    == if loops < used(a) {
      made_before_marker(a, loops)
    } else {
      plus(made(a), made_before_marker(b, loops - used(a)))
    }

  if b.size > 0 {
    earlier = b[..b.size - 1]
    if loops < used(a) + used(earlier) { marker_in_join(a, earlier, loops) }
  }
}

spec fn plus(a: Int, b: Int?) -> Int? { a + try b }

proof fn later_runs_only_add(runs: [Run], count: Int, size: Int) {
  require 0 <= count <= runs.size

  claim used(all_written_out(runs[..count], size)) <= used(all_written_out(runs, size))
  claim made(all_written_out(runs[..count], size)) <= made(all_written_out(runs, size))
}
