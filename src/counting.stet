// Counts the loops of nested repeats.
import ./by_hand { all_written_out, made, used, written_out }
import ./notation { Count, Loops, max_count, Motif, Run }

// Returns none if the motif uses or makes more than `max_count` loops.
pub fn motif_loops(motif: Motif, size: Size) -> Loops? {
  // **Repeats.** The counts are those of the stitches written out one by one.
  spec stitches = written_out(motif, size)

  claim (result is none) == (used(stitches) > max_count or made(stitches) > max_count)
  claim if result is some(loops) {
    loops.uses == used(stitches) and loops.makes == made(stitches)
  }

  match motif {
    :stitch(stitch) => stitch.loops
    :group(runs) => {
      var total = Loops { uses: 0, makes: 0 }
      for at, run in runs {
        invariant total.uses == used(all_written_out(runs[..at], size))
        invariant total.makes == made(all_written_out(runs[..at], size))

        proof later_runs_only_add(runs, at + 1, size)
        times = run.times[size]
        if times == 0 { continue }  // This size leaves it out, however large it is.
        once = try motif_loops(run.motif, size)
        total.uses = try Count.of(total.uses + times * once.uses)
        total.makes = try Count.of(total.makes + times * once.makes)
      }

      total
    }
  }
}

// ## Where a marker falls

// The loops of a motif and of each run inside it. With these at hand, a large motif needn't be
// counted again for every marker and every level of brackets.
pub type Tally { once: Loops, inner: List<Tally> = [] }

pub fn Tally.new(motif: Motif, size: Size) -> Tally {
  once = motif_loops(motif, size) else panic("a motif that's worked has been counted")
  :group(runs) = motif else return Tally { once }
  var inner = List<Tally>()
  for run in runs {
    inner.push(if run.times[size] == 0 { left_out } else { Tally(run.motif, size) })
  }

  Tally { once, inner }
}

const left_out = Tally { once: Loops { uses: 0, makes: 0 } }

// The motif is repeated past a marker that has this many loops before it. Returns how many are made
// before the marker is slipped, or none if one stitch would take loops from both sides of it.
pub fn Tally.made_before(self, motif: Motif, size: Size, loops: Size) -> Size? {
  var count = loops / @once.uses * @once.makes, rest = loops % @once.uses
  :group(runs) = motif else return if rest == 0 { count } else { none }
  for at, run in runs {
    times = run.times[size]
    inner = @inner[at]
    if rest < times * inner.once.uses {
      return count + try inner.made_before(run.motif, size, rest)
    }

    rest -= times * inner.once.uses
    count += times * inner.once.makes
  }

  panic("a motif's runs use all of its loops")
}

proof fn later_runs_only_add(runs: [Run], count: Int, size: Int) {
  require 0 <= count <= runs.size

  claim used(all_written_out(runs[..count], size)) <= used(all_written_out(runs, size))
  claim made(all_written_out(runs[..count], size)) <= made(all_written_out(runs, size))
}
