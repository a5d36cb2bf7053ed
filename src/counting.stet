// Counts the loops of nested repeats.
import ./by_hand { all_written_out, made, used, written_out }
import ./notation { Count, Loops, max_count, Motif, Run }

// Returns none if the motif uses or makes more than `max_count` loops.
pub fn motif_loops(motif: Motif, size: Size) -> Loops? {
  // **Repeats.** The counts are those of the stitches written out one by one.
  spec stitches = written_out(motif, size)

  claim (result is none) == (used(stitches) > max_count or made(stitches) > max_count)
  claim if result is some(loops) {
    loops.uses == used(stitches) and loops.makes == made(stitches)
  }

  match motif {
    :stitch(stitch) => stitch.loops
    :group(runs) => {
      var total = Loops { uses: 0, makes: 0 }
      for at, run in runs {
        invariant total.uses == used(all_written_out(runs[..at], size))
        invariant total.makes == made(all_written_out(runs[..at], size))

        proof later_runs_only_add(runs, at + 1, size)
        times = run.times[size]
        if times == 0 { continue }  // This size leaves it out, however large it is.
        once = try motif_loops(run.motif, size)
        total.uses = try Count.of(total.uses + times * once.uses)
        total.makes = try Count.of(total.makes + times * once.makes)
      }

      total
    }
  }
}

proof fn later_runs_only_add(runs: [Run], count: Int, size: Int) {
  require 0 <= count <= runs.size

  claim used(all_written_out(runs[..count], size)) <= used(all_written_out(runs, size))
  claim made(all_written_out(runs[..count], size)) <= made(all_written_out(runs, size))
}
