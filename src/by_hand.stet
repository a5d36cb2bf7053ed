// What a pattern means to someone who knits it. The other modules' claims are stated in these
// terms. None of this is built, and it shares no function with the code that it judges.
import ./notation { max_count, Motif, Numbers, Run, Stitch }

pub spec fn number(numbers: Numbers, size: Int) -> Int {
  claim 0 <= result <= max_count

  numbers.get(size) else 0
}

// ## Repeats

// The stitches of a motif one by one, with every repeat written out.
pub spec fn written_out(motif: Motif, size: Int) -> [Stitch] {
  match motif {
    :stitch(stitch) => [stitch]
    :group(runs) => all_written_out(runs, size)
  }
}

pub spec fn all_written_out(runs: [Run], size: Int) -> [Stitch] {
  if runs.size == 0 { return [] }
  last = runs[runs.size - 1]
  all_written_out(runs[..runs.size - 1], size)
    + repeated(written_out(last.motif, size), number(last.times, size))
}

pub spec fn repeated(stitches: [Stitch], times: Int) -> [Stitch] {
  claim if times >= 0 { used(result) == times * used(stitches) }
  claim if times >= 0 { made(result) == times * made(stitches) }

  if times <= 0 { [] } else { repeated(stitches, times - 1) + stitches }
}

pub spec fn used(stitches: [Stitch]) -> Int {
  claim result >= 0

  stitches.sum(stitch => stitch.loops.uses)
}

pub spec fn made(stitches: [Stitch]) -> Int {
  claim result >= 0

  stitches.sum(stitch => stitch.loops.makes)
}
