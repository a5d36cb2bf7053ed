// Follows a piece's steps from the first, in one size or in all of them.
import ./by_hand { after_block, after_passes, after_plain_step, after_step, after_steps, fits }
import ./needles { Needles, Problem }
import ./notation { Count, Step }

// Where a repeat went wrong: on which pass, counting from 1, and at which of the steps it covers.
pub data Pass { number: Int, at: Size }

pub data Mismatch { at: Size, size: Size, pass: Pass? = none, available: Count, problem: Problem }

// Returns the mismatches at the first step that has any, with one for each size that's wrong there.
pub fn first_mismatches(steps: [Step], size_count: Size) -> List<Mismatch> {
  claim result.is_empty() == fits(steps, size_count)
  claim if not result.is_empty() { are_first_mismatches(result, steps, size_count) }

  var found = List<Mismatch>()
  for size in 0..size_count {
    invariant every mismatch in found {
      mismatch.size < size
        and mismatch.at == reach(steps, mismatch.size)
        and mismatch.at < steps.size
        and mismatch.at == found[0].at
    }

    invariant every done in 0..size {
      reach(steps, done) > (found.first()?.at else steps.size - 1)
        or found.any(mismatch => mismatch.size == done)
    }

    _ = knit(steps, size) catch mismatch {
      if found.any(other => other.at < mismatch.at) { continue }
      found.retain(other => other.at == mismatch.at)
      found.push(mismatch)
    }
  }

  found
}

// Every size gets as far as their step, and they name just the sizes that can't work it.
pub spec fn are_first_mismatches(found: [Mismatch], steps: [Step], size_count: Int) -> Bool {
  broken = found.first()?.at else return false
  broken < steps.size
    and fits(steps[..broken], size_count)
    and (every mismatch in found {
      mismatch.at == broken
        and mismatch.size < size_count
        and after_steps(steps[..broken + 1], mismatch.size) is none
    })
    and every size in 0..size_count {
      if after_steps(steps[..broken + 1], size) is none {
        found.any(mismatch => mismatch.size == size)
      }
    }
}

// How many of the steps a size gets through.
spec fn reach(steps: [Step], size: Int) -> Int {
  claim 0 <= result <= steps.size
  claim (result < steps.size) == (after_steps(steps, size) is none)
  claim every count in 0..=steps.size {
    (count > result) == (after_steps(steps[..count], size) is none)
  }

  if steps.size > 0 and after_steps(steps, size) is none {
    reach(steps[..steps.size - 1], size)
  } else {
    steps.size
  }
}

pub fn knit(steps: [Step], size: Size) -> Needles {
  claim succeeds == (after_steps(steps, size) is not none)
  claim if succeeds { after_steps(steps, size) == result }
  claim if fails Mismatch(mismatch) { mismatch.size == size and mismatch.at == reach(steps, size) }

  var work = Needles {}
  for at, step in steps {
    invariant after_steps(steps[..at], size) == work

    work_step(edit work, steps[..at], step, size)
  }

  work
}

// A repeat is worked pass by pass, since shaping can make a later pass fail where the first fits.
pub fn work_step(edit work: Needles, earlier: [Step], step: Step, size: Size) {
  claim succeeds == (after_step(old work, earlier, step, size) is not none)
  claim if succeeds { after_step(old work, earlier, step, size) == work }
  claim if fails Mismatch(mismatch) { mismatch.at == earlier.size and mismatch.size == size }

  :repeat(repeat) = step else return work_plain_step(edit work, step, earlier.size, size)
  block = earlier[repeat.first..repeat.last + 1]
  for done in 0..repeat.times[size] {
    invariant after_passes(old work, block, done, size) == work

    proof passes_stay_stuck(old work, block, done + 1, repeat.times[size], size)
    work_block(edit work, block, size) catch mismatch {
      pass = Pass { number: done + 1, at: repeat.first + mismatch.at }
      fail Mismatch { ..mismatch, at: earlier.size, pass }
    }
  }
}

fn work_block(edit work: Needles, block: [Step], size: Size) {
  claim succeeds == (after_block(old work, block, size) is not none)
  claim if succeeds { after_block(old work, block, size) == work }
  claim if fails Mismatch(mismatch) { mismatch.size == size }

  for at, step in block {
    proof block_stays_stuck(old work, block, at + 1, size)
    work_plain_step(edit work, step, at, size)
  }
}

fn work_plain_step(edit work: Needles, step: Step, at: Size, size: Size) {
  claim succeeds == (after_plain_step(old work, step, size) is not none)
  claim if succeeds { after_plain_step(old work, step, size) == work }

  available = work.ahead
  match step {
    :cast_on(count) => work.cast_on(count[size])
    :row(row) => work.work_row(row, size)
    :note(_) | :whole_note(_) => {}
    :repeat(_) => panic("a piece has no repeat inside another")
  } catch problem {
    fail Mismatch { at, size, available, problem }
  }
}

proof fn passes_stay_stuck(start: Needles, block: [Step], fewer: Int, more: Int, size: Int) {
  require 0 <= fewer <= more

  claim if after_passes(start, block, fewer, size) is none {
    after_passes(start, block, more, size) is none
  }
}

proof fn block_stays_stuck(start: Needles, block: [Step], count: Int, size: Int) {
  require 0 <= count <= block.size

  claim if after_block(start, block[..count], size) is none {
    after_block(start, block, size) is none
  }
}
