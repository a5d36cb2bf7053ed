// Rewrites steps for another range of sizes.
import ./by_hand { after_steps, all_written_out, written_out }
import ./editing { has_proper_repeats }
import ./notation { Motif, Numbers, Part, Repeat, Row, Run, Step }
import ./notes
import ./one_size { are_same_steps, is_same_part, is_same_work }

// For each size of the new range, the position of the old size that it takes its numbers from.
pub type Sources = List<Size>

// The steps are written for `size_count` sizes.
pub fn resized(steps: [Step], size_count: Size, sources: Sources) -> List<Step> {
  claim every size, source in sources { are_same_steps(steps, source, result, size) }
  claim every size, source in sources { after_steps(result, size) == after_steps(steps, source) }
  claim if has_proper_repeats(steps) { has_proper_repeats(result) }

  new = steps.map(step => resized_step(step, size_count, sources))
  prove every size, source in sources { after_steps(new, size) == after_steps(steps, source) } by {
    one_size.steps_end_alike(steps, source, new, size)
  }

  new
}

fn resized_step(step: Step, size_count: Size, sources: Sources) -> Step {
  claim every size, source in sources { is_same_work(step, source, result, size) }

  match step {
    :cast_on(count) => :cast_on(picked(count, sources))
    :row(row) => :row(Row { ..row, parts: row.parts.map(part => resized_part(part, sources)) })
    :repeat(repeat) => :repeat(Repeat { ..repeat, times: picked(repeat.times, sources) })
    else => notes.resized(step, size_count, sources)
  }
}

fn resized_part(part: Part, sources: Sources) -> Part {
  claim every size, source in sources { is_same_part(part, source, result, size) }

  match part {
    :run(run) => :run(resized_run(run, sources))
    :fill(motif, leave) => :fill(resized_motif(motif, sources), picked(leave, sources))
    :fill_to_marker(motif, leave) =>
      :fill_to_marker(resized_motif(motif, sources), picked(leave, sources))
    :hold(holder, count) => :hold(holder, picked(count, sources))
    :hold_to_marker(_) | :resume(_) | :marker(_) => part
  }
}

fn resized_run(run: Run, sources: Sources) -> Run {
  claim every size, source in sources { is_same_part(:run(run), source, :run(result), size) }

  Run { motif: resized_motif(run.motif, sources), times: picked(run.times, sources) }
}

fn resized_motif(motif: Motif, sources: Sources) -> Motif {
  claim every size, source in sources { written_out(result, size) == written_out(motif, source) }

  :group(runs) = motif else return motif
  new = runs.map(run => resized_run(run, sources))

  prove every size, source in sources {
    all_written_out(runs, source) == all_written_out(new, size)
  } by {
    // The runs match one by one, so the whole groups do.
    one_size.runs_are_alike(runs, source, new, size)
  }

  :group(new)
}

fn picked(numbers: Numbers, sources: Sources) -> Numbers { sources.map(size => numbers[size]) }
