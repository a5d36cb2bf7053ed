// Writes steps in the notation that a designer enters them in.
import ./notation { Count, Motif, Numbers, Part, Run, Step }

// Knitters write these with the count attached, as in `k12`.
const counted_stitches: List<Text> = ["k", "p", "sl", "co", "pu", "bo"]

pub fn step_text(step: Step) -> Text {
  match step {
    :cast_on(count) => "cast on {numbers_text(count)}"
    :row(row) => "{row.kind.name} {row.parts.map(part_text).join(", ")}"
    :repeat(repeat) =>
      "repeat {range_text("step", repeat.first + 1, repeat.last + 1)} {times_text(repeat.times)}"
    :note(text) | :whole_note(text) => "note {text}"
  }
}

pub fn part_text(part: Part) -> Text {
  match part {
    :run(run) => run_text(run)
    :fill(motif, leave) if is_always(leave, 0) => "{motif_text(motif)} to end"
    :fill(motif, leave) => "{motif_text(motif)} to last {stitches_text(leave)}"
    :fill_to_marker(motif, leave) if is_always(leave, 0) => "{motif_text(motif)} to marker"
    :fill_to_marker(motif, leave) => "{motif_text(motif)} to {stitches_text(leave)} before marker"
    :hold(holder, count) => "hold {numbers_text(count)} as {holder}"
    :hold_to_marker(holder) => "hold to marker as {holder}"
    :resume(holder) => "resume {holder}"
    :marker(action) => "{action.name} marker"
  }
}

fn run_text(run: Run) -> Text {
  if run.motif is :stitch(stitch) {
    is_counted = counted_stitches.any(name => name.equals_no_case_ascii(stitch.name))
    if is_counted { return stitch.name + numbers_text(run.times) }
    if is_always(run.times, 1) { return stitch.name }
  }

  "{motif_text(run.motif)} {times_text(run.times)}"
}

fn motif_text(motif: Motif) -> Text {
  match motif {
    :stitch(stitch) => stitch.name
    :group(runs) => "[{runs.map(run => run_text(run)).join(", ")}]"
  }
}

pub fn times_text(times: Numbers) -> Text {
  if is_always(times, 1) { return "once" }
  if is_always(times, 2) { return "twice" }
  "{numbers_text(times)} times"
}

pub fn stitches_text(counts: Numbers) -> Text {
  if is_always(counts, 1) { "1 st" } else { "{numbers_text(counts)} sts" }
}

pub fn numbers_text(numbers: Numbers) -> Text {
  if is_always(numbers, numbers[0]) { return "{numbers[0]}" }
  numbers.map(number => "{number}").join("/")
}

pub fn sections_text(sections: [Count]) -> Text { sections.map(count => "{count}").join(" | ") }

pub fn range_text(noun: Str, first: Int, last: Int) -> Text {
  if first == last { "{noun} {first}" } else { "{noun}s {first}-{last}" }
}

fn is_always(numbers: Numbers, value: Int) -> Bool { numbers.all(number => number == value) }
