// Prints finished pieces for a knitter, with the numbers of her size alone.
import ./by_hand { all_written_out, number, repeated, written_out }
import ./knitting
import ./needles { Needles }
import ./notation { Motif, Part, places_marker, Row, Run, Step, stitch_names }
import ./notes
import ./pattern { Pattern }
import ./piece { Printable }
import ./writing { range_text, sections_text, stitches_text }

pub const about_markers =
  "A count's sections give all your sts from edge to edge, in the direction "
    + "that the next row goes, with | for each marker. Unless you're told to, slip a marker only "
    + "when you need a st beyond it, or at the end of a row or round that doesn't say turn. So sts "
    + "that you add at a marker go before it. Take the markers off when a row leaves no sts."

pub fn for_size(pattern: Pattern, pieces: [Printable], size: Size) -> List<Text> {
  var body = List<Text>(), used = Set<Text>()
  for printable in pieces {
    steps = printable.piece.accepted
    body.push("== {printable.piece.name} ==")
    body.append(piece_lines(steps, size, pattern.sizes.size))
    for step in steps {
      if step is :row(row) { used.add_all(stitch_names([:row(row_in_size(row, size))])) }
    }
  }

  var heading: List<Text> = ["=== {pattern.title}, size {pattern.sizes[size]} ==="]
  for known in pattern.stitches.definitions {
    if used.has(known.stitch.name) and not known.meaning.is_empty() {
      heading.push("{known.stitch.name} = {known.meaning}")
    }
  }

  if pieces.any(printable => places_marker(printable.piece.accepted)) {
    heading.push(about_markers)
  }

  heading + body
}

fn piece_lines(steps: [Step], size: Size, size_count: Size) -> List<Text> {
  has_markers = places_marker(steps)

  // Repeats differ by size, so each size numbers its own rows.
  var lines = List<Text>(), work = Needles {}, row_numbers = List<Int>(), next_row = 1
  for at, step in steps {
    knitting.work_step(edit work, steps[..at], step, size) catch _ {
      panic("a printable piece fits")
    }

    live = count_text(work)
    row_numbers.push(next_row)
    match step {
      :cast_on(count) => if count[size] > 0 {
        lines.push("Cast on {stitches_text([count[size]])}.")
      }
      :row(row) => {
        label = capitalized("{noun([step])} {next_row}")
        lines.push("{label}: {row_text(row_in_size(row, size), has_markers)}. ({live})")
        next_row += 1
      }
      :repeat(repeat) if repeat.times[size] == 0 => {}
      :repeat(repeat) => {
        times = repeat.times[size]
        block = steps[repeat.first..repeat.last + 1]
        count = times * block.count(inner => inner is :row(_))
        label = capitalized(range_text(noun(block), next_row, next_row + count - 1))
        rows = range_text(noun(block), row_numbers[repeat.first], row_numbers[repeat.last])
        again: Text = if times == 1 { "once more" } else { "another {times} times" }
        lines.push("{label}: work {rows} {again}. ({live})")
        next_row += count
      }
      else => lines.push(notes.in_size(step, size, size_count))
    }
  }

  if work.live() > 0 {
    lines.push("This leaves {stitches_text([work.live()])} on the needle.")
  }

  lines
}

fn count_text(work: Needles) -> Text {
  total = stitches_text([work.live()])
  if work.markers.count() == 0 { total } else { "{total}: {sections_text(work.sections())}" }
}

fn noun(steps: [Step]) -> Text {
  if steps.any(step => step is :row(row) and row.kind is not :round) { "row" } else { "round" }
}

fn capitalized(label: Str) -> Text { label[..1].upper_ascii() + label[1..] }

fn row_text(row: Row, has_markers: Bool) -> Text {
  var phrases = row.parts.map(part => match part {
    :run(_) | :fill(_, _) | :fill_to_marker(_, _) | :marker(_) => writing.part_text(part)
    :hold(holder, count) => "put the next {stitches_text(count)} on holder {holder}"
    :hold_to_marker(holder) => "put the sts up to the marker on holder {holder}"
    :resume(holder) => "return the sts on holder {holder} to the left needle"
  })

  // A bare `turn` reads as a short row, which would leave her markers in other places.
  if phrases.is_empty() and has_markers and row.kind is not :short { return "k0" }
  if row.kind is :short or phrases.is_empty() { phrases.push("turn") }
  phrases.join(", ")
}

// ## One size's row
// These keep just one size's numbers. They leave out whatever that size works 0 times, and the
// brackets around what it works once.

fn row_in_size(row: Row, size: Size) -> Row {
  Row { kind: row.kind, parts: row.parts.flat_map(part => part_in_size(part, size)) }
}

fn part_in_size(part: Part, size: Size) -> List<Part> {
  match part {
    :run(run) => run_in_size(run, size).map(sized => Part.run(sized))
    :fill(motif, leave) => [:fill(motif_in_size(motif, size), [leave[size]])]
    :fill_to_marker(motif, leave) => [:fill_to_marker(motif_in_size(motif, size), [leave[size]])]
    :hold(holder, count) => [:hold(holder, [count[size]])]
    :hold_to_marker(_) | :resume(_) | :marker(_) => [part]
  }
}

fn run_in_size(run: Run, size: Size) -> List<Run> {
  claim all_written_out(result, 0)
    == repeated(written_out(run.motif, size), number(run.times, size))

  times = run.times[size]
  if times == 0 { return [] }
  motif = motif_in_size(run.motif, size)
  proof nothing_repeated_is_nothing(times)
  if motif is :group(runs) and (times == 1 or runs.is_empty()) { return runs }
  [Run { motif, times: [times] }]
}

fn motif_in_size(motif: Motif, size: Size) -> Motif {
  // **Her own repeats.** A repeat that's simplified for printing has just this size's stitches, in
  // order.
  claim written_out(result, 0) == written_out(motif, size)

  :group(runs) = motif else return motif
  var sized = List<Run>()
  for run in runs {
    more = run_in_size(run, size)
    proof runs_join(sized, more)
    sized.append(more)
  }

  :group(sized)
}

proof fn runs_join(a: [Run], b: [Run]) {
  claim all_written_out(a + b, 0) == all_written_out(a, 0) + all_written_out(b, 0)
}

proof fn nothing_repeated_is_nothing(times: Int) { claim repeated([], times).is_empty() }
