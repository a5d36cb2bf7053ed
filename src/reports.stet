// Tells the designer where a piece stands.
import ./knitting { Mismatch }
import ./markers { max_markers }
import ./needles { max_holders, Needles }
import ./notation { Count, max_count, Numbers }
import ./pattern { Pattern }
import ./piece { Piece }
import ./repairs
import ./reply { Reply }
import ./writing { numbers_text, sections_text, step_text, stitches_text }

pub fn overview(pattern: Pattern) -> Reply {
  var details = List<Text>()
  for at, piece in pattern.pieces {
    tag = if pattern.current == at { " (current)" } else { "" }
    details.push(heading(piece) + tag)
  }

  Reply { message: "{pattern.title}, in sizes {pattern.sizes.join("/")}.", details }
}

fn heading(piece: Piece) -> Text {
  stage = if piece.draft is not none {
    ", in repair"
  } else if piece.is_finished {
    ", finished"
  } else {
    ""
  }

  "{piece.name}, {piece.steps().size.with_noun("step", "steps")}{stage}"
}

pub fn status(piece: Piece, sizes: [Text]) -> Reply {
  mismatches = piece.mismatches()
  first = mismatches.first() else return counts(piece, sizes)

  var details: List<Text> = ["{first.at + 1}. {step_text(piece.steps()[first.at])}"]
  for mismatch in mismatches {
    details.push("{sizes[mismatch.size]}: {mismatch_text(mismatch)}.")
  }

  suggestions = repairs.suggest(piece.steps(), mismatches, piece.size_count)
  for index, found in suggestions {
    details.push("pick {index + 1}: change {found.at + 1} {step_text(found.step)}")
  }

  choices = if suggestions.is_empty() { "fix, change" } else { "pick, fix, change" }
  Reply {
    status: :repair,
    message: "Step {first.at + 1} of {piece.name} doesn't fit. Use {choices} or cancel.",
    details,
  }
}

fn counts(piece: Piece, sizes: [Text]) -> Reply {
  needles = piece.needles()
  var details = List<Text>()
  for size, work in needles {
    if work.markers.count() > 0 {
      details.push("{sizes[size]}: {sections_text(work.sections())}")
    }
  }

  Reply { message: "{heading(piece)}: {counts_text(needles)}.", details }
}

pub fn listing(piece: Piece) -> List<Text> {
  steps = piece.steps()
  List.filled_by(steps.size, at => "{at + 1}. {step_text(steps[at])}")
}

fn counts_text(sizes: [Needles]) -> Text {
  var text = "{stitches_text(sizes.map(work => work.live()))} live"
  if sizes.any(work => work.behind > 0) {
    text.add(", with {numbers_text(sizes.map(work => work.ahead))} available after the turn")
  }

  if sizes.any(work => not work.held.is_empty()) { text.add("; set aside: {held_text(sizes)}") }
  text
}

pub fn held_text(sizes: [Needles]) -> Text {
  // A repeat that some sizes skip can leave them without one of the holders.
  names = Set.of(sizes.flat_map(work => work.held.map(holder => holder.name)))
  entries = names.map(name => {
    counts: Numbers =
      sizes.map(work => work.held.first_where(holder => holder.name == name)?.count else 0)
    "{name} {numbers_text(counts)}"
  })

  entries.join(", ")
}

fn mismatch_text(mismatch: Mismatch) -> Text {
  start = "starts with {stitches_text([mismatch.available])}"
  problem: Text = match mismatch.problem {
    :missing(count) => "{start}, and needs {count} more"
    :left_over(count) => "{start}, and leaves {count} unworked"
    :uneven(:end, span, unit) =>
      "{start}, and a repeat of {unit} has {span} to fill, {nearest_text(span, unit)}"
    :uneven(:marker, span, unit) =>
      "has {span} to fill before the marker with a repeat of {unit}, {nearest_text(span, unit)}"
    :endless(:end) => "has a repeat that uses no stitches, and so never ends"
    :endless(:marker) => "has a repeat that uses no stitches, and so never ends at the marker"
    :no_stitches => "has no stitches to work"
    :holder_in_use(name) => "needs the holder {name}, which is already in use"
    :not_held(name) => "resumes {name}, but nothing is set aside by that name"
    :too_many_stitches => "has more than {max_count} stitches"
    :too_many_holders => "needs more than {max_holders} holders"
    :no_marker => "needs a marker, and has none on the left needle"
    :short_of_marker(count) =>
      "still has {stitches_text([count])} before the marker, so it can't be slipped or removed"
    :stitch_across(beyond) => "has a stitch that {across_text(beyond)}"
    :hold_across(beyond) => "has a hold that {across_text(beyond)}"
    :too_many_markers => "would have more than {max_markers} markers at once"
    :marker_too_near(has, leave) =>
      "has {stitches_text([has])} before the marker, and needs {leave - has} more"
  }

  pass = mismatch.pass else return problem
  "on repeat {pass.number}, step {pass.at + 1} {problem}"
}

fn nearest_text(span: Int, unit: Int) -> Text {
  fewer = span - span % unit
  if fewer == 0 { "where {unit} would fit" } else { "where {fewer} or {fewer + unit} would fit" }
}

fn across_text(beyond: Count) -> Text {
  "would take loops from both sides of the marker that's {stitches_text([beyond])} from the end"
}
