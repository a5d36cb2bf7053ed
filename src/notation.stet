// What a designer writes, with its numbers for every size.

// The most that any number may be, whether it's written or counted.
pub const max_count = 100_000

pub type Count = Int where 0 <= it <= max_count

// One number for each of the pattern's sizes, in their order.
pub type Numbers = List<Count>

// How many loops something takes from the left needle, and how many it leaves on the right.
pub data Loops { uses: Count, makes: Count }

pub data Stitch { name: Text, loops: Loops }

// Something that can be repeated: a stitch, or a group in brackets.
pub type Motif = stitch(Stitch) | group(List<Run>)

// A motif that's worked a number of times, as in `k12` or `[k2, p2] 5 times`.
pub data Run { motif: Motif, times: Numbers }

// What's done with a marker, as in `slip marker`.
pub type MarkerAction = place | slip | remove

// One of a row's instructions.
pub type Part =
  | run(Run)
  | fill(motif: Motif, leave: Numbers)  // `k to last 3`, or with nothing left, `k to end`
  | hold(holder: Text, count: Numbers)  // sets the next stitches aside
  | resume(holder: Text)                // puts them back on the left needle, to be worked next
  | marker(MarkerAction)
  | fill_to_marker(motif: Motif, leave: Numbers)  // `k to 3 before marker`, or `k to marker`
  | hold_to_marker(holder: Text)

// A row and a round are full. A short row turns without having to reach the end.
pub type RowKind = row | round | short

pub data Row { kind: RowKind, parts: List<Part> }

// Works some earlier rows again. `first` and `last` are positions among the piece's steps.
pub data Repeat { first: Size, last: Size, times: Numbers } where first <= last

// One line of a piece. Positions count from 0 in the code, and from 1 for the designer.
pub type Step =
  | cast_on(Numbers)
  | row(Row)
  | repeat(Repeat)
  | note(Text)
  // A note that was saved before braces had a meaning, and broke the rules for them when the sizes
  // changed. As a plain note, it might now pass for one whose lists have an entry for each size.
  | whole_note(Text)

// Only notes.stet has to tell the two kinds of note apart.
pub fn Step.note_text(self) -> Str? {
  if self is :note(text) | :whole_note(text) { text } else { none }
}

pub fn Step.is_note(self) -> Bool { @note_text() is not none }

// Calls `visit` for each motif that's written in the step, including those inside brackets.
pub fn Step.each_motif(self, visit: fn(Motif)) {
  :row(row) = self else return
  for part in row.parts {
    match part {
      :run(Run { motif, .. }) | :fill(motif, _) | :fill_to_marker(motif, _) =>
        motif.each_motif(visit)
      :hold(_, _) | :hold_to_marker(_) | :resume(_) | :marker(_) => {}
    }
  }
}

fn Motif.each_motif(self, visit: fn(Motif)) {
  visit(self)
  :group(runs) = self else return
  for run in runs { run.motif.each_motif(visit) }
}

pub fn places_marker(steps: [Step]) -> Bool {
  steps.any(step => step is :row(row) and row.parts.any(part => part is :marker(:place)))
}

pub fn stitch_names(steps: [Step]) -> Set<Text> {
  var names = Set<Text>()
  for step in steps {
    step.each_motif(motif => {
      if motif is :stitch(stitch) { _ = names.add(stitch.name) }
    })
  }

  names
}
