// Estimates the memory that a command takes, so that its connection can wait until there's room.
// The amounts are rough, and memory.tests checks that they cover a long reply.
import ./instructions { about_markers }
import ./limits { max_prose_size }
import ./markers { max_markers }
import ./notation { max_count, places_marker }
import ./pattern { Pattern }
import ./protocol { Command }

// A command holds a few copies of the pattern, where an instruction has a number for each size.
const bytes_per_instruction = 500
const bytes_per_number = 30

// When it's printed, each size has the instruction in words, and not just a number.
const bytes_per_printed_instruction = 300

// A reply is held as lines, as their copy from the thread that made them, and as a text that
// doubles as it grows. So it takes up to four times its size.
const reply_copies = 4

pub fn needed_for(pattern: Pattern, command: Command) -> Int {
  size_count = pattern.sizes.size
  (bytes_per_size, text_size) = if command is :finish | :print(_) {
    (bytes_per_printed_instruction, size_count * printed_text_size(pattern))
  } else {
    (bytes_per_number, prose_size(pattern, note => note.size))
  }

  pattern.written_instructions() * (bytes_per_instruction + bytes_per_size * size_count)
    + reply_copies * text_size
}

// The most bytes that one size prints besides its instructions. A long note has every size's
// entries, and each size's share of it is limited.
fn printed_text_size(pattern: Pattern) -> Int {
  prose_size(pattern, note => min(note.size, max_prose_size)) + sections_size(pattern)
}

// The bytes in the title, names, meanings and notes.
fn prose_size(pattern: Pattern, note_size: fn(Str) -> Int) -> Int {
  var size = pattern.title.size
  for known in pattern.stitches.definitions { size += known.stitch.name.size + known.meaning.size }
  for piece in pattern.pieces {
    size += piece.name.size
    for step in piece.steps() {
      if step.note_text() is some(text) { size += note_size(text) }
    }
  }

  size
}

// The most bytes that sections, and the words about them, add to one size's instructions.
fn sections_size(pattern: Pattern) -> Int {
  steps =
    pattern.pieces.sum(piece => if places_marker(piece.accepted) { piece.accepted.size } else { 0 })
  if steps == 0 {
    0
  } else {
    about_markers.size + steps * (max_markers + 1) * " | {max_count}".size
  }
}
