// Carries out a command on a pattern. Nothing here waits or saves.
import ./commands {
  asked_edit, current_piece, is_altered, is_ready_to_print, is_size_added, is_size_dropped,
  may_alter, may_finish, spares_the_rest,
}
import ./dictionary { Definition }
import ./instructions
import ./notation { Step }
import ./pattern { Pattern }
import ./piece { is_over_repeated_rows_limit, Piece, Printable, Unfinished }
import ./protocol { Alteration, Command }
import ./reading
import ./repairs
import ./reply { Refusal, Reply }
import ./reports

// If the command is refused, discard the pattern, which may have been partly changed.
pub fn run(edit pattern: Pattern, command: Command) -> Reply {
  // **Sound patterns.** After any command, every piece's accepted steps fit in all of the pattern's
  // sizes.
  claim if (old pattern).is_sound() { pattern.is_sound() }

  // **One piece at a time.** A command leaves alone whatever it isn't about.
  claim if succeeds { spares_the_rest(command, old pattern, pattern) }

  // **Edits.** An edit is made as it was asked for, and only a limit can stop one that's allowed.
  claim if (old pattern).is_sound()
      and command is :alter(alteration)
      and asked_edit(old pattern, alteration) returns some(wanted) {
    succeeds
        == (may_alter(old pattern, alteration, wanted)
          and not is_over_repeated_rows_limit()
          and not Pattern.check_limits failed _)
      and (if succeeds { is_altered(wanted, old pattern, pattern) })
  }

  // **No unseen repairs.** Only a change of sizes can start or alter the current piece's repair, or
  // turn to another, with a reply that isn't REPAIR.
  claim if succeeds
      and (old pattern).is_sound()
      and result.status is not :repair
      and not command.changes_sizes()
      and current_piece(pattern) is some(now)
      and now.draft is not none {
    current_piece(old pattern) == now
  }

  // **Sizes.** A new size has the counts of the one that it's copied from, and no other size's
  // counts change.
  claim if succeeds and command is :add_size(name, side, source) {
    is_size_added(name, side, source, old pattern, pattern)
  }

  claim if succeeds and command is :drop_size(name) { is_size_dropped(name, old pattern, pattern) }

  // A pattern that printed before prints straight afterwards.
  claim if succeeds
      and command is :add_size(_, _, _) | :drop_size(_)
      and (old pattern).is_sound()
      and is_ready_to_print(old pattern, none) {
    is_ready_to_print(pattern, none)
  }

  // **Finishing.** It takes steps, no repair, and nothing set aside in any of the pattern's sizes.
  claim if (old pattern).is_sound() and command is :finish { succeeds == may_finish(old pattern) }

  // **Printing.** Even for one size, every piece has to be ready in all of them.
  claim if (old pattern).is_sound() and command is :print(size) {
    succeeds == is_ready_to_print(old pattern, size)
  }

  match command {
    :add_size(name, side, source) => {
      pattern.add_size(name, side, source)
      sizes_reply(pattern)
    }
    :drop_size(name) => {
      pattern.drop_size(name)
      sizes_reply(pattern)
    }
    :define(definition) => Reply { message: definition_text(pattern.define(definition)) }
    :stitches => Reply {
      message: "{pattern.stitches.definitions.size} stitches.",
      details: pattern.stitches.definitions.map(definition_text),
    }
    :piece(name) => {
      pattern.turn_to(name)
      pattern.check_limits()
      status(pattern)
    }
    :discard(name) => {
      pattern.discard(name)
      Reply { message: "Discarded {name}." }
    }
    :status => status(pattern)
    :list => Reply {
      message: "That's {pattern.piece().name}, of {pattern.pieces.map(piece => piece.name).join(", ")}.",
      details: reports.listing(pattern.piece()),
    }
    :alter(alteration) => {
      alter(edit pattern, alteration)
      pattern.check_limits()
      status(pattern)
    }
    :finish => {
      finish(edit pattern.piece())
      Reply { ..status(pattern), details: in_every_size(pattern, [pattern.piece().printable()]) }
    }
    :print(size) => print(pattern, size)
  }
}

fn print(pattern: Pattern, size_name: Text?) -> Reply {
  if pattern.pieces.is_empty() { fail Refusal("There are no pieces to print.") }
  var pieces = List<Printable>()
  for piece in pattern.pieces { pieces.push(piece.printable()) }
  wanted = size_name else return Reply {
    message: "That's {pattern.title} in every size.",
    details: in_every_size(pattern, pieces),
  }

  size = pattern.find_size(wanted) else fail Refusal("The sizes are {pattern.sizes.join("/")}.")
  Reply {
    message: "That's {pattern.title} in size {pattern.sizes[size]}.",
    details: instructions.for_size(pattern, pieces, size),
  }
}

fn in_every_size(pattern: Pattern, pieces: [Printable]) -> List<Text> {
  var lines = List<Text>()
  for size in 0..pattern.sizes.size {
    if size > 0 { lines.push("") }
    lines.append(instructions.for_size(pattern, pieces, size))
  }

  lines
}

fn finish(edit piece: Piece) {
  piece.finish() catch Unfinished(reason) {
    fail match reason {
      :empty => Refusal("{piece.name} has no steps yet.")
      :set_aside =>
        Refusal("{piece.name} still has stitches set aside: {reports.held_text(piece.needles())}.")
    }
  }
}

fn alter(edit pattern: Pattern, alteration: Alteration) {
  claim if (old pattern).is_sound() and asked_edit(old pattern, alteration) returns some(wanted) {
    succeeds == (may_alter(old pattern, alteration, wanted) and not is_over_repeated_rows_limit())
      and (if succeeds { is_altered(wanted, old pattern, pattern) })
  }

  match alteration {
    :add(line) => {
      step = read_step(pattern, line)
      pattern.piece().add(step)
    }
    :change(at, line) => {
      step = read_step(pattern, line)
      pattern.piece().change(at, step)
    }
    :insert(at, line) => {
      step = read_step(pattern, line)
      pattern.piece().insert(at, step)
    }
    :delete(at) => pattern.piece().delete(at)
    :fix(line) => {
      step = read_step(pattern, line)
      edit piece = pattern.piece()
      piece.change(piece.broken_step(), step)
    }
    :pick(at) => {
      edit piece = pattern.piece()
      suggestions = repairs.suggest(piece.steps(), piece.mismatches(), piece.size_count)
      chosen = suggestions.get(at) else fail Refusal("There's no suggestion {at + 1}.")
      piece.change(chosen.at, chosen.step)
    }
    :cancel => pattern.piece().cancel_repair()
  }
}

fn read_step(pattern: Pattern, line: Str) -> Step {
  reading.read_step(line, pattern.stitches, pattern.sizes.size)
}

fn status(pattern: Pattern) -> Reply { reports.status(pattern.piece(), pattern.sizes) }

fn sizes_reply(pattern: Pattern) -> Reply {
  Reply { message: "The sizes are {pattern.sizes.join("/")}." }
}

fn definition_text(definition: Definition) -> Text {
  stitch = definition.stitch
  "{stitch.name} uses {stitch.loops.uses} makes {stitch.loops.makes} {definition.meaning}".trim_end()
}
