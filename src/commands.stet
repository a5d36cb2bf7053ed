// What each command may do to a pattern. These are the terms of the claims on `dialogue.run`.
import ./by_hand { fits, leaves_nothing_aside }
import ./editing { Edit, is_allowed, skipping }
import ./notation { Step }
import ./pattern { Pattern, Side }
import ./piece { has_same_counts, is_edited, keeps_its_stage, Piece }
import ./protocol { Alteration, Command }
import ./reading { read_step }
import ./repairs

pub spec fn spares_the_rest(command: Command, before: Pattern, after: Pattern) -> Bool {
  if after.title != before.title { return false }
  if command is not :add_size(_, _, _) | :drop_size(_) and after.sizes != before.sizes {
    return false
  }

  if command is not :define(_) and after.stitches != before.stitches { return false }
  match command {
    :add_size(_, _, _) | :drop_size(_) => after.current == before.current
      and after.pieces.size == before.pieces.size
      and every at, was in before.pieces { keeps_its_stage(was, after.pieces[at]) }
    :define(_) | :stitches | :status | :list | :print(_) =>
      after.pieces == before.pieces and after.current == before.current
    :alter(_) | :finish => after.current == before.current
      and after.pieces.size == before.pieces.size
      and every at, was in before.pieces { before.current == at or after.pieces[at] == was }
    :piece(name) => if position(before, name) is some(at) {
      after.pieces == before.pieces and after.current == at
    } else {
      after.pieces.last() is some(new)
        and after.pieces == before.pieces + [new]
        and new.name == name
        and new.steps().is_empty()
        and after.current == before.pieces.size
    }
    :discard(name) => position(before, name) is some(at)
      and after.pieces == before.pieces.without(at)
      and if before.current == at {
        after.current is none
      } else {
        current_piece(after) == current_piece(before)
      }
  }
}

spec fn position(design: Pattern, name: Str) -> Int? {
  design.pieces.find_where(piece => piece.name.equals_no_case_ascii(name))
}

pub spec fn current_piece(design: Pattern) -> Piece? { design.pieces.get(try design.current) }

// The edit that a command asks for. It fails if the step can't be read. This is ordinary code only
// so that it can call the reader, and nothing runs it.
pub fn asked_edit(design: Pattern, alteration: Alteration) -> Edit? {
  piece = design.piece()
  match alteration {
    :add(line) => :insert(piece.steps().size, step_of(design, line))
    :change(at, line) => :change(at, step_of(design, line))
    :insert(at, line) => :insert(at, step_of(design, line))
    :delete(at) => :delete(at)
    :fix(line) => :change(piece.broken_step(), step_of(design, line))
    :pick(number) => {
      suggestions = repairs.suggest(piece.steps(), piece.mismatches(), piece.size_count)
      suggestions.get(number).map(chosen => Edit.change(chosen.at, chosen.step))
    }
    :cancel => none
  }
}

fn step_of(design: Pattern, line: Str) -> Step {
  read_step(line, design.stitches, design.sizes.size)
}

pub spec fn may_alter(design: Pattern, alteration: Alteration, wanted: Edit) -> Bool {
  current_piece(design) is some(piece)
    and is_allowed(piece.steps(), wanted)
    and (alteration is not :add(_) or piece.draft is none)
}

pub spec fn is_altered(wanted: Edit, before: Pattern, after: Pattern) -> Bool {
  current_piece(before) is some(was)
    and current_piece(after) is some(now)
    and is_edited(wanted, was, now)
}

// The new size stands beside the named one, and has its counts. Every other size has its own.
pub spec fn is_size_added(
  name: Text,
  side: Side,
  source_name: Text,
  before: Pattern,
  after: Pattern,
) -> Bool {
  source = size_position(before, source_name) else return false
  at = if side is :before { source } else { source + 1 }
  after.sizes == before.sizes[..at] + [name] + before.sizes[at..]
    and has_counts_of(before, source, after, at)
    and every size in 0..before.sizes.size {
      has_counts_of(before, size, after, skipping(at, size))
    }
}

pub spec fn is_size_dropped(name: Text, before: Pattern, after: Pattern) -> Bool {
  at = size_position(before, name) else return false
  after.sizes == before.sizes.without(at)
    and every size in 0..after.sizes.size { has_counts_of(before, skipping(at, size), after, size) }
}

spec fn size_position(design: Pattern, name: Str) -> Int? {
  design.sizes.find_where(size => size.equals_no_case_ascii(name))
}

spec fn has_counts_of(before: Pattern, source: Int, after: Pattern, size: Int) -> Bool {
  after.pieces.size == before.pieces.size
    and every at, was in before.pieces { has_same_counts(was, source, after.pieces[at], size) }
}

pub spec fn may_finish(design: Pattern) -> Bool {
  current_piece(design) is some(piece)
    and piece.draft is none
    and not piece.accepted.is_empty()
    and leaves_nothing_aside(piece.accepted, design.sizes.size)
}

pub spec fn is_ready_to_print(design: Pattern, size_name: Text?) -> Bool {
  not design.pieces.is_empty()
    and (if size_name is some(wanted) {
      design.sizes.any(name => name.equals_no_case_ascii(wanted))
    })
    and every piece in design.pieces {
      piece.is_finished
        and piece.draft is none
        and fits(piece.accepted, design.sizes.size)
        and leaves_nothing_aside(piece.accepted, design.sizes.size)
    }
}
