// One piece of a garment. Its steps change only when all of them fit in every size.
import server/store
import ./by_hand { after_steps, fits, leaves_nothing_aside }
import ./editing { Edit, has_proper_repeats, is_allowed, is_made }
import ./knitting { are_first_mismatches, first_mismatches, Mismatch }
import ./limits
import ./needles { Needles }
import ./notation { Step }
import ./one_size { are_same_steps }
import ./renumbering
import ./reply { Refusal }
import ./resizing { Sources }

pub type Piece {
  pub readonly name: Text,
  pub readonly size_count: Size,
  pub readonly accepted: List<Step> = [],
  // In repair mode, all the steps as the designer now wants them. One of them doesn't fit.
  pub readonly draft: List<Step>? = none,
  pub readonly is_finished: Bool = false,
}
  // **Sound pieces.** This isn't a plain claim on the type, since the store would then test
  // it on every saved piece before the server could start.
  claim every method {
    if is_sound(old self) { is_sound(self) }
  }
  claim every method { @name == old @name and @size_count == old @size_count }
  // A refusal changes nothing.
  claim every method {
    if fails { self == old self }
  }
  // However many edits a repair takes, there's the last version that fitted to go back to.
  claim every method {
    if @draft is not none {
      @accepted == old @accepted and @is_finished == old @is_finished
    }
  }

pub Piece is store.Row

pub spec fn is_sound(piece: Piece) -> Bool {
  fits(piece.accepted, piece.size_count)
    and has_proper_repeats(piece.accepted)
    and (if piece.draft is some(draft) {
      has_proper_repeats(draft) and not fits(draft, piece.size_count)
    })
    and (not piece.is_finished or leaves_nothing_aside(piece.accepted, piece.size_count))
}

pub fn Piece.new(name: Str, size_count: Size) -> Piece {
  claim is_sound(result) and result.size_count == size_count

  Piece { name, size_count }
}

// The steps that the designer is working on.
pub fn Piece.steps(self) -> [Step] {
  if @draft is some(draft) { draft } else { @accepted }
}

// Each size's stitches after the accepted steps.
pub fn Piece.needles(self) -> List<Needles> {
  claim result.size == @size_count
  claim every size, work in result { after_steps(@accepted, size) == work }

  List.filled_by(@size_count, size => knitting.knit(@accepted, size) catch _ {
    panic("accepted steps fit")
  })
}

pub fn Piece.mismatches(self) -> List<Mismatch> {
  claim if is_sound(self) { result.is_empty() == (@draft is none) }
  claim result.is_empty() or are_first_mismatches(result, @steps(), @size_count)

  if @draft is some(draft) { first_mismatches(draft, @size_count) } else { [] }
}

pub fn Piece.check_not_in_repair(self) {
  if @draft is not none {
    fail Refusal("{@name} needs a repair first. Use status to see it, or cancel.")
  }
}

// The position of the step that's being repaired.
pub fn Piece.broken_step(self) -> Size {
  claim if is_sound(self) { succeeds == (@draft is not none) }
  claim if succeeds {
    result < @steps().size
      and fits(@steps()[..result], @size_count)
      and not fits(@steps()[..result + 1], @size_count)
  }

  @mismatches().first()?.at else fail Refusal("There's nothing to repair.")
}

// ## Editing

// The piece has the steps that were asked for. It's in repair exactly if they don't fit, and
// otherwise has to be finished again.
pub spec fn is_edited(wanted: Edit, before: Piece, after: Piece) -> Bool {
  is_made(wanted, before.steps(), after.steps())
    and (after.draft is none) == fits(after.steps(), before.size_count)
    and (if after.draft is none { not after.is_finished })
}

// Counting instructions for the limit is only tested.
pub spec fn is_over_repeated_rows_limit() -> Bool { check_repeated_rows_limit failed _ }

pub fn Piece.add(edit self, step: Step) {
  spec wanted = Edit.insert(old @accepted.size, step)

  claim if is_sound(old self) {
    succeeds
      == (old @draft is none
        and is_allowed(old @accepted, wanted)
        and not is_over_repeated_rows_limit())
  }

  claim if is_sound(old self) and succeeds { is_edited(wanted, old self, self) }

  @check_not_in_repair()
  @propose(@accepted + [step])
}

pub fn Piece.change(edit self, at: Size, step: Step) {
  claim succeeds
    == (is_allowed((old self).steps(), :change(at, step)) and not is_over_repeated_rows_limit())
  claim if succeeds { is_edited(:change(at, step), old self, self) }

  @check_has_step(at)
  var steps = copy @steps()
  steps[at] = step
  @propose(steps)
}

pub fn Piece.insert(edit self, at: Size, step: Step) {
  claim if is_sound(old self) {
    succeeds
      == (is_allowed((old self).steps(), :insert(at, step)) and not is_over_repeated_rows_limit())
  }

  claim if succeeds { is_edited(:insert(at, step), old self, self) }

  if at != @steps().size { @check_has_step(at) }
  if step is :cast_on(_) | :repeat(_) { check_splits_no_repeat(@steps(), at) }
  @propose(renumbering.inserted(@steps(), at, step))
}

pub fn Piece.delete(edit self, at: Size) {
  claim if is_sound(old self) {
    succeeds == (is_allowed((old self).steps(), :delete(at)) and not is_over_repeated_rows_limit())
  }

  claim if is_sound(old self) and succeeds { is_edited(:delete(at), old self, self) }

  @check_has_step(at)
  @propose(renumbering.deleted(@steps(), at))
}

pub fn Piece.cancel_repair(edit self) {
  claim succeeds == (old @draft is not none)
  claim @accepted == old @accepted and @draft is none and @is_finished == old @is_finished

  if @draft is none { fail Refusal("There's nothing to cancel.") }
  @draft = none
}

fn Piece.check_has_step(self, at: Size) {
  if at >= @steps().size { fail Refusal("{@name} has no step {at + 1}.") }
}

// Every edit comes through here.
fn Piece.propose(edit self, take steps: List<Step>) {
  // **No false alarms.** Only a misplaced repeat or the limit gets steps refused. Otherwise they're
  // accepted if they fit, and kept for repair if they don't.
  claim succeeds == (has_proper_repeats(old steps) and not is_over_repeated_rows_limit())
  claim before check_repeated_rows_limit(counted, size_count) {
    counted == old steps and size_count == old @size_count
  }

  claim if succeeds and fits(old steps, @size_count) { @accepted == old steps and @draft is none }
  claim if succeeds and not fits(old steps, @size_count) {
    @accepted == old @accepted and @draft == old steps
  }

  check_repeats(steps)
  check_repeated_rows_limit(steps, @size_count)
  if first_mismatches(steps, @size_count).is_empty() {
    @is_finished = false
    @accepted = steps
    @draft = none
  } else {
    @draft = steps
  }
}

fn check_repeated_rows_limit(steps: [Step], size_count: Size) {
  if limits.has_too_many_repeated_rows(steps, size_count) {
    fail Refusal(
      "With its repeated rows, a piece can have at most {limits.max_with_repeated_rows} instructions."
    )
  }
}

// `check_repeats` would refuse this too, but by the repeat's number after the insert.
fn check_splits_no_repeat(steps: [Step], at: Size) {
  split = steps.find_where(step => step is :repeat(repeat) and repeat.first < at <= repeat.last)
  if split is some(repeat_at) { fail cant_be_repeated(repeat_at) }
}

fn cant_be_repeated(repeat_at: Size) -> Refusal {
  Refusal("Step {repeat_at + 1} can't repeat a cast-on or another repeat.")
}

fn check_repeats(steps: [Step]) {
  claim succeeds == has_proper_repeats(steps)

  for at, step in steps {
    :repeat(repeat) = step else continue
    if repeat.last >= at {
      fail Refusal("Step {at + 1} can only repeat steps before it.")
    }

    block = steps[repeat.first..repeat.last + 1]
    if block.any(inner => inner is :cast_on(_) | :repeat(_)) { fail cant_be_repeated(at) }

    if steps[repeat.first] is not :row(_) or steps[repeat.last] is not :row(_) {
      fail Refusal("What step {at + 1} repeats has to begin and end with a row.")
    }
  }
}

// ## Sizes

// One size has just the counts that another had, in the steps that the designer is working on, and
// in any that she can go back to.
pub spec fn has_same_counts(before: Piece, source: Int, after: Piece, size: Int) -> Bool {
  are_same_steps(before.steps(), source, after.steps(), size)
    and (ends_repair(before, after)
      or are_same_steps(before.accepted, source, after.accepted, size))
}

// It has its name, no new repair, and needs no finishing again unless a repair has ended.
pub spec fn keeps_its_stage(before: Piece, after: Piece) -> Bool {
  after.name == before.name
    and (before.draft is not none or after.draft is none)
    and after.is_finished == (before.is_finished and not ends_repair(before, after))
}

spec fn ends_repair(before: Piece, after: Piece) -> Bool {
  before.draft is not none and after.draft is none
}

// The same piece in another range of sizes. If a repair was only for sizes that are gone, its edits
// are accepted, and like any others they leave the piece to be finished again.
pub fn Piece.resized(self, sources: Sources) -> Piece {
  claim if is_sound(self) and sources.all(source => source < @size_count) { is_sound(result) }
  claim result.size_count == sources.size and keeps_its_stage(self, result)
  claim every size, source in sources { has_same_counts(self, source, result, size) }

  (name, size_count) = (@name, sources.size)
  draft = @draft.map(steps => resizing.resized(steps, @size_count, sources))
  if draft is some(steps) and first_mismatches(steps, size_count).is_empty() {
    return Piece { name, size_count, accepted: steps }
  }

  accepted = resizing.resized(@accepted, @size_count, sources)
  Piece { name, size_count, accepted, draft, is_finished: @is_finished }
}

// ## Finishing

pub type Unfinished = empty | set_aside

pub fn Piece.finish(edit self) {
  // **Finishing.** A piece can be finished exactly when no size has stitches set aside.
  claim succeeds
    == (@draft is none
      and not @accepted.is_empty()
      and leaves_nothing_aside(@accepted, @size_count))
  claim @is_finished == (succeeds or old @is_finished)
  claim @accepted == old @accepted and @draft == old @draft

  @check_not_in_repair()
  if @accepted.is_empty() { fail Unfinished.empty }
  if @has_stitches_aside() { fail Unfinished.set_aside }
  @is_finished = true
}

// Instructions can only be printed from one of these.
pub check Printable { pub piece: read Piece }

// This checks every step afresh, so it doesn't rely on what was saved.
pub fn Piece.printable(self) -> Printable {
  // **Printing.** A piece is printed exactly when it's finished, no change to it is waiting for a
  // repair, and in every size all of its rows fit and nothing is left set aside.
  claim succeeds
    == (@is_finished
      and @draft is none
      and fits(@accepted, @size_count)
      and leaves_nothing_aside(@accepted, @size_count))
  claim if succeeds { result.piece == self }

  @check_not_in_repair()
  if not @is_finished { fail Refusal("{@name} isn't finished.") }
  if @has_stitches_aside() { panic("a finished piece has nothing set aside") }
  Printable { piece: self }
}

fn Piece.has_stitches_aside(self) -> Bool {
  @needles().any(work => work.held.any(holder => holder.count > 0))
}
