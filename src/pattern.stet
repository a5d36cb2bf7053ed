// One design, in all of its sizes.
import server/store
import ./dictionary { Definition, Dictionary }
import ./limits { check_sizes, max_pieces, max_steps, max_written_instructions }
import ./notation { Step, stitch_names }
import ./piece { Piece }
import ./reply { Refusal }
import ./resizing { Sources }

pub type Pattern {
  pub readonly title: Text,
  pub readonly sizes: List<Text>,
  pub readonly stitches: Dictionary,
  pub readonly pieces: List<Piece> = [],
  pub readonly current: Size? = none,  // the position of the piece that commands apply to
}

pub Pattern is store.Row

// Every piece is sound, and is checked in as many sizes as the pattern has.
pub spec fn Pattern.is_sound(self) -> Bool {
  (every member in @pieces { member.size_count == @sizes.size and piece.is_sound(member) })
    and (if @current is some(at) { at < @pieces.size })
}

pub fn Pattern.new(title: Str, sizes: List<Text>) -> Pattern {
  claim result.is_sound() and result.sizes == sizes

  Pattern { title, sizes, stitches: dictionary.standard() }
}

// Where a new size goes, beside the one that it's copied from.
pub type Side = before | after

pub fn Pattern.add_size(edit self, name: Str, side: Side, source_name: Str) {
  source = @size_position(source_name)
  var sizes = copy @sizes
  sizes.insert(if side is :before { source } else { source + 1 }, name)
  @resize(sizes, List.filled_by(sizes.size, size => if size <= source { size } else { size - 1 }))
}

pub fn Pattern.drop_size(edit self, name: Str) {
  dropped = @size_position(name)
  var sizes = copy @sizes
  _ = sizes.remove(dropped)
  @resize(sizes, List.filled_by(sizes.size, size => if size < dropped { size } else { size + 1 }))
}

fn Pattern.resize(edit self, sizes: List<Text>, sources: Sources) {
  check_sizes(sizes)
  @pieces = @pieces.map(piece => piece.resized(sources))
  @sizes = sizes
}

pub fn Pattern.find_size(self, name: Str) -> Size? {
  @sizes.find_where(size => size.equals_no_case_ascii(name))
}

fn Pattern.size_position(self, name: Str) -> Size {
  @find_size(name)
    else fail Refusal("There's no size called {name}. The sizes are {@sizes.join("/")}.")
}

// A row holds a copy of each of its stitches, so a stitch that's in use can only get a new meaning,
// and keeps its spelling. Returns the definition as it now stands.
pub fn Pattern.define(edit self, take definition: Definition) -> Definition {
  if @stitches.get(definition.stitch.name) is some(known)
      and @pieces.first_where(piece => uses(piece, known.name)) is some(user) {
    if known.loops != definition.stitch.loops {
      fail Refusal("{user.name} uses {known.name}, so only its meaning can change.")
    }

    definition.stitch = known
  }

  @stitches.define(definition)
  definition
}

fn uses(piece: Piece, stitch: Str) -> Bool {
  stitch_names(piece.accepted).has(stitch) or stitch_names(piece.steps()).has(stitch)
}

// Turns to the piece with this name, and starts it if there's none.
pub fn Pattern.turn_to(edit self, name: Str) {
  if @position(name) is none { @pieces.push(Piece(name, @sizes.size)) }
  @current = @position(name)
}

pub fn Pattern.discard(edit self, name: Str) {
  at = @position(name) else fail Refusal("There's no piece called {name}.")
  _ = @pieces.remove(at)
  current = @current else return
  if current == at { @current = none } else if current > at { @current = current - 1 }
}

pub fn Pattern.piece(self) -> edit Piece fails Refusal {
  @pieces[@current else fail Refusal("First name a piece, as in: piece Back")]
}

// A piece in repair counts as the larger of its two versions, as it does in `total`.
pub fn Pattern.check_limits(self) {
  if @pieces.size > max_pieces {
    fail Refusal("A pattern can have at most {max_pieces} pieces.")
  }

  if @pieces.sum(piece => max(piece.accepted.size, piece.steps().size)) > max_steps {
    fail Refusal("A pattern can have at most {max_steps} steps.")
  }

  if @written_instructions() > max_written_instructions {
    fail Refusal("A pattern can have at most {max_written_instructions} instructions.")
  }
}

pub fn Pattern.written_instructions(self) -> Int { @total(limits.written_instructions) }

// Adds up a count of every step. A piece in repair counts as the larger of its two versions, so
// there's always room to cancel.
pub fn Pattern.total(self, count: fn(Step) -> Int) -> Int {
  @pieces.sum(piece => max(piece.accepted.sum(count), piece.steps().sum(count)))
}

fn Pattern.position(self, name: Str) -> Size? {
  @pieces.find_where(piece => piece.name.equals_no_case_ascii(name))
}
