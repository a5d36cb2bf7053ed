// The claim that a save is paid for takes `Update.growth` as given, so this checks what it charges.
import ./notation { Step }
import ./samples { pattern_of, say, SizeChange }

type Place = Int where 0 <= it <= 2
type Length = Int where 1 <= it <= 198

type Move =
  | note(longest: Place, Length)
  | retype(at: Place, Length)
  | delete(at: Place)
  | resize(SizeChange)
  | start_repair
  | cancel
  | piece(Place)

type Moves = List<Move> where it.size <= 60

fn Move.line(self, sizes: [Text], turn: Int) -> Text {
  match self {
    :note(longest, length) => {
      entries =
        List.filled_by(sizes.size, size => "x".repeat(if size == longest { length } else { 1 }))
      "note \{{entries.join("/")}}"
    }
    :retype(at, length) =>
      "change {at + 1} note \{{List.filled(sizes.size, "y".repeat(length)).join("/")}}"
    :delete(at) => "delete {at + 1}"
    :resize(change) => change.line(sizes, "N{turn}")
    :start_repair => "insert 1 row k1"
    :cancel => "cancel"
    :piece(number) => "piece {number}"
  }
}

// Adds up a measure of the steps. Of a piece in repair, it takes the larger version.
fn total(design: Pattern, measure: fn(Step) -> Int) -> Int {
  design.pieces.sum(piece => max(piece.accepted.sum(measure), (piece.draft else []).sum(measure)))
}

fn note_bytes(step: Step) -> Int {
  if step is :note(text) { text.size } else { 0 }
}

// The only other step that's drawn is `row k1`, which is two instructions.
fn price(step: Step) -> Int {
  if step is :note(text) { text.bytes.chunks(200).count() } else { 2 }
}

test "however notes come and grow, each 200 bytes that one has begun is paid for, and no more" (
  moves: Moves,
) {
  var vest = pattern_of(["note \{a/{"x".repeat(194)}/b}"]), paid = 1
  for turn, move in moves {
    before = Frozen.of(copy vest)
    _ = say(edit vest, move.line(vest.sizes, turn))
    growth = Update(before, vest).growth()
    paid += max(growth, 0)
    expect total(vest, note_bytes) <= 200 * paid
    expect growth == total(vest, price) - total(before.value, price)
  }
}
