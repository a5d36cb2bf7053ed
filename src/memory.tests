// What's reserved has to be four times the reply, for the reason that's given at `reply_copies`.
import ./samples { is_ok, say }

// The listener doesn't reserve this much or less.
const unreserved = 64 << 10

fn blanket(size_count: Size) -> Pattern {
  var design = Pattern("Blanket", List.filled_by(size_count, size => "s{size}"))
  design.turn_to("Panel")
  expect say(edit design, "cast on 8").starts_with("OK")
  design
}

fn check_reservation(edit design: Pattern, line: Str) {
  :command(command) = protocol.parse(line) else panic("that isn't a command for a pattern")
  reserved = max(needed_for(design, command), unreserved)
  reply = say(edit design, line)
  expect not reply.starts_with("ERR") and reserved >= 4 * reply.size
}

test "printing long notes in every size reserves the memory that it takes" {
  var design = blanket(20)
  for _ in 0..20 { _ = say(edit design, "note {"x".repeat(200)}") }
  check_reservation(edit design, "finish")
}

test "printing the longest sections in every size reserves the memory that it takes" {
  var design = blanket(20)
  for line in [
    "cast on 99992",
    "round {"k4000, place marker, ".repeat(20)}k to end",
    "row k to end",
  ] {
    expect is_ok(say(edit design, line))
  }

  for _ in 0..100 { _ = say(edit design, "repeat step 4 twice") }
  for line in ["status", "finish", "print"] { check_reservation(edit design, line) }
}

type Filler = note | defined_stitch | long_row | holder | repeat | piece | markers
type Fillers = List<Filler> where it.size <= 3
type Copies = Int where 1 <= it <= 100
type SizeCount = Int where 1 <= it <= 20

// Each has the longest names and text that it can.
fn Filler.lines(self, number: Int) -> List<Text> {
  name = "n{number}".pad_end(24, 'x')
  prose = "x".repeat(200)
  match self {
    :note => ["note {prose}"]
    :defined_stitch => ["stitch {name} uses 0 makes 0 {prose}", "row {name}, k to end"]
    :long_row => [
      "stitch {name} uses 0 makes 0",
      "row {"{name} 100000 times, ".repeat(10)}k to end",
    ]
    :holder => ["row hold 8 as {name.pad_end(40, 'x')}, resume {name.pad_end(40, 'x')}, k to end"]
    :markers => [
      "row {"place marker, ".repeat(20)}k to end",
      "row {"k to marker, remove marker, ".repeat(20)}k to end",
    ]
    :repeat => ["insert 2 row k to end", "repeat step 2 twice"]
    :piece => ["finish", "piece {"{number % 40}".pad_end(40, 'x')}", "cast on 8"]
  }
}

test "whatever fills a pattern, a long reply reserves the memory that it takes" (
  fillers: Fillers,
  copies: Copies,
  size_count: SizeCount,
) {
  set_time_limit(120s)
  var design = blanket(size_count)
  for at, filler in fillers {
    for number in at * copies..(at + 1) * copies {
      for line in filler.lines(number) { expect not say(edit design, line).starts_with("ERR") }
    }
  }

  for line in ["stitches", "list", "finish", "print s0", "print"] {
    check_reservation(edit design, line)
  }
}

// Each of these notes comes to have 19 long entries, of which a size prints just one.
fn with_grown_notes() -> Pattern {
  var design = blanket(2)
  for _ in 0..50 { _ = say(edit design, "note \{{"x".repeat(196)}/y}") }
  for size in 2..20 { expect is_ok(say(edit design, "add size s{size} after s0")) }
  design
}

test "notes that grew with the sizes reserve the memory that they take" {
  var design = with_grown_notes()
  for line in ["list", "finish", "print"] { check_reservation(edit design, line) }
}

test "notes that grew with the sizes don't reserve so much that printing is turned away" {
  var design = with_grown_notes()
  _ = say(edit design, "finish")
  expect needed_for(design, :print(none)) <= 8 * say(edit design, "print").size
}
