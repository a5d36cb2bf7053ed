// A reply is held as lines, as their copy from the thread that made them, and as a text that
// doubles as it grows. So it takes up to four times its size.
import ./samples { say }

// The listener doesn't reserve this much or less.
const unreserved = 64 << 10

fn blanket(size_count: Size) -> Pattern {
  var design = Pattern("Blanket", List.filled_by(size_count, size => "s{size}"))
  design.turn_to("Panel")
  expect say(edit design, "cast on 8").starts_with("OK")
  design
}

fn check_reservation(edit design: Pattern, line: Str) {
  :command(command) = protocol.parse(line) else panic("that isn't a command for a pattern")
  reserved = max(memory_needed(design, command), unreserved)
  reply = say(edit design, line)
  expect not reply.starts_with("ERR") and reserved >= 4 * reply.size
}

test "printing long notes in every size reserves the memory that it takes" {
  var design = blanket(20)
  for _ in 0..20 { _ = say(edit design, "note {"x".repeat(200)}") }
  check_reservation(edit design, "finish")
}
