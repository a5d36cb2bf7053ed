test "a note is charged for each 200 bytes that it has begun, but is one instruction in a pattern" {
  (size, count) = each((1, 1), (200, 1), (201, 2), (400, 2), (401, 3), (3_746, 19))
  note = Step.note("x".repeat(size))
  expect step_price(note) == count and limits.written_instructions(note) == 1
}
