// The claims let an edit be refused for a limit, so these check that each is just where NOTES.md
// says.
import ./samples { pattern_of, say, step_of }

test "a step, a stitch or a pair of brackets is one instruction, and a hold or a resume is ten" {
  expect written_instructions(step_of(each("cast on 80", "note Turn.", "repeat steps 2-3 9 times")))
    == 1
  expect written_instructions(step_of("row k12, [p2, [yo, ssk] 3 times] to end")) == 7
  expect written_instructions(step_of("row hold 4 as arm, resume arm")) == 21
}

test "placing, slipping or removing a marker is one instruction" {
  expect written_instructions(step_of("row place marker, slip marker, remove marker")) == 4
}

test "a repeat or a hold to the marker is as many instructions as any other repeat or hold" {
  expect written_instructions(step_of("row [k2, p2] to 1 before marker, k to marker")) == 5
  expect written_instructions(step_of("row hold to marker as arm")) == 11
}

test "a size may work exactly 300,000 instructions" {
  var vest = pattern_of(["cast on 3", "row k1, p1, k1", "note 1", "note 2"])
  times = each("74998/1/1", "1/74998/1", "1/1/74998")
  expect say(edit vest, "repeat step 2 {times} times").starts_with("OK")
  expect say(edit vest, "note 3").starts_with("ERR With its repeated rows")
  expect say(edit vest, "change 3 note 3").starts_with("OK")
  expect say(edit vest, "delete 3").starts_with("OK")
}

test "a pattern may have exactly 30,000 instructions, and can still be repaired" {
  long_row = "row {"k0, ".repeat(14_997)}k1"
  var vest = pattern_of(["cast on 1", long_row, "piece Front", "cast on 1", long_row])
  expect say(edit vest, "note 1") == "ERR A pattern can have at most 30000 instructions."
  expect say(edit vest, "change 2 row k2").contains("REPAIR")
  expect say(edit vest, each("pick 1", "cancel")) == "OK Front, 2 steps: 1 st live."
}

test "a pattern may have exactly 5,000 steps" {
  var vest = pattern_of([])
  for number in 0..40 {
    vest.turn_to("Square {number}")
    for _ in 0..125 { vest.piece().add(:note("Breathe.")) }
  }

  expect say(edit vest, "change 1 cast on 8").starts_with("OK")
  expect say(edit vest, each("row k8", "insert 2 row k8"))
    == "ERR A pattern can have at most 5000 steps."
}
