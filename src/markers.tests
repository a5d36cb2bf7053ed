import ./pattern { Pattern }
import ./samples { is_ok, pattern_of, say }

// A reply's lines about each size, without the step, the suggestions or the last line.
fn size_lines(reply: Str) -> List<Text> {
  reply.lines()
    .filter(line => line.first_bytes(5) is "  S: " | "  M: " | "  L: ")
    .map(line => "{line.trim()}")
}

fn in_all_sizes(text: Str) -> List<Text> { ["S", "M", "L"].map(size => "{size}: {text}") }

fn sections_after(edit design: Pattern, line: Str) -> List<Text> {
  reply = say(edit design, line)
  expect is_ok(reply)
  expect say(edit design, "status") == reply
  size_lines(reply)
}

const divided: List<Str> = ["cast on 10", "round k4, place marker, k to end"]

test "status gives the sections of just the sizes that have markers" {
  var vest = pattern_of(divided + ["round k4, remove marker, k6", "repeat step 2 0/1/2 times"])
  expect say(edit vest, "status") == "  M: 4 | 6\n  L: 4 | 0 | 6\nOK Back, 4 steps: 10 sts live."
}

test "a row turns the sections, on every pass of a repeat, and a round doesn't" {
  var vest = pattern_of(["cast on 20"])
  expect sections_after(edit vest, "row k4, place marker, k to end") == in_all_sizes("16 | 4")
  expect sections_after(edit vest, "round p to end") == in_all_sizes("16 | 4")
  expect sections_after(edit vest, "change 3 row p to end") == in_all_sizes("4 | 16")
  expect sections_after(edit vest, "repeat step 3 0/1/2 times")
    == ["S: 4 | 16", "M: 16 | 4", "L: 4 | 16"]
}

test "a marker at the end stays on the left needle until the row ends" {
  var vest = pattern_of(["cast on 10", "round k to end, place marker"])
  (line, sections) = each(
    ("round k to end, yo", "11 | 0"),
    ("round k to end, slip marker, yo", "10 | 1"),
    ("round k to end, remove marker, yo, place marker", "11 | 0"),
    ("row k to end", "0 | 10"),
  )
  expect sections_after(edit vest, line) == in_all_sizes(sections)
}

test "a short row leaves a marker at the turn on the needle that it's on" {
  var vest = pattern_of(divided + ["short k4, slip marker"])
  expect sections_after(edit vest, "row yo, p4") == in_all_sizes("4 | 7")
  expect sections_after(edit vest, "change 3 short k4") == in_all_sizes("5 | 6")
}

test "markers come off when a row leaves no live stitches" {
  var vest = pattern_of(divided)
  line = each("round bo to end", "short bo10", "row hold 4 as a, hold 6 as b, place marker")
  expect sections_after(edit vest, line) == []
  expect sections_after(edit vest, "cast on 6") == []
}

test "a mistake at a marker enters repair mode, and says what's wrong" {
  across = "would take loops from both sides of the marker that's 6 sts from the end."
  (line, problem) = each(
    (
      "round k3, {each("slip", "remove")} marker, k to end",
      "still has 1 st before the marker, so it can't be slipped or removed.",
    ),
    ("round k5, slip marker, k to end", "needs a marker, and has none on the left needle."),
    ("round k5, k to marker, k to end", "needs a marker, and has none on the left needle."),
    ("round k5, hold to marker as a", "needs a marker, and has none on the left needle."),
    ("round k to 5 before marker, k to end", "has 4 sts before the marker, and needs 1 more."),
    (
      "round [k2, p1] to marker, k to end",
      "has 4 to fill before the marker with a repeat of 3, where 3 or 6 would fit.",
    ),
    (
      "round yo to marker, k to end",
      "has a repeat that uses no stitches, and so never ends at the marker.",
    ),
    ("round k2, hold 3 as a, k to end", "has a hold that {across}"),
    ("round [k1, [k2tog] twice] twice", "has a stitch that {across}"),
    ("round {"place marker, ".repeat(20)}k to end", "would have more than 20 markers at once."),
  )
  var vest = pattern_of(divided)
  reply = say(edit vest, line)
  expect reply.contains("\nREPAIR Step 3 ") and size_lines(reply) == in_all_sizes(problem)
  expect say(edit vest, "status") == reply
  expect sections_after(edit vest, "cancel") == in_all_sizes("4 | 6")
  expect sections_after(edit vest, "round {"place marker, ".repeat(19)}k to end")
    == in_all_sizes("{"0 | ".repeat(19)}4 | 6")
  expect say(edit vest, "round [k2, place marker] to end").starts_with("ERR ")
}

test "a decrease across a marker is wrong in just that size, and can be moved off it" {
  var vest = pattern_of(["cast on 12", "round k4/5/6, place marker, k to end"])
  wrong: List<Text> = [
    "M: has a stitch that would take loops from both sides of the marker that's 7 sts from the end.",
  ]
  expect size_lines(say(edit vest, "round k2tog to end")) == wrong
  _ = say(edit vest, "cancel")
  reply = say(edit vest, "round k4, k2tog, k to end")
  expect size_lines(reply) == wrong
  expect reply.contains("pick 1: change 3 round k4/3/4, k2tog, k to end\n")
  expect sections_after(edit vest, "pick 1") == ["S: 4 | 7", "M: 4 | 7", "L: 5 | 6"]
}

test "a stitch goes on the side of the marker where it's worked" {
  var vest = pattern_of(["cast on 10"])
  lines: List<(Str, Str)> = [
    ("round k4, place marker, k to end", "4 | 6"),
    ("round k4, yo, k to end", "5 | 6"),
    ("round k to marker, slip marker, yo, k to end", "5 | 7"),
    ("short k to marker, slip marker, k2", "7 | 5"),
    ("row p to end", "5 | 7"),
    ("cast on 3", "8 | 7"),
    ("round k to marker, hold 2 as a, k to end", "8 | 5"),
    ("round k to marker, resume a, k to end", "10 | 5"),
  ]

  for (line, sections) in lines {
    expect sections_after(edit vest, line) == in_all_sizes(sections)
    expect say(edit vest, "status").contains("with 7 available") == line.starts_with("short")
  }

  for line in ["round bo to end", "cast on 6"] { expect sections_after(edit vest, line) == [] }
}

test "a repeat or a hold to the marker may take nothing, and leaves the marker" {
  var vest = pattern_of(divided)
  line = "round k4, k to marker, hold to marker as a, hold 0 as b, yo, slip marker, k to end"
  expect sections_after(edit vest, line) == in_all_sizes("5 | 6")
}

test "a repeat that decreases too far is wrong in just that size, and can be shortened" {
  var vest = pattern_of([
    "cast on 16",
    "round k4, place marker, k8, place marker, k to end",
    "round k to marker, slip marker, ssk, k to 2 before marker, k2tog, k to end",
  ])
  reply = say(edit vest, "repeat step 3 1/2/3 times")
  expect size_lines(reply)
    == ["L: on repeat 3, step 3 has 0 sts before the marker, and needs 2 more."]
  expect reply.contains("pick 1: change 4 repeat step 3 1/2/2 times\n")
  expect sections_after(edit vest, "pick 1") == ["S: 4 | 4 | 4", "M: 4 | 2 | 4", "L: 4 | 2 | 4"]
}
