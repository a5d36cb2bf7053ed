import ./samples { is_ok, pattern_of, say }

test "each step is answered with the stitches that are live and set aside" {
  var vest = Pattern("Vest", ["S", "M", "L"])
  expect say(edit vest, "cast on 8") == "ERR First name a piece, as in: piece Back"
  expect say(edit vest, "piece Back") == "OK Back, 0 steps: 0 sts live."
  expect say(edit vest, "cast on 8/10/12") == "OK Back, 1 step: 8/10/12 sts live."
  expect say(edit vest, "row hold 2/2/3 as strap, k to end")
    == "OK Back, 2 steps: 6/8/9 sts live; set aside: strap 2/2/3."
  expect say(edit vest, "short p4")
    == "OK Back, 3 steps: 6/8/9 sts live, with 4 available after the turn; set aside: strap 2/2/3."
}

test "a mismatch names each size that's wrong, until it's fixed" {
  var vest = pattern_of(["cast on 8/10/12"])
  expect say(edit vest, "row k8/11/10") == """
      2. row k8/11/10
      M: starts with 10 sts, and needs 1 more.
      L: starts with 12 sts, and leaves 2 unworked.
      pick 1: change 2 row k8/10/12
      pick 2: change 1 cast on 8/11/10
    REPAIR Step 2 of Back doesn't fit. Use pick, fix, change or cancel.
    """
  expect say(edit vest, "row p to end").starts_with("ERR Back needs a repair first.")
  expect say(edit vest, "fix row k8/10/12") == "OK Back, 2 steps: 8/10/12 sts live."
  expect say(edit vest, "fix row k1") == "ERR There's nothing to repair."
}

test "a mismatch over empty needles, a holder, an endless repeat or too many stitches says so" {
  var vest = pattern_of([])
  check_mismatch(edit vest, "row k to end", "has no stitches to work.")
  for line in ["cast on 20", "row hold 4 as x, k to end"] { expect is_ok(say(edit vest, line)) }
  mismatches: List<(Str, Str)> = [
    ("row hold 2 as x, k to end", "needs the holder x, which is already in use."),
    ("row k18, resume x, k10", "starts with 16 sts, and needs 2 more."),
    ("row yo to end", "has a repeat that uses no stitches, and so never ends."),
    ("cast on 99985", "has more than 100000 stitches."),
  ]

  for (line, problem) in mismatches { check_mismatch(edit vest, line, problem) }
}

fn check_mismatch(edit design: Pattern, line: Str, problem: Str) {
  reply = say(edit design, line)
  expect reply.contains("\n  S: {problem}\n") and reply.contains("\nREPAIR ")
  expect is_ok(say(edit design, "cancel"))
}

test "a repeat that increases or decreases is offered another count for its last 1" {
  (repeat, live) = each(("[yo, k2tog]", "21/25/29"), ("[kfb, k1]", "30/36/42"))
  var shawl = pattern_of(["piece Edge", "cast on 21/25/29"])
  expect say(edit shawl, "row k1, {repeat} to last 1, k2")
    .contains("  pick 1: change 2 row k1, {repeat} to last 2 sts, k2\n")
  expect say(edit shawl, "pick 1") == "OK Edge, 2 steps: {live} sts live."
}

test "a repeat that increases or decreases is offered another count for its 1 before a marker" {
  var cowl = Pattern("Cowl", ["S", "M"])
  for line in ["piece Body", "cast on 14/16", "round k10/12, place marker, k4"] {
    _ = say(edit cowl, line)
  }

  rest = "before marker, k2, slip marker, k to end"
  expect say(edit cowl, "round [yo, k2tog] to 1 {rest}")
    .contains(": change 3 round [yo, k2tog] to 2 sts {rest}\n")
}

test "a repeat that runs out says on which pass" {
  var vest = pattern_of(["cast on 8/10/12", "row ssk, k to last 2, k2tog"])
  expect say(edit vest, "repeat step 2 3 times")
    .contains("S: on repeat 3, step 2 starts with 2 sts, and needs 2 more.")
  expect say(edit vest, "cancel") == "OK Back, 2 steps: 6/8/10 sts live."
}

test "each piece has its own steps" {
  var vest = pattern_of(["cast on 8", "piece Left front", "cast on 4", "piece back"])
  expect say(edit vest, "list") == "  1. cast on 8\nOK That's Back, of Back, Left front."
}

test "a stitch's loops can't change under a row that uses it, even one that's being repaired" {
  var vest = pattern_of(["stitch cdd uses 3 makes 1", "cast on 6"])
  _ = say(edit vest, "row [k{each(0, 1)}, CDD] twice")
  _ = say(edit vest, "piece Front")
  expect say(edit vest, "stitch cdd uses 2 makes 1")
    == "ERR Back uses cdd, so only its meaning can change."
  expect say(edit vest, "stitch cdd uses 3 makes 1 decrease") == "OK cdd uses 3 makes 1 decrease"
}

// A row keeps its own copy of a stitch, so a redefinition would leave it checked by the old counts.
test "a stitch is in use wherever it stands, in either version of a piece in repair" {
  row = each(
    "row p2tog 3 times",
    "row p2tog to end",
    "row [[p2tog] 3 times] to end",
    "row k6, p2tog 0 times",
  )
  redefine = each("stitch p2tog uses 3 makes 1", "stitch P2TOG uses 2 makes 2")
  var vest = pattern_of(["piece Front", "cast on 6", row])
  expect say(edit vest, redefine) == "ERR Front uses p2tog, so only its meaning can change."
  expect say(edit vest, "change 2 row k7").contains("REPAIR")
  expect say(edit vest, redefine) == "ERR Front uses p2tog, so only its meaning can change."
  _ = say(edit vest, "pick 1")
  expect say(edit vest, redefine).starts_with("OK")
}

test "a stitch in use can get a meaning by its name in any case, and keeps its spelling" {
  var vest = pattern_of(["stitch MB uses 1 makes 1", "cast on 1", "row mb"])
  expect say(edit vest, "stitch mb uses 1 makes 1 bobble") == "OK MB uses 1 makes 1 bobble"
  expect say(edit vest, "finish")
    .contains("MB = bobble\n  == Back ==\n  Cast on 1 st.\n  Row 1: MB.")
}

test "a stitch's bad name is refused with the reason" {
  (name, reason) = each(
    ("k3", "A knitter could confuse k3 with k, since digits can be a count."),
    ("Hold", "Hold already means something in a row."),
    ("2x", "A stitch's name is up to 24 letters, digits or hyphens, and begins with a letter."),
  )
  var vest = Pattern("Vest", ["S", "M", "L"])
  expect say(edit vest, "stitch {name} uses 1 makes 1") == "ERR {reason}"
}

test "a row is checked by the counts that the designer last gave a stitch" {
  var vest =
    pattern_of(["stitch star uses 2 makes 1", "stitch star uses 3 makes 5", "cast on 6/9/12"])
  expect say(edit vest, "row star to end") == "OK Back, 2 steps: 10/15/20 sts live."
}

test "changing, inserting or deleting a step rechecks the later ones" {
  var vest = pattern_of(["cast on 8", "row kfb, k to end", "row p to end", "row k9"])
  (line, broken) =
    each(("change 1 cast on 8/8/10", 4), ("insert 3 row ssk, k to end", 5), ("delete 2", 3))
  expect say(edit vest, line).contains("REPAIR Step {broken} of Back doesn't fit.")
  expect say(edit vest, "fix row k to end").starts_with("OK Back, {broken} steps")
}

test "an insert that would split a repeat names the repeat by the number that it has" {
  var vest = pattern_of(["cast on 8", "row k8", "row p8", "repeat steps 2-3 twice"])
  expect say(edit vest, each("insert 3 cast on 2", "insert 3 repeat step 2 once"))
    == "ERR Step 4 can't repeat a cast-on or another repeat."
}

test "a repeat of the wrong steps is refused with the reason, as is deleting a repeat's only row" {
  var vest = pattern_of(["cast on 8", "row k8", "note Turn."])
  expect say(edit vest, "repeat steps 2-4 once") == "ERR Step 4 can only repeat steps before it."
  expect say(edit vest, "repeat steps 2-3 once")
    == "ERR What step 4 repeats has to begin and end with a row."
  expect is_ok(say(edit vest, "repeat step 2 once"))
  expect say(edit vest, "delete 2")
    == "ERR A repeat has nothing but step 2, so delete that repeat first."
}

test "a step's number has to exist" {
  var vest = pattern_of(["cast on 8"])
  expect say(edit vest, "delete 0") == "ERR Numbering starts at 1."
  expect say(edit vest, each("delete 2", "change 2 row k8")) == "ERR Back has no step 2."
  expect say(edit vest, "insert 3 row k8") == "ERR Back has no step 3."
}

test "a pattern can't grow without limit" {
  var vest = pattern_of(["cast on 1", "row k1", "row p1"])
  expect say(edit vest, "repeat steps 2-3 1/1/75000 times")
    == "ERR With its repeated rows, a piece can have at most 300000 instructions."

  long_row = "row {"k0, ".repeat(9_999)}k1"
  for _ in 0..2 { expect say(edit vest, long_row).starts_with("OK") }
  expect say(edit vest, long_row) == "ERR A pattern can have at most 30000 instructions."

  vest = pattern_of(["cast on 1", "row hold 1 as tab, resume tab, k1"])
  expect say(edit vest, "repeat step 2 14000 times").starts_with("ERR With its repeated rows")

  vest = pattern_of([])
  for i in 2..=50 { expect say(edit vest, "piece {i}").starts_with("OK") }
  expect say(edit vest, "piece 51") == "ERR A pattern can have at most 50 pieces."
}

test "picking suggestions carries a change through the later rows, one at a time" {
  var vest = pattern_of(["cast on 8/10/12", "row k8/10/12", "row bo8/10/12"])
  expect say(edit vest, "change 1 cast on 8/10/14").contains("REPAIR Step 2 ")
  expect say(edit vest, "pick 3") == "ERR There's no suggestion 3."
  expect say(edit vest, "pick 1").contains("REPAIR Step 3 ")
  expect say(edit vest, "pick 1") == "OK Back, 3 steps: 0 sts live."
  expect say(edit vest, "list").contains("3. row bo8/10/14")
  expect say(edit vest, "pick 1") == "ERR There's no suggestion 1."
}

test "a piece can't be finished while even one size has stitches set aside" {
  var vest = pattern_of(["cast on 8", "row hold 0/0/1 as strap, bo to end"])
  expect say(edit vest, "finish") == "ERR Back still has stitches set aside: strap 0/0/1."
  _ = say(edit vest, "row resume strap, bo to end")
  expect say(edit vest, "finish").ends_with("OK Back, 3 steps, finished: 0 sts live.")

  // A change has to be finished again.
  expect say(edit vest, "delete 3") == "OK Back, 2 steps: 0 sts live; set aside: strap 0/0/1."
}

test "a piece can't be finished while it's empty or in repair" {
  var vest = pattern_of([])
  expect say(edit vest, "finish") == "ERR Back has no steps yet."
  for line in ["cast on 8", "row k9"] { _ = say(edit vest, line) }
  expect say(edit vest, "finish").starts_with("ERR Back needs a repair first.")
}

test "stitches that a repeat sets aside in just one size have to be resumed in just that size" {
  var vest = pattern_of([
    "cast on 8",
    "row hold 2 as tab, k6",
    "row resume tab, k8",
    "repeat step 2 0/0/1 times",
  ])
  expect say(edit vest, "finish") == "ERR Back still has stitches set aside: tab 0/0/2."
  expect say(edit vest, "row resume tab, k8")
    .contains("M: resumes tab, but nothing is set aside by that name.")
  _ = say(edit vest, "fix repeat step 3 0/0/1 times")
  expect say(edit vest, "finish").ends_with("OK Back, 5 steps, finished: 8 sts live.")
}

test "discarding a piece never turns to a different one" {
  var vest = pattern_of(["piece Front", "piece Hood", "piece Front", "discard back"])
  expect say(edit vest, "list") == "OK That's Front, of Front, Hood."
  expect say(edit vest, "discard Back") == "ERR There's no piece called Back."
  expect say(edit vest, "discard Front") == "OK Discarded Front."
  expect say(edit vest, "cast on 8").starts_with("ERR First name a piece")
}

// There's a line here for each place where a name can be typed.
const named_lines: List<Text> = [
  "stitch mb uses 1 makes 1",
  "stitch mb uses 1 makes 1 bobble",
  "stitch mb uses 2 makes 1",
  "stitch k uses 1 makes 1 knit",
  "row mb, k to end",
  "row mb2, k2, k to end",
  "row hold 2 as tab, k to end",
  "row resume tab, k to end",
  "piece back",
  "piece front",
  "discard front",
  "cancel",
  "finish",
  "print m",
]

data Typed { line: u8, has_capitals: Bool }
type Dialogue = List<Typed> where it.size <= 30

test "typing a name in capitals changes nothing in a reply but its case" (dialogue: Dialogue) {
  var plain = pattern_of(["stitch mb uses 1 makes 1", "cast on 8"]), mixed = copy plain
  for typed in dialogue {
    line = named_lines[Int(typed.line) % named_lines.size]
    words = line.words().map(word => {
      is_name = word.trim_suffix(",") is "mb" | "mb2" | "k" | "k2" | "tab" | "back" | "front" | "m"
      if is_name and typed.has_capitals { word.upper_ascii() } else { "{word}" }
    })

    expect say(edit mixed, words.join(" ")).lower_ascii() == say(edit plain, line).lower_ascii()
  }
}
