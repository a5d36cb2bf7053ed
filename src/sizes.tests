// Adding and dropping sizes.
import ./pattern { Pattern }
import ./samples { design_of, is_ok, pattern_of, say }

fn finished_mitt() -> Pattern {
  design_of("Mitt", [
    "piece Hand",
    "cast on 36/40/44",
    "round [k2, p2] to end",
    "repeat step 2 9/11/13 times",
    "round hold 8/10/12 as thumb, bo to end",
    "round resume thumb, bo to end",
    "finish",
  ])
}

test "a new size has the named size's numbers, and prints straight away" {
  var mitt = finished_mitt()
  expect say(edit mitt, "add size XL after L") == "OK The sizes are S/M/L/XL."
  expect say(edit mitt, "list") == """
      1. cast on 36/40/44/44
      2. round [k2, p2] to end
      3. repeat step 2 9/11/13/13 times
      4. round hold 8/10/12/12 as thumb, bo to end
      5. round resume thumb, bo to end
    OK That's Hand, of Hand.
    """
  printed = say(edit mitt, "print XL")
  expect is_ok(printed) and printed.starts_with("  === Mitt, size XL ===\n")
  expect printed.contains("  Cast on 44 sts.\n")
  expect printed.contains("  Rounds 2-14: work round 1 another 13 times. (44 sts)\n")
}

test "a new size is graded and checked like any other" {
  var mitt = finished_mitt()
  _ = say(edit mitt, "add size XL after L")
  expect say(edit mitt, "change 1 cast on 36/40/44") == "ERR 36/40/44 is 3 numbers, for 4 sizes."
  expect say(edit mitt, "change 1 cast on 36/40/44/50") == """
      2. round [k2, p2] to end
      XL: starts with 50 sts, and a repeat of 4 has 50 to fill, where 48 or 52 would fit.
      pick 1: change 1 cast on 36/40/44/48
      pick 2: change 1 cast on 36/40/44/52
    REPAIR Step 2 of Hand doesn't fit. Use pick, fix, change or cancel.
    """
  expect say(edit mitt, "pick 1") == "OK Hand, 5 steps: 0 sts live."
  expect is_ok(say(edit mitt, "finish"))
}

test "a new size goes on the side that's asked for, and keeps its spelling" {
  (line, sizes, counts) = each(
    ("add size xS before s", "xS/S/M/L", "1/1/2/3"),
    ("ADD Size Tall AFTER m", "S/M/Tall/L", "1/2/2/3"),
    ("add  size\tafter  before L", "S/M/after/L", "1/2/3/3"),
    ("add size {"é".repeat(20)} after S", "S/{"é".repeat(20)}/M/L", "1/1/2/3"),
  )
  var vest = pattern_of(["cast on 1/2/3"])
  expect say(edit vest, line) == "OK The sizes are {sizes}."
  expect say(edit vest, "status") == "OK Back, 1 step: {counts} sts live."
}

test "a size that can't be added is refused" {
  form = "Write it like this: add size XL after L, or add size XS before S"
  (line, reason) = each(
    ("add size L after XL", "There's no size called XL. The sizes are S/M."),
    ("add size m after S", "Each size needs a name of its own."),
    ("add size L/XL after M", "A size's name can't have a slash."),
    ("add size {"x".repeat(41)} after M", "The size's name is longer than 40 bytes."),
    ("add size Extra Large after M", form),
    ("add size L", form),
    ("add size L beside M", form),
    ("add size L after M please", form),
    ("add size", form),
  )
  var hat = Pattern("Hat", ["S", "M"])
  expect say(edit hat, line) == "ERR {reason}"
}

test "a size that's added during a repair is in the steps being repaired, and those before" {
  var vest = pattern_of(["cast on 8/10/12", "row k8/10/12", "finish"])
  _ = say(edit vest, "change 1 cast on 8/10/14")
  expect say(edit vest, "add size XL after L") == "OK The sizes are S/M/L/XL."
  expect say(edit vest, "status").starts_with("""
      2. row k8/10/12/12
      L: starts with 14 sts, and leaves 2 unworked.
      XL: starts with 14 sts, and leaves 2 unworked.
    """)
  expect say(edit vest, "cancel") == "OK Back, 2 steps, finished: 8/10/12/12 sts live."
}

test "a new size's knitter reads the entries of the size that it was copied from" {
  var vest = pattern_of([`note Work {30/32.5/35} cm in {rib}.`, "finish", "add size XS before S"])
  expect say(edit vest, "list").starts_with(`  1. note Work {30/30/32.5/35} cm in {rib}.`)
  (size, length) = each(("XS", "30"), ("S", "30"), ("M", "32.5"), ("L", "35"))
  expect say(edit vest, "print {size}").contains("\n  Work {length} cm in rib.\n")
}

test "a size can be added although that takes a note past 200 bytes" {
  entry = "x".repeat(194)
  var vest = pattern_of(["note \{a/b/{entry}}", "finish", "add size XL after L"])
  expect say(edit vest, "print XL").contains("\n  {entry}\n")
}

test "sizes come and go in every count of every piece, and the current piece stays" {
  var wrap = design_of("Wrap", [
    "piece Front",
    "cast on 20/24/28",
    "row k4/4/6, place marker, [k1, [yo, k2tog] 1/2/2 times] twice, k to last 1/2/3, p1/2/3",
    "row p to 1/2/3 before marker, p1/2/3, slip marker, p to end",
    "piece Band",
    "cast on 5/7/9",
    "add size Tall after M",
  ])
  expect say(edit wrap, "status") == "OK Band, 1 step: 5/7/7/9 sts live."
  expect say(edit wrap, "piece Front")
    .starts_with("  S: 4 | 16\n  M: 4 | 20\n  Tall: 4 | 20\n  L: 6 | 22\nOK ")
  expect say(edit wrap, "drop size L") == "OK The sizes are S/M/Tall."
  expect say(edit wrap, "drop size M") == "OK The sizes are S/Tall."
  expect say(edit wrap, "list") == """
      1. cast on 20/24
      2. row k4, place marker, [k1, [yo, k2tog] 1/2 times] twice, k to last 1/2 sts, p1/2
      3. row p to 1/2 sts before marker, p1/2, slip marker, p to end
    OK That's Front, of Front, Band.
    """
}

test "any size but the only one can be dropped, even before there's a piece" {
  var hat = Pattern("Hat", ["S", "M"])
  expect say(edit hat, "drop size L") == "ERR There's no size called L. The sizes are S/M."
  expect say(edit hat, "drop size") == "ERR The size's name is missing."
  expect say(edit hat, "drop size S M") == "ERR There's no size called S M. The sizes are S/M."
  expect say(edit hat, "drop size S") == "OK The sizes are M."
  expect say(edit hat, "drop size M") == "ERR A pattern needs at least one size."
  expect say(edit hat, "add size S before M") == "OK The sizes are S/M."
}

test "a pattern may have exactly 20 sizes" {
  var blanket = Pattern("Blanket", List.filled_by(19, size => "s{size}"))
  expect is_ok(say(edit blanket, "add size Big after s18"))
  expect say(edit blanket, "add size Huge after Big") == "ERR A pattern can have at most 20 sizes."
  expect is_ok(say(edit blanket, "drop size s0"))
  expect say(edit blanket, "add size Huge after Big").ends_with("/s18/Big/Huge.")
}

test "a repair goes on for as long as a size that's left doesn't fit" {
  var vest = pattern_of(["cast on 8/10/12", "row k8/10/12", "row p to end", "row k8/10/12"])
  for line in ["finish", "change 1 cast on 8/11/13", "fix row k8/11/12"] {
    _ = say(edit vest, line)
  }

  expect say(edit vest, "drop size L") == "OK The sizes are S/M."
  expect say(edit vest, "status").starts_with("  4. row k8/10\n  M: starts with 11 sts")
  expect say(edit vest, "cancel") == "OK Back, 4 steps, finished: 8/10 sts live."
}

test "dropping the only size that doesn't fit ends a repair, in whichever piece it is" {
  var vest = pattern_of(["cast on 8/10/12", "row [k2] to end", "finish"])
  for line in ["change 1 cast on 6/10/13", "piece Front"] { _ = say(edit vest, line) }
  expect say(edit vest, "drop size L") == "OK The sizes are S/M."
  expect say(edit vest, "piece Back") == "OK Back, 2 steps: 6/10 sts live."
  expect say(edit vest, "cancel") == "ERR There's nothing to cancel."
}

test "a repair that a drop ends can't leave a finished piece with stitches set aside" {
  var vest = pattern_of(["cast on 8", "row k8", "finish"])
  expect say(edit vest, "row hold 2 as tab, k6/6/7").contains("REPAIR")
  _ = say(edit vest, "drop size L")
  expect say(edit vest, "print") == "ERR Back isn't finished."
  expect say(edit vest, "finish") == "ERR Back still has stitches set aside: tab 2."
}

test "a dropped size's entry leaves each list, down to the last" {
  var vest = pattern_of([`note Work {30/32.5/35} cm.`, "finish", "drop size M"])
  expect say(edit vest, "list").starts_with(`  1. note Work {30/35} cm.`)
  for line in ["drop size S", "add size XL after L"] { _ = say(edit vest, line) }
  expect say(edit vest, "list").starts_with(`  1. note Work {35} cm.`)
  expect say(edit vest, "print").count("\n  Work 35 cm.\n") == 2
}
