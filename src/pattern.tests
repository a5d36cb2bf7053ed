// Adding and dropping sizes.
import ./samples { design_of, is_ok, pattern_of, say }

fn finished_mitt() -> Pattern {
  design_of("Mitt", [
    "piece Hand",
    "cast on 36/40/44",
    "round [k2, p2] to end",
    "repeat step 2 9/11/13 times",
    "round hold 8/10/12 as thumb, bo to end",
    "round resume thumb, bo to end",
    "finish",
  ])
}

test "a new size has the named size's numbers, and prints straight away" {
  var mitt = finished_mitt()
  expect say(edit mitt, "add size XL after L") == "OK The sizes are S/M/L/XL."
  expect say(edit mitt, "list") == """
      1. cast on 36/40/44/44
      2. round [k2, p2] to end
      3. repeat step 2 9/11/13/13 times
      4. round hold 8/10/12/12 as thumb, bo to end
      5. round resume thumb, bo to end
    OK That's Hand, of Hand.
    """
  printed = say(edit mitt, "print XL")
  expect is_ok(printed) and printed.starts_with("  === Mitt, size XL ===\n")
  expect printed.contains("  Cast on 44 sts.\n")
  expect printed.contains("  Rounds 2-14: work round 1 another 13 times. (44 sts)\n")
}

test "a new size is graded and checked like any other" {
  var mitt = finished_mitt()
  _ = say(edit mitt, "add size XL after L")
  expect say(edit mitt, "change 1 cast on 36/40/44") == "ERR 36/40/44 is 3 numbers, for 4 sizes."
  expect say(edit mitt, "change 1 cast on 36/40/44/50") == """
      2. round [k2, p2] to end
      XL: starts with 50 sts, and a repeat of 4 has 50 to fill, where 48 or 52 would fit.
      pick 1: change 1 cast on 36/40/44/48
      pick 2: change 1 cast on 36/40/44/52
    REPAIR Step 2 of Hand doesn't fit. Use pick, fix, change or cancel.
    """
  expect say(edit mitt, "pick 1") == "OK Hand, 5 steps: 0 sts live."
  expect is_ok(say(edit mitt, "finish"))
}

test "a new size goes on the side that's asked for, and keeps its spelling" {
  (line, sizes, counts) = each(
    ("add size xS before s", "xS/S/M/L", "1/1/2/3"),
    ("ADD Size Tall AFTER m", "S/M/Tall/L", "1/2/2/3"),
    ("add  size\tafter  before L", "S/M/after/L", "1/2/3/3"),
    ("add size {"é".repeat(20)} after S", "S/{"é".repeat(20)}/M/L", "1/1/2/3"),
  )
  var vest = pattern_of(["cast on 1/2/3"])
  expect say(edit vest, line) == "OK The sizes are {sizes}."
  expect say(edit vest, "status") == "OK Back, 1 step: {counts} sts live."
}

test "a size that can't be added is refused" {
  form = "Write it like this: add size XL after L, or add size XS before S"
  (line, reason) = each(
    ("add size L after XL", "There's no size called XL. The sizes are S/M."),
    ("add size m after S", "Each size needs a name of its own."),
    ("add size L/XL after M", "A size's name can't have a slash."),
    ("add size {"x".repeat(41)} after M", "The size's name is longer than 40 bytes."),
    ("add size Extra Large after M", form),
    ("add size L", form),
    ("add size L beside M", form),
    ("add size L after M please", form),
    ("add size", form),
  )
  var hat = Pattern("Hat", ["S", "M"])
  expect say(edit hat, line) == "ERR {reason}"
}

test "a size that's added during a repair is in the steps being repaired, and those before" {
  var vest = pattern_of(["cast on 8/10/12", "row k8/10/12", "finish"])
  _ = say(edit vest, "change 1 cast on 8/10/14")
  expect say(edit vest, "add size XL after L") == "OK The sizes are S/M/L/XL."
  expect say(edit vest, "status").starts_with("""
      2. row k8/10/12/12
      L: starts with 14 sts, and leaves 2 unworked.
      XL: starts with 14 sts, and leaves 2 unworked.
    """)
  expect say(edit vest, "cancel") == "OK Back, 2 steps, finished: 8/10/12/12 sts live."
}

test "a new size's knitter reads the entries of the size that it was copied from" {
  var vest = pattern_of([`note Work {30/32.5/35} cm in {rib}.`, "finish", "add size XS before S"])
  expect say(edit vest, "list").starts_with(`  1. note Work {30/30/32.5/35} cm in {rib}.`)
  (size, length) = each(("XS", "30"), ("S", "30"), ("M", "32.5"), ("L", "35"))
  expect say(edit vest, "print {size}").contains("\n  Work {length} cm in rib.\n")
}

test "a size can be added although that takes a note past 200 bytes" {
  entry = "x".repeat(194)
  var vest = pattern_of(["note \{a/b/{entry}}", "finish", "add size XL after L"])
  expect say(edit vest, "print XL").contains("\n  {entry}\n")
}
