import ./samples { pattern_of, say }

test "each size gets its own numbers, row numbers and abbreviations" {
  var vest = pattern_of([
    "cast on 8/10/12",
    "row k1, [[m1, k1] 0/1/2 times] twice, k to end",
    "note Mark this side.",
    "row p to last 1/2/2, k1/2/2",
    "repeat steps 2-4 0/1/3 times",
    "short k3",
    "row p3",
    "round hold 2/3/4 as strap, bo to end",
    "round resume strap, bo2, k0/1/2",
  ])
  printed = say(edit vest, "finish")
  expect printed.starts_with("""
      === Vest, size S ===
      k = knit
      p = purl
      bo = bind off (the loop that remains is the first of the next stitches)
      == Back ==
      Cast on 8 sts.
      Row 1: k1, k to end. (8 sts)
      Mark this side.
      Row 2: p to last 1 st, k1. (8 sts)
      Row 3: k3, turn. (8 sts)
      Row 4: p3. (8 sts)
      Round 5: put the next 2 sts on holder strap, bo to end. (0 sts)
      Round 6: return the sts on holder strap to the left needle, bo2. (0 sts)
    """)
  expect printed.contains("Row 1: k1, [m1, k1] twice, k to end. (12 sts)")
  expect printed.contains("Rows 3-4: work rows 1-2 once more. (14 sts)")
  expect say(edit vest, "print l") == """
      === Vest, size L ===
      k = knit
      p = purl
      m1 = make one
      bo = bind off (the loop that remains is the first of the next stitches)
      == Back ==
      Cast on 12 sts.
      Row 1: k1, [[m1, k1] twice] twice, k to end. (16 sts)
      Mark this side.
      Row 2: p to last 2 sts, k2. (16 sts)
      Rows 3-8: work rows 1-2 another 3 times. (28 sts)
      Row 9: k3, turn. (28 sts)
      Row 10: p3. (28 sts)
      Round 11: put the next 4 sts on holder strap, bo to end. (0 sts)
      Round 12: return the sts on holder strap to the left needle, bo2, k2. (2 sts)
      This leaves 2 sts on the needle.
    OK That's Vest in size L.
    """
  expect say(edit vest, "print").count("=== Vest, size") == 3
  expect say(edit vest, "print XL") == "ERR The sizes are S/M/L."
}

test "a cast-on of 0 is left out but a hold of 0 isn't, and a repeated round and row are rows" {
  var vest = pattern_of([
    "cast on 8",
    "cast on 0/2/4",
    "round hold 0/2/4 as x, k to end",
    "row resume x, p to end",
    "repeat steps 3-4 once",
    "finish",
  ])
  expect say(edit vest, "print S") == """
      === Vest, size S ===
      k = knit
      p = purl
      == Back ==
      Cast on 8 sts.
      Round 1: put the next 0 sts on holder x, k to end. (8 sts)
      Row 2: return the sts on holder x to the left needle, p to end. (8 sts)
      Rows 3-4: work rows 1-2 once more. (8 sts)
      This leaves 8 sts on the needle.
    OK That's Vest in size S.
    """
}

test "after a change, nothing is printed until the piece fits and is finished again" {
  var vest = pattern_of(["cast on 8", "row bo8", "finish"])
  original = say(edit vest, "print")
  _ = say(edit vest, "change 1 cast on 8/8/9")
  expect say(edit vest, "print S").starts_with("ERR Back needs a repair first.")
  _ = say(edit vest, "cancel")
  expect say(edit vest, "print") == original

  for line in ["change 1 cast on 8/8/9", "pick 1"] { _ = say(edit vest, line) }
  expect say(edit vest, "print") == "ERR Back isn't finished."
  expect say(edit vest, "finish").contains("Row 1: bo9. (0 sts)")
}

test "a pattern isn't printed with a piece missing" {
  var vest = pattern_of(["cast on 8", "finish", "piece Front", "cast on 9", "piece Back"])
  expect say(edit vest, "print") == "ERR Front isn't finished."
  _ = say(edit vest, "piece Front")
  expect not say(edit vest, "finish").contains("Back")
  printed = say(edit vest, "print")
  expect printed.count("== Back ==") == 3 and printed.count("== Front ==") == 3

  vest = Pattern("Vest", ["S"])
  expect say(edit vest, "print") == "ERR There are no pieces to print."
}

// ## Markers

test "a count gives the sections in the direction that the next row goes" {
  var vest = pattern_of([
    "cast on 20",
    "row k4, place marker, k to end",
    "row p to end",
    "repeat step 3 0/1/2 times",
    "row k to 2 before marker, k2tog, slip marker, k to end",
  ])
  expect say(edit vest, "status").starts_with("  S: 16 | 3\n  M: 4 | 15\n  L: 16 | 3\nOK ")
  printed = say(edit vest, "finish")
  expect printed.ends_with("\nOK Back, 5 steps, finished: 19 sts live.")
  expect printed.starts_with("""
      === Vest, size S ===
      k = knit
      p = purl
      k2tog = knit two together
      {about_markers}
      == Back ==
      Cast on 20 sts.
      Row 1: k4, place marker, k to end. (20 sts: 16 | 4)
      Row 2: p to end. (20 sts: 4 | 16)
      Row 3: k to 2 sts before marker, k2tog, slip marker, k to end. (19 sts: 16 | 3)
      This leaves 19 sts on the needle.
    """)
  expect printed.contains("Row 3: work row 2 once more. (20 sts: 16 | 4)")
}

test "each size reads its own count before a marker, and has sections only while it has markers" {
  var vest = pattern_of([
    "cast on 8",
    "round k4, place marker, k to end",
    "round [p0/1/1, k1/0/0] to 0/1/2 before marker, hold to marker as a, remove marker, resume a, k to end",
    "finish",
  ])
  (size, stop) = each(
    ("S", "[k1] to marker"),
    ("M", "[p1] to 1 st before marker"),
    ("L", "[p1] to 2 sts before marker"),
  )
  rest = "remove marker, return the sts on holder a to the left needle, k to end. (8 sts)"
  expect say(edit vest, "print {size}")
    .contains("Round 2: {stop}, put the sts up to the marker on holder a, {rest}\n")
}

test "markers are explained once, above the first piece, if what's printed places one" {
  var vest = pattern_of(["cast on 8", "finish"])
  for piece in ["Front", "Hood"] {
    for line in ["piece {piece}", "cast on 8", "row place marker, k8"] { _ = say(edit vest, line) }
    expect say(edit vest, "finish").count("{about_markers}\n  == {piece} ==") == 3
  }

  printed = say(edit vest, "print M")
  expect printed.count(about_markers) == 1 and printed.contains("{about_markers}\n  == Back ==")
  _ = say(edit vest, "piece Back")
  expect not say(edit vest, "finish").contains("marker")
}

test "a round with nothing to work doesn't tell a knitter who has markers to turn" {
  (first, printed) = each(
    ("round k2, place marker, k6", "Row 2: turn. (8 sts: 6 | 2)\n  Round 3: k0. (8 sts: 6 | 2)"),
    ("round k8", "Row 2: turn. (8 sts)\n  Round 3: turn. (8 sts)"),
  )
  var vest = pattern_of(["cast on 8", first, "short k0/1/2", "round p0/1/2", "finish"])
  expect say(edit vest, "print S").contains(printed)
}

// The text is what the program printed before it had markers.
test "stitches named pm and slip are no markers" {
  var vest = pattern_of([
    "stitch pm uses 0 makes 0 place marker",
    "stitch slip uses 1 makes 1 slip one",
    "cast on 10",
    "row k3, pm, slip2, k to end",
    "finish",
  ])
  expect say(edit vest, "print S") == """
      === Vest, size S ===
      k = knit
      pm = place marker
      slip = slip one
      == Back ==
      Cast on 10 sts.
      Row 1: k3, pm, slip twice, k to end. (10 sts)
      This leaves 10 sts on the needle.
    OK That's Vest in size S.
    """
  expect say(edit vest, "row k2tog to end") == "OK Back, 3 steps: 5 sts live."
}
