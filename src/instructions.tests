import ./samples { pattern_of, say }

test "each size gets its own numbers, row numbers and abbreviations" {
  var vest = pattern_of([
    "cast on 8/10/12",
    "row k1, [[m1, k1] 0/1/2 times] twice, k to end",
    "note Mark this side.",
    "row p to last 1/2/2, k1/2/2",
    "repeat steps 2-4 0/1/3 times",
    "short k3",
    "row p3",
    "round hold 2/3/4 as strap, bo to end",
    "round resume strap, bo2, k0/1/2",
  ])
  printed = say(edit vest, "finish")
  expect printed.starts_with("""
      === Vest, size S ===
      k = knit
      p = purl
      bo = bind off (the loop that remains is the first of the next stitches)
      == Back ==
      Cast on 8 sts.
      Row 1: k1, k to end. (8 sts)
      Mark this side.
      Row 2: p to last 1 st, k1. (8 sts)
      Row 3: k3, turn. (8 sts)
      Row 4: p3. (8 sts)
      Round 5: put the next 2 sts on holder strap, bo to end. (0 sts)
      Round 6: return the sts on holder strap to the left needle, bo2. (0 sts)
    """)
  expect printed.contains("Row 1: k1, [m1, k1] twice, k to end. (12 sts)")
  expect printed.contains("Rows 3-4: work rows 1-2 once more. (14 sts)")
  expect say(edit vest, "print l") == """
      === Vest, size L ===
      k = knit
      p = purl
      m1 = make one
      bo = bind off (the loop that remains is the first of the next stitches)
      == Back ==
      Cast on 12 sts.
      Row 1: k1, [[m1, k1] twice] twice, k to end. (16 sts)
      Mark this side.
      Row 2: p to last 2 sts, k2. (16 sts)
      Rows 3-8: work rows 1-2 another 3 times. (28 sts)
      Row 9: k3, turn. (28 sts)
      Row 10: p3. (28 sts)
      Round 11: put the next 4 sts on holder strap, bo to end. (0 sts)
      Round 12: return the sts on holder strap to the left needle, bo2, k2. (2 sts)
      This leaves 2 sts on the needle.
    OK That's Vest in size L.
    """
  expect say(edit vest, "print").count("=== Vest, size") == 3
  expect say(edit vest, "print XL") == "ERR The sizes are S/M/L."
}

test "after a change, nothing is printed until the piece fits and is finished again" {
  var vest = pattern_of(["cast on 8", "row bo8", "finish"])
  original = say(edit vest, "print")
  _ = say(edit vest, "change 1 cast on 8/8/9")
  expect say(edit vest, "print S").starts_with("ERR Back needs a repair first.")
  _ = say(edit vest, "cancel")
  expect say(edit vest, "print") == original

  for line in ["change 1 cast on 8/8/9", "pick 1"] { _ = say(edit vest, line) }
  expect say(edit vest, "print") == "ERR Back isn't finished."
  expect say(edit vest, "finish").contains("Row 1: bo9. (0 sts)")
}

test "a pattern isn't printed with a piece missing" {
  var vest = pattern_of(["cast on 8", "finish", "piece Front", "cast on 9", "piece Back"])
  expect say(edit vest, "print") == "ERR Front isn't finished."
  _ = say(edit vest, "piece Front")
  expect not say(edit vest, "finish").contains("Back")
  printed = say(edit vest, "print")
  expect printed.count("== Back ==") == 3 and printed.count("== Front ==") == 3

  vest = Pattern("Vest", ["S"])
  expect say(edit vest, "print") == "ERR There are no pieces to print."
}
