// Every proof takes these counts on trust.
test "the built-in stitches use and make what they do on the needles" {
  counts = standard().definitions
    .map(known => "{known.stitch.name} {known.stitch.loops.uses}>{known.stitch.loops.makes}")
  expect counts == [
    "k 1>1", "p 1>1", "sl 1>1", "yo 0>1", "m1 0>1", "kfb 1>2",
    "k2tog 2>1", "p2tog 2>1", "ssk 2>1", "co 0>1", "pu 0>1", "bo 1>0",
  ]
}

test "a stitch is found in either case, and can be redefined" {
  var known = standard()
  known.define(Definition("C4F", 4, 3, ""))
  known.define(Definition("C4F", 4, 4, "cable"))
  expect known.get("c4f") == Stitch { name: "C4F", loops: Loops { uses: 4, makes: 4 } }
  expect known.definitions.size == standard().definitions.size + 1
}

test "a name that could be misread in a row is refused" {
  var known = standard()
  name = each("k2", "K12", "m", "Hold", "resume", "", "2x", "a,b", "x".repeat(25))
  expect known.define(Definition(name, 1, 1, "")) fails Refusal { .. }
}

test "the dictionary has a limit" {
  var known = standard()
  for i in known.definitions.size..max_definitions { known.define(Definition("x{i}", 1, 1, "")) }
  expect known.define(Definition("more", 1, 1, "")) fails Refusal { .. }
}
