import ./samples { lines_of, piece_of, step_of }

test "a row that's wrong in one size isn't accepted, and blocks the next until it's repaired" {
  var back = piece_of(["cast on 4/5/6", "row k4/5/7"])
  expect lines_of(back.accepted) == ["cast on 4/5/6"] and back.broken_step() == 1
  expect back.add(step_of("row p to end")) fails Refusal { .. }

  back.change(1, step_of("row k4/5/6"))
  expect lines_of(back.accepted) == ["cast on 4/5/6", "row k4/5/6"] and back.draft is none
}

test "changing an early step rechecks each later one, and can be canceled as a whole" {
  original = piece_of(["cast on 4", "row k to end", "row p4", "row k4"])
  var back = copy original
  back.change(0, step_of("cast on 4/4/5"))
  expect back.broken_step() == 2
  back.change(2, step_of("row p to end"))
  expect back.broken_step() == 3
  back.cancel_repair()
  expect back == original
}

test "a repeat covers earlier rows, and any notes between them" {
  var back = piece_of(["cast on 4", "row k4", "note Turn.", "row p4", "repeat steps 2-4 twice"])
  expect back.draft is none
  range = each("1-2", "2-3", "3", "4-5", "6", "4-99")
  expect back.add(step_of("repeat steps {range} once")) fails Refusal { .. }
}

const ribbed: List<Text> = ["cast on 4", "row sl4", "row k4", "row p4", "repeat steps 3-4 twice"]

test "a repeat follows its rows when a step is inserted" {
  var back = piece_of(ribbed.map(line => line[..]))
  (number, range) = each((2, "4-5"), (3, "4-5"), (4, "3-5"), (5, "3-4"))
  back.insert(number - 1, step_of("row k2, p2"))
  expect lines_of(back.accepted)[number - 1] == "row k2, p2"
  expect lines_of(back.accepted)[5] == "repeat steps {range} twice"
}

test "a repeat follows its rows when a step is deleted" {
  var back = piece_of(ribbed.map(line => line[..]))
  (number, range) = each((2, "steps 2-3"), (3, "step 3"), (4, "step 3"))
  back.delete(number - 1)
  expect not lines_of(back.accepted).has(ribbed[number - 1])
  expect lines_of(back.accepted)[3] == "repeat {range} twice"
}

test "deleting a repeat's first or last row leaves the notes beside it outside the repeat" {
  var back = piece_of([
    "cast on 4",
    "row k4",
    "note Turn.",
    "note Count.",
    "row p4",
    "repeat steps 2-5 twice",
  ])
  (number, range) = each((2, "step 4"), (3, "steps 2-4"), (5, "step 2"))
  back.delete(number - 1)
  expect lines_of(back.accepted)[4] == "repeat {range} twice"
}

test "a repeat's only row can't be deleted" {
  var back = piece_of(["cast on 4", "row k4", "row p4", "repeat step 2 twice"])
  expect back.delete(1) fails Refusal { .. }
}
