import ./samples { lines_of, step_of }

test "every count, and every list in a note, gets the entries of the sizes that are asked for" {
  (before, after) = each(
    ("cast on 1/2/3", "cast on 3/1/1/3"),
    ("repeat steps 2-3 1/2/3 times", "repeat steps 2-3 3/1/1/3 times"),
    ("short k1/2/3, yo, p4", "short k3/1/1/3, yo, p4"),
    (
      "row [k1, [p1/2/3] 4/5/6 times] 7/8/9 times",
      "row [k1, [p3/1/1/3] 6/4/4/6 times] 9/7/7/9 times",
    ),
    ("row [k1/2/3] to last 4/5/6", "row [k3/1/1/3] to last 6/4/4/6 sts"),
    ("row [k1/2/3] to 4/5/6 before marker", "row [k3/1/1/3] to 6/4/4/6 sts before marker"),
    ("round hold 1/2/3 as arm, resume arm", "round hold 3/1/1/3 as arm, resume arm"),
    ("row hold to marker as arm, slip marker", "row hold to marker as arm, slip marker"),
    (`note {a/b/ c } or {d}, then 1/2/3`, `note { c /a/a/ c } or {d}, then 1/2/3`),
  )
  expect lines_of(resized([step_of(before)], 3, [2, 0, 0, 2])) == [after]
}
