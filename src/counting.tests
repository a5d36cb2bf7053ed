import ./notation { Stitch }

fn stitch(uses: Count, makes: Count) -> Motif {
  :stitch(Stitch { name: "st", loops: Loops { uses, makes } })
}

test "nested repeats multiply, by each size's own numbers" {
  eyelet: Motif =
    :group([Run { motif: stitch(0, 1), times: [1, 1] }, Run { motif: stitch(2, 1), times: [1, 2] }])
  panel: Motif =
    :group([Run { motif: stitch(1, 1), times: [4, 0] }, Run { motif: eyelet, times: [3, 5] }])
  expect motif_loops(panel, 0) == Loops { uses: 10, makes: 10 }
  expect motif_loops(panel, 1) == Loops { uses: 20, makes: 15 }
}

test "a huge repeat doesn't overflow, and counts for nothing in a size that leaves it out" {
  var motif = stitch(1, 1)
  for _ in 0..8 { motif = :group([Run { motif, times: [100_000, 100_000] }]) }
  optional: Motif = :group([Run { motif, times: [1, 0] }])
  expect motif_loops(optional, 0) is none
  expect motif_loops(optional, 1) == Loops { uses: 0, makes: 0 }
}

test "a marker is slipped only when a stitch needs the loop beyond it, however deep that stitch is" {
  // [yo, [k2tog] 2/0 times, kfb, yo]
  pairs: Motif = :group([Run { motif: stitch(2, 1), times: [1, 1] }])
  lace: Motif = :group([
    Run { motif: stitch(0, 1), times: [1, 1] },
    Run { motif: pairs, times: [2, 0] },
    Run { motif: stitch(1, 2), times: [1, 1] },
    Run { motif: stitch(0, 1), times: [1, 1] },
  ])
  expect List.filled_by(8, loops => Tally(lace, 0).made_before(lace, 0, loops))
    == [1, none, 2, none, 3, 7, none, 8]
  expect List.filled_by(3, loops => Tally(lace, 1).made_before(lace, 1, loops)) == [1, 5, 9]
}
