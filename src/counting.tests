import ./notation { Stitch }

fn stitch(uses: Count, makes: Count) -> Motif {
  :stitch(Stitch { name: "st", loops: Loops { uses, makes } })
}

test "nested repeats multiply, by each size's own numbers" {
  eyelet: Motif =
    :group([Run { motif: stitch(0, 1), times: [1, 1] }, Run { motif: stitch(2, 1), times: [1, 2] }])
  panel: Motif =
    :group([Run { motif: stitch(1, 1), times: [4, 0] }, Run { motif: eyelet, times: [3, 5] }])
  expect motif_loops(panel, 0) == Loops { uses: 10, makes: 10 }
  expect motif_loops(panel, 1) == Loops { uses: 20, makes: 15 }
}

test "a huge repeat doesn't overflow, and counts for nothing in a size that leaves it out" {
  var motif = stitch(1, 1)
  for _ in 0..8 { motif = :group([Run { motif, times: [100_000, 100_000] }]) }
  optional: Motif = :group([Run { motif, times: [1, 0] }])
  expect motif_loops(optional, 0) is none
  expect motif_loops(optional, 1) == Loops { uses: 0, makes: 0 }
}
