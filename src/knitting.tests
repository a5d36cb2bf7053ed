import ./notation { Loops, Motif, Numbers, Repeat, Row, Run, Stitch }

fn knit_row(times: Numbers) -> Step {
  motif: Motif = :stitch(Stitch { name: "k", loops: Loops { uses: 1, makes: 1 } })
  :row(Row { kind: :row, parts: [:run(Run { motif, times })] })
}

fn halving_row() -> Step {
  motif: Motif = :stitch(Stitch { name: "k2tog", loops: Loops { uses: 2, makes: 1 } })
  :row(Row { kind: :row, parts: [:fill(motif, [0, 0, 0])] })
}

test "only the earliest wrong step is reported, in every size that's wrong there" {
  steps: List<Step> = [:cast_on([4, 5, 6]), knit_row([4, 6, 5]), knit_row([9, 5, 6])]
  expect first_mismatches(steps, 3) == [
    Mismatch { at: 1, size: 1, available: 5, problem: :missing(1) },
    Mismatch { at: 1, size: 2, available: 6, problem: :left_over(1) },
  ]
  expect first_mismatches(steps[..1], 3) == []
}

test "each pass of a repeat is checked" {
  steps: List<Step> = [
    :cast_on([8, 16, 24]),
    halving_row(),
    :repeat(Repeat { first: 1, last: 1, times: [0, 3, 3] }),
  ]
  expect knit(steps, 0).live() == 4
  expect knit(steps, 1).live() == 1
  pass = Pass { number: 3, at: 1 }
  expect first_mismatches(steps, 3)
    == [Mismatch { at: 2, size: 2, pass, available: 3, problem: :uneven(:end, 3, 2) }]
}
