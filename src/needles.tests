import ./notation { Loops, Motif, RowKind, Run, Stitch }

const knit: Motif = :stitch(Stitch { name: "k", loops: Loops { uses: 1, makes: 1 } })
const decrease: Motif = :stitch(Stitch { name: "k2tog", loops: Loops { uses: 2, makes: 1 } })
const yarn_over: Motif = :stitch(Stitch { name: "yo", loops: Loops { uses: 0, makes: 1 } })

fn k(times: Count) -> Part { :run(Run { motif: knit, times: [times] }) }

fn worked(take start: Needles, kind: RowKind, parts: List<Part>) -> Needles {
  start.work_row(Row { kind, parts }, 0)
  start
}

const ten = Needles { ahead: 10 }

test "a full row has to use every stitch, and says how far out it is" {
  expect worked(ten, :row, [k(4), k(6)]) == ten
  expect worked(ten, each(:row, :round), [k(9)]) fails :left_over(1)
  expect worked(ten, :row, [k(8), k(3), k(4)]) fails :missing(5)
  expect worked(ten, :row, [k(9), :fill(knit, [3]), k(3)]) fails :missing(2)
}

test "a row needs stitches to work on" {
  expect worked(Needles {}, :row, [:fill(knit, [0])]) fails :no_stitches
}

test "an open repeat has to come out even" {
  expect worked(ten, :row, [:fill(decrease, [2]), k(2)]) == Needles { ahead: 6 }
  expect worked(ten, :row, [k(1), :fill(decrease, [0])]) fails :uneven(:end, 9, 2)
  expect worked(ten, :row, [:fill(yarn_over, [0])]) fails :endless(:end)
}

test "after a short row, only the stitches back to the edge are available" {
  turned = worked(ten, :short, [k(7)])
  expect turned == Needles { ahead: 7, behind: 3 }
  expect worked(turned, :row, [k(10)]) fails :missing(3)
  expect worked(turned, :row, [k(7)]) == ten
}

test "stitches that are set aside come back once, and can't be worked before that" {
  divided = worked(ten, :row, [k(6), :hold("arm", [4])])
  expect divided == Needles { ahead: 6, held: [Holder { name: "arm", count: 4 }] }
  expect worked(divided, :row, [k(3), :resume("arm"), k(7)]) == ten
  expect worked(divided, :row, [k(10), :resume("arm")]) fails :missing(4)
  expect worked(divided, :row, [:resume("arm"), :resume("arm")]) fails :not_held("arm")
  expect worked(divided, :row, [:hold("arm", [6])]) fails :holder_in_use("arm")
}

test "the needles and holders have limits" {
  increase: Part = :run(Run { motif: yarn_over, times: [max_count] })
  expect worked(ten, :row, [increase, k(10)]) fails :too_many_stitches
  holds = List.filled_by(max_holders + 1, i => Part.hold("h{i}", [0]))
  expect worked(ten, :short, holds) fails :too_many_holders
}
