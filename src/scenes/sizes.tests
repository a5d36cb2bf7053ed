// Adding and dropping sizes, with restarts and other connections.
import tasks
import server/scenarios { power_loss, start }
import ../main { key_in, send, start_hat, with_server }

with scenarios

test "sizes that were added and dropped are there under the same key after a restart" {
  with_server(() => {
    key = key_in(send("ann", "new S/M/L Mitt"))
    graded = send(
      "ann",
      """
        piece Hand
        cast on 36/40/44
        round [k2, p2] to end
        repeat step 2 9/11/13 times
        round hold 8/10/12 as thumb, bo to end
        round resume thumb, bo to end
        finish
        add size XL after L
        change 1 cast on 36/40/44/50
        change 1 cast on 36/40/44/48
        finish
        """,
    )
    expect graded.ends_with("OK Hand, 5 steps, finished: 0 sts live.")
    expect send("ann", "add size XS before s") == "OK The sizes are XS/S/M/L/XL."
    expect send("ann", "drop size m") == "OK The sizes are XS/S/L/XL."
    expect send("ann", "list").starts_with("  1. cast on 36/36/44/48\n")
    expect send("ann", "print M") == "ERR The sizes are XS/S/L/XL."
    expect send("ann", "print XL").contains("Cast on 48 sts.")
    printed = send("ann", "print")
    power_loss()
    start([])
    expect send("again", "open {key}").ends_with("OK Mitt, in sizes XS/S/L/XL.")
    expect send("again", "print") == printed
  })
}

test "a long note can be graded for a new size, and prints the same after a restart" {
  with_server(() => {
    key = key_in(send("ann", "new XS/S/M/L/XL/2X/3X/4X Tunic"))
    note = `note Work in stockinette until the piece measures {30/30.5/31/32/33/34.5/35.5/37} cm / `
      + `{11.75/12/12.25/12.5/13/13.5/14/14.5} in from the cast-on edge, or to desired length, `
      + "ending with a wrong-side row."
    graded = note.replace("37}", "37/38}").replace("14.5}", "14.5/15}")
    for line in ["piece Back", "cast on 20", note, "add size 5X after 4X", "change 2 {graded}"] {
      expect send("ann", line).starts_with("OK ")
    }

    _ = send("ann", "finish")
    printed = ["5X", "4X"].map(size => send("ann", "print {size}"))
    expect printed[0].contains("measures 38 cm / 15 in from")
    expect printed[1].contains("measures 37 cm / 14.5 in from")
    power_loss()
    start([])
    _ = send("again", "open {key}")
    expect ["5X", "4X"].map(size => send("again", "print {size}")) == printed
  })
}

test "a size can't be added or dropped with no pattern open" {
  with_server(() => {
    for line in ["drop size S", "add size L after M"] {
      expect send("ann", line) == "ERR First start a pattern with new, or open one."
    }

    expect send("ann", "drop size") == "ERR The size's name is missing."
    expect send("cache", "add key 0 0 5\nnew S Hat") == "BYE That isn't a command. Try help."
    expect send("sql", "drop table hats\nnew S Hat") == "BYE That isn't a command. Try help."
  })
}

test "when two connections each drop one of two sizes at once, one size is left" {
  with_server(() => {
    key = start_hat("desk-0")
    _ = send("desk-1", "open {key}")
    sizes = ["S", "M"]
    replies =
      simulate(only: [], () => tasks.map_index(2, i => send("desk-{i}", "drop size {sizes[i]}")))

    loser = replies.find("ERR This pattern was changed on another connection. Open it again.")
      else panic("both changes were accepted")
    expect replies[1 - loser] == "OK The sizes are {sizes[loser]}."
    expect send("again", "open {key}") == "OK Hat, in sizes {sizes[loser]}."
  })
}

test "help names add size and drop size" {
  with_server(() => {
    help = send("ann", "help")
    expect help.contains("  add size XL after L") and help.contains("  drop size M ")
  })
}
