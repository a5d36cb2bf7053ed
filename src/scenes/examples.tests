// The patterns in examples/ and in `help`, and those in README.md.
import server/scenarios { power_loss, start }
import ../main { key_in, send, send_file, with_server }

with scenarios

test "the steps that help shows can be entered as they are" {
  with_server(() => {
    help = send("ann", "help")
    examples = help.lines().filter(line => line.size - line.trim_start().size == 4)
    replies = send("ann", "new S/M/L Vest\npiece Back\n{examples.join("\n")}")
    expect replies.contains("OK Back, 8 steps") and replies.contains("OK Back, 11 steps")
  })
}

test "README.md's cowl is printed in size M as it's shown there" {
  file = """
    strict
    new S/M/L Cowl
    piece Body
    cast on 96/104/112
    round [k2, p2] to end
    repeat step 2 39/43/47 times
    note It should now measure \{14/15.5/17} cm.
    round bo to end
    finish
    print M
    quit
    """
  with_server(() => {
    expect send_file("ann", "{file}\n").lines().last_items(12).join("\n") == """
        === Cowl, size M ===
        k = knit
        p = purl
        bo = bind off (the loop that remains is the first of the next stitches)
        == Body ==
        Cast on 104 sts.
        Round 1: [k2, p2] to end. (104 sts)
        Rounds 2-44: work round 1 another 43 times. (104 sts)
        It should now measure 15.5 cm.
        Round 45: bo to end. (0 sts)
      OK That's Cowl in size M.
      BYE Happy knitting.
      """
  })
}

const sweater: [u8] = embed "../../examples/sweater.txt"

test "the example sweater is accepted, and printed in nine sizes" {
  with_server(() => {
    replies = send_file("ann", sweater)
    expect sweater.starts_with("strict\n")
    expect not replies.contains("ERR") and not replies.contains("REPAIR")
    expect replies.count("=== Harbour Sweater, size") == 9
    expect replies.contains("15 steps: 148/168/184/202/216/236/252/270/288 sts live")
    expect replies.ends_with("finished: 0 sts live.\nBYE Happy knitting.\n")
  })
}

const raglan: [u8] = embed "../../examples/raglan.txt"

test "the example raglan is accepted, and printed in nine sizes" {
  with_server(() => {
    replies = send_file("ann", raglan)
    expect not replies.contains("ERR") and not replies.contains("REPAIR")
    expect replies.count("=== Quayside Raglan, size") == 9
    expect replies.contains("another 17 times. (224 sts: 66 | 46 | 66 | 46 | 0)")
    expect replies.contains("another 39 times. (432 sts: 126 | 90 | 126 | 90 | 0)")
    expect replies.ends_with("finished: 0 sts live.\nBYE Happy knitting.\n")
  })
}

test "a raglan's round is written once, and its sections survive a restart and follow an edit" {
  with_server(() => {
    key = key_in(send("ann", "new S/M/L Raglan"))
    markers = "k20/22/24, place marker, k10, place marker, k20/22/24, place marker, k10"
    section = "kfb, k to 1 before marker, kfb, slip marker"
    yoke = send(
      "ann",
      """
        piece Yoke
        cast on 60/64/68
        round {markers}, place marker
        round {section}, {section}, {section}, {section}
        round k to end
        repeat steps 3-4 9/11/13 times
        """,
    )
    status = """
        S: 40 | 30 | 40 | 30 | 0
        M: 46 | 34 | 46 | 34 | 0
        L: 52 | 38 | 52 | 38 | 0
      OK Yoke, 5 steps: 140/160/180 sts live.
      """
    expect yoke.ends_with(status) and send("ann", "status") == status
    power_loss()
    start([])
    _ = send("again", "open {key}")
    expect send("again", "status") == status

    halves = ["left", "right"].map(
      sleeve => "k to marker, remove marker, hold to marker as {sleeve}, remove marker, co4"
    )
    expect send("again", "round {halves.join(", ")}")
      == "OK Yoke, 6 steps: 88/100/112 sts live; set aside: left 30/34/38, right 30/34/38."
    expect send("again", "change 5 repeat steps 3-4 9/11/14 times")
      == "OK Yoke, 6 steps: 88/100/116 sts live; set aside: left 30/34/40, right 30/34/40."
    repair = send("again", "change 2 round {markers}")
    expect repair.contains("\nREPAIR Step 3 ")
    expect repair.count(": needs a marker, and has none on the left needle.") == 3
  })
}
