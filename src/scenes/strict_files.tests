// After `strict`, a file stops at its first refused line.
import server/scenarios
import ../main { key_in, send, send_lines, start_hat, with_server }
import ./model {
  Choices, chosen, commands, first_lines, other_lines, start_with_model, strict_reply,
}

with scenarios

test "a strict file stops at a mistyped row, however much was sent behind it" {
  rows_behind = each(0, 20_000)
  with_server(() => {
    var file: List<Str> = [
      "strict",
      "new S/M/L Try",
      "",
      "# the front",
      "piece Front",
      "cast on 10",
      "row k2, m1z, k to end",
      "row p to end",
      "finish",
    ]

    file.grow_by(rows_behind, "row k to end")
    replies = send_lines("ann", file)
    key = key_in(replies[1])
    expect replies == [
      strict_reply,
      "OK Started Try. To come back to it: open {key}",
      "OK Front, 0 steps: 0 sts live.",
      "OK Front, 1 step: 10 sts live.",
      "BYE Line 7: There's no stitch called m1z. Define it with stitch.",
    ]

    // It was the connection that was strict, and not the pattern.
    expect send("again", "open {key}\nstatus").ends_with("OK Front, 1 step: 10 sts live.")
    expect send("again", "row m1z") == "ERR There's no stitch called m1z. Define it with stitch."
    expect send("again", "row p to end") == "OK Front, 2 steps: 10 sts live."
  })
}

test "after a refused piece, a strict file adds nothing to the piece before" {
  with_server(() => {
    replies = send_lines("ann", [
      "strict",
      "new S/M/L Try",
      "piece Back",
      "cast on 10",
      "row k to end",
      "finish",
      "piece {"x".repeat(41)}",
      "cast on 20",
    ])
    expect replies[6..] == ["BYE Line 7: The piece's name is longer than 40 bytes."]
    expect send("again", "open {key_in(replies[1])}\nstatus")
      .ends_with("OK Back, 2 steps, finished: 10 sts live.")
    expect send("again", "print").ends_with("OK That's Try in every size.")
  })
}

test "a strict file goes on into a repair, and stops at a plain step there" {
  with_server(() => {
    replies = send_lines("ann", [
      "new S/M/L Mitt",
      "piece Hand",
      "row m1z",
      "strict",
      "cast on 36/42/44",
      "round [k2, p2] to end",
      "pick 1",
      "round k39",
      "round k to end",
      "cancel",
    ])
    expect replies.map(reply => "{reply.cut(' ').0}").join(" ")
      == "OK OK ERR OK OK REPAIR OK REPAIR BYE"
    expect replies[8].starts_with("BYE Line 9: Hand needs a repair first.")
    expect send("again", "open {key_in(replies[0])}\nstatus")
      .contains("REPAIR Step 3 of Hand doesn't fit.")
  })
}

test "strict leaves the words of any other BYE alone" {
  (line, bye) = each(
    ("quit", "BYE Happy knitting."),
    ("open 0", "BYE No pattern has that key."),
    ("strict please", "BYE That isn't a command. Try help."),
    ("\u{1}", "BYE A line can't hold control characters."),
    ("k".repeat(9_000), "BYE That line is longer than 8192 bytes."),
  )
  with_server(() => {
    expect send_lines("ann", ["STRICT", line, "new S Hat"]) == [strict_reply, bye]
  })
}

test "strict is for one connection, and stops a file whose pattern was changed on another" {
  with_server(() => {
    key = start_hat("desk")
    expect send("laptop", "open {key}\npiece Brim").ends_with("OK Brim, 0 steps: 0 sts live.")
    expect send("desk", "strict") == strict_reply
    expect send("laptop", "row m1z").starts_with("ERR ")
    expect send_lines("desk", ["piece Crown", "erase {key}"])
      == ["BYE Line 3: This pattern was changed on another connection. Open it again."]
    expect send("laptop", "list") == "OK That's Brim, of Brim."
  })
}

test "help names strict" {
  with_server(() => { expect send("ann", "help").contains("  strict  ") })
}

test "a strict file does just what a plain one does, up to its first ERR" (
  before: Choices,
  after: Choices,
) {
  set_time_limit(120s)
  known = commands + other_lines
  typed = before.map(choice => chosen(known, choice)).filter(line => line != "strict")
  rest = after.map(choice => chosen(known, choice))
  with_server(() => {
    keys = ["plain", "strict"].map(connection => start_with_model(connection).0)
    for line in typed { expect send("strict", line) == send("plain", line) }

    // The model is a designer who types the same lines without strict, and leaves at an ERR.
    var expected: List<Text> = [strict_reply], goodbye = "BYE Happy knitting."
    for at, line in rest {
      reply: Text = if line == "strict" { strict_reply } else { send("plain", line) }
      if reply.strip_prefix("ERR ") is some(words) {
        lines_before = 1 + first_lines.size + typed.size + 1 + at
        goodbye = "BYE Line {lines_before + 1}: {words}"
        break
      }

      if not reply.is_empty() { expected.push(reply) }
    }

    expected.push(goodbye)
    expect send("strict", (["strict"] + rest + ["quit"]).join("\n")) == expected.join("\n")
    expect send("again", "open {keys[1]}\nlist\nstitches")
      == send("again", "open {keys[0]}\nlist\nstitches")
  })
}
