// These tests run the real main on a simulated network, disk and clock.
import tasks
import server/scenarios { checkpoint, power_loss, send_sigterm, set_disk_fault, start, write_bytes }

with scenarios

const greeting = "OK Knitting Rows. Begin with new, open or help.\n"

pub fn with_server(scenario: fn()) {
  scenarios.run(main, settings: ["--listen", "127.0.0.1:8090"], scenario)
}

// Sends lines on the named connection, which stays open, and returns the replies.
pub fn send(connection: Str, lines: [u8]) -> Text {
  reply = write_bytes(connection, concat([lines, "\n"]), 10s)
  reply.bytes().utf8_lossy().trim_prefix(greeting).trim_end()
}

// Sends a whole file at once, and returns the replies. The server has to close the connection.
pub fn send_file(connection: Str, file: [u8]) -> Text {
  whole = scenarios.write_bytes_until(connection, file, 60s, reply => reply.is_closed())
  expect whole.is_closed()
  whole.bytes().utf8_lossy().trim_prefix(greeting)
}

// Sends these lines as a file, and returns just the last line of each reply.
pub fn send_lines(connection: Str, lines: [Str]) -> List<Text> {
  replies = send_file(connection, "{lines.join("\n")}\n")
  replies.lines().filter(line => line[0] != ' ').map(line => "{line}")
}

// The key in a reply to `new`.
pub fn key_in(reply: Str) -> Text {
  key = reply.cut_text(". To come back to it: open ").1 else panic("no pattern was started")
  expect key.size == 32
  key
}

// Starts a pattern, and returns its key.
pub fn start_hat(connection: Str) -> Text { key_in(send(connection, "new S/M Hat")) }

test "a pattern opens by its own key, even after a power failure" {
  with_server(() => {
    key = start_hat("ann")
    expect send("bea", "new L Cowl").starts_with("OK Started Cowl.")
    power_loss()
    start([])
    expect send("again", "open {key}") == "OK Hat, in sizes S/M."
  })
}

test "a wrong key or a stranger's line closes the connection" {
  with_server(() => {
    key = start_hat("ann")
    expect send("guess", "open {"0".repeat(32)}\nopen {key}") == "BYE No pattern has that key."
    expect send("mail", "EHLO there\nopen {key}") == "BYE That isn't a command. Try help."
    expect send("ann", "\n# hm\nrwo k2\nquit")
      == "ERR That isn't a command. Try help.\nBYE Happy knitting."
    expect send("long", "k".repeat(9_000)) == "BYE That line is longer than 8192 bytes."
  })
}

test "a line that isn't text closes a stranger's connection, and is skipped on a designer's" {
  with_server(() => {
    lines: [(u8, Str); 2] = [
      (0xff, "A line has to be in UTF-8."),
      (0x01, "A line can't hold control characters."),
    ]

    _ = start_hat("ann")
    for (byte, reason) in lines {
      expect send("stranger-{byte}", concat([[byte], "\nnew S Hat"])) == "BYE {reason}"
      expect send("ann", concat([[byte], "\npiece Brim"]))
        == "ERR {reason}\nOK Brim, 0 steps: 0 sts live."
    }
  })
}

test "a comment gets no reply, even in Latin-1" {
  with_server(() => {
    expect send("ann", concat(["# B", [0xe9], "ret\nquit"])) == "BYE Happy knitting."
  })
}

test "a designer's first line may look like HTTP" {
  with_server(() => {
    expect send("ann", "#  HTTP/\nquit") == "BYE Happy knitting."
    expect send("bea", "new S HTTP/2").starts_with("OK Started HTTP/2.")
  })
}

test "a web page can't have a browser run commands by HTTP, TLS or STUN" {
  opening = each(
    concat([each("GET", "HEAD", "POST", "OPTIONS"), " / HTTP/1.1\r\nHost: knit\r\n\r"]),
    concat(["POST /", "x".repeat(9_000), " HTTP/1.1\r"]),
    concat([[0x16, 0x03, 0x01, 0x02, 0x00, 0x01]]),
    concat([[0x00, 0x01, 0x00, 0x00, 0x21, 0x12, 0xa4, 0x42]]),
  )
  with_server(() => {
    key = start_hat("ann")
    [reply] =
      send("browser", concat([opening, "\nerase {key}"])).lines() else panic("a later line was run")
    expect reply.starts_with("BYE ")
    expect send("again", "open {key}") == "OK Hat, in sizes S/M."
  })
}

type Noise = List<u8> where it.size <= 30

test "whatever its bytes, a stranger's line is her last unless it's a comment" (noise: Noise) {
  line = noise.filter(byte => byte != '\n')
  with_server(() => {
    expect send("comment", concat(["#", line, "\nquit"])) == "BYE Happy knitting."

    // No command has a ? in its first word.
    [reply] = send("stranger", concat(["?", line, "\nnew S Hat"])).lines()
      else panic("a later line was run")
    expect reply.starts_with("BYE ")
  })
}

test "a key that's nearly right opens and erases nothing" {
  with_server(() => {
    key = start_hat("ann")
    var guesses: List<Text> = ["{key}0", "0{key}", "{key} {key}"]
    for at in 0..key.size {
      other_digit = if key[at] == '0' { "1" } else { "0" }
      guesses.push("{key[..at]}{other_digit}{key[at + 1..]}")
      guesses.push(key[..at])
    }

    for verb in ["open", "erase"] {
      for number, guess in guesses {
        expect send("{verb}-{number}", "{verb} {guess}") == "BYE No pattern has that key."
      }
    }

    expect send("again", "open {key}") == "OK Hat, in sizes S/M."
  })
}

test "a key reaches neither the disk nor the log" {
  with_server(() => {
    since = checkpoint()
    key = start_hat("ann")
    _ = send("ann", "open {key}\npiece Earflap")
    set_disk_fault(:full)
    _ = send("ann", "cast on 8")
    expect scenarios.count_files_containing("Earflap") > 0 and since.was_logged("can't save")
    expect scenarios.count_files_containing(key) == 0
    expect not since.was_logged(key) and not since.was_logged("Earflap")
  })
}

test "a shutdown doesn't wait for an idle designer" {
  with_server(() => {
    _ = start_hat("ann")
    since = checkpoint()
    send_sigterm()
    expect since.exit_codes() == [0]
    expect checkpoint().at - since.at < 1000
  })
}

test "each designer has her own stitches, and a stranger has none" {
  with_server(() => {
    for designer in ["ann", "bea"] { _ = start_hat(designer) }
    expect send("ann", "stitch MB uses 1 makes 1 make a bobble")
      == "OK MB uses 1 makes 1 make a bobble"
    expect send("ann", "stitches").ends_with("  MB uses 1 makes 1 make a bobble\nOK 13 stitches.")
    expect send("bea", "stitches").ends_with("OK 12 stitches.")
    expect send("stranger", "stitches") == "ERR First start a pattern with new, or open one."
  })
}

test "when two connections change a pattern at once, one is told to open it again" {
  with_server(() => {
    key = start_hat("desk-0")
    _ = send("desk-1", "open {key}")
    replies = simulate(
      only: [],
      () => tasks.map_index(2, i => send("desk-{i}", "stitch x{i} uses 1 makes 1")),
    )

    stale = "ERR This pattern was changed on another connection. Open it again."
    loser = replies.find(stale) else panic("both changes were accepted")
    kept = "x{1 - loser} uses 1 makes 1"
    expect replies[1 - loser] == "OK {kept}"
    expect send("desk-{loser}", "stitches") == stale
    expect send("desk-{loser}", "open {key}\nstitches").ends_with("{kept}\nOK 13 stitches.")
  })
}

test "a change that can't be saved ends the connection before the next line" {
  with_server(() => {
    key = start_hat("ann")
    set_disk_fault(:full)
    expect send("ann", "stitch MB uses 1 makes 1\nstitches")
      == "BYE That wasn't saved. Come back later."
    expect send("again", "open {key}\nstitches").ends_with("OK 12 stitches.")
  })
}

test "a designer who sends a file has her key and each reply before the next line is saved" {
  with_server(() => {
    set_disk_fault(:slow(1s))
    file = "new S Hat\npiece Brim\ncast on 8\n{"row k8\n".repeat(60)}"
    heard = scenarios.write_bytes_until("ann", file, 20s, _ => false).bytes().utf8_lossy().lines()
    scenarios.kill()
    set_disk_fault(:ok)
    start([])

    expect heard.size > 4
    confirmed = heard.size - 3  // That leaves out the greeting, the pattern and the piece.
    saved = send("again", "open {key_in(heard[1])}")
    expect saved.contains("Brim, {confirmed} steps")
      or saved.contains("Brim, {confirmed + 1} steps")
  })
}

test "a pattern is erased only with its key, and is then gone for every connection" {
  with_server(() => {
    key = start_hat("ann")
    expect send("guess", "erase {"0".repeat(32)}") == "BYE No pattern has that key."
    expect send("laptop", "erase {key}\nopen {key}") == "OK Erased.\nBYE No pattern has that key."
    expect send("ann", "piece Brim") == "ERR This pattern has been erased."
  })
}

test "the steps that help shows can be entered as they are" {
  with_server(() => {
    help = send("ann", "help")
    examples = help.lines().filter(line => line.size - line.trim_start().size == 4)
    replies = send("ann", "new S/M/L Vest\npiece Back\n{examples.join("\n")}")
    expect replies.contains("OK Back, 8 steps") and replies.contains("OK Back, 11 steps")
  })
}

// This runs many times, with a crash, a power loss or a bad disk at each write in turn.
test "whatever fails, a repair is kept whole or not at all, and a confirmed one is kept" {
  set_time_limit(120s)
  with_server(() => {
    key = start_hat("ann")
    expect send("ann", "piece Brim\ncast on 8\nrow k8\nchange 1 cast on 8/9").contains("REPAIR")
    reply = simulate(() => send("ann", "pick 1"))

    after = send("again", "open {key}\nlist")
    was_saved =
      after.contains("2 steps (current)") and after.contains("1. cast on 8/9\n  2. row k8/9\n")
    was_dropped =
      after.contains("2 steps, in repair") and after.contains("1. cast on 8/9\n  2. row k8\n")
    expect was_saved or (was_dropped and not reply.starts_with("OK"))
    if reply.contains("wasn't saved") { expect was_dropped }
  })
}

test "one address can start only so many patterns in a day" {
  with_server(() => {
    for _ in 0..200 { expect send("ann", "new S Hat").starts_with("OK") }
    expect send("again", "new S Hat") == "BYE This address has started too many patterns today."
  })
}

// Takes instructions from the day's quota, with rows that it deletes again.
fn spend_quota(count: Int) {
  _ = send("spender", "new S Swatch\npiece Square\ncast on 1")
  var left = count - 1
  while left > 0 {
    size = min(left, 2_500)
    expect send("spender", "row k{",k0".repeat(size - 2)}\ndelete 2").count("OK ") == 2
    left -= size
  }
}

const quota_spent = "BYE This address has added too many instructions today."

test "a size isn't added if the notes that it lengthens would pass the day's quota" {
  set_time_limit(120s)
  with_server(() => {
    spend_quota(150_000 - 6)
    key = start_hat("ann")
    note = "note \{a/{"x".repeat(196)}}"
    expect send("ann", "piece Brim\n{note}\n{note}").count("OK ") == 3
    expect send("ann", "add size L after M") == "OK The sizes are S/M/L."
    expect send("ann", "add size XL after M") == "OK The sizes are S/M/XL/L."

    // Each note has 594 bytes, and the quota is spent. Three more entries of "/a" still fit.
    for size in 1..=3 {
      expect send("ann", "add size S{size} before S").starts_with("OK ")
    }

    expect send("ann", "add size S4 before S\nlist") == quota_spent
    expect send("again", "open {key}").ends_with("OK Hat, in sizes S1/S2/S3/S/M/XL/L.")

    // Going down to 206 bytes earns nothing back.
    expect send("again", "drop size XL\ndrop size L").count("OK ") == 2
    expect send("again", "add size L after M") == quota_spent
  })
}

const sweater: [u8] = embed "../examples/sweater.txt"

test "the example sweater is accepted, and printed in nine sizes" {
  with_server(() => {
    replies = send_file("ann", sweater)
    expect sweater.starts_with("strict\n")
    expect not replies.contains("ERR") and not replies.contains("REPAIR")
    expect replies.count("=== Harbour Sweater, size") == 9
    expect replies.contains("15 steps: 148/168/184/202/216/236/252/270/288 sts live")
    expect replies.ends_with("finished: 0 sts live.\nBYE Happy knitting.\n")
  })
}

const raglan: [u8] = embed "../examples/raglan.txt"

test "the example raglan is accepted, and printed in nine sizes" {
  with_server(() => {
    replies = send_file("ann", raglan)
    expect not replies.contains("ERR") and not replies.contains("REPAIR")
    expect replies.count("=== Quayside Raglan, size") == 9
    expect replies.contains("another 17 times. (224 sts: 66 | 46 | 66 | 46 | 0)")
    expect replies.contains("another 39 times. (432 sts: 126 | 90 | 126 | 90 | 0)")
    expect replies.ends_with("finished: 0 sts live.\nBYE Happy knitting.\n")
  })
}

test "a raglan's round is written once, and its sections survive a restart and follow an edit" {
  with_server(() => {
    key = key_in(send("ann", "new S/M/L Raglan"))
    markers = "k20/22/24, place marker, k10, place marker, k20/22/24, place marker, k10"
    section = "kfb, k to 1 before marker, kfb, slip marker"
    yoke = send(
      "ann",
      """
        piece Yoke
        cast on 60/64/68
        round {markers}, place marker
        round {section}, {section}, {section}, {section}
        round k to end
        repeat steps 3-4 9/11/13 times
        """,
    )
    status = """
        S: 40 | 30 | 40 | 30 | 0
        M: 46 | 34 | 46 | 34 | 0
        L: 52 | 38 | 52 | 38 | 0
      OK Yoke, 5 steps: 140/160/180 sts live.
      """
    expect yoke.ends_with(status) and send("ann", "status") == status
    power_loss()
    start([])
    _ = send("again", "open {key}")
    expect send("again", "status") == status

    halves = ["left", "right"].map(
      sleeve => "k to marker, remove marker, hold to marker as {sleeve}, remove marker, co4"
    )
    expect send("again", "round {halves.join(", ")}")
      == "OK Yoke, 6 steps: 88/100/112 sts live; set aside: left 30/34/38, right 30/34/38."
    expect send("again", "change 5 repeat steps 3-4 9/11/14 times")
      == "OK Yoke, 6 steps: 88/100/116 sts live; set aside: left 30/34/40, right 30/34/40."
    repair = send("again", "change 2 round {markers}")
    expect repair.contains("\nREPAIR Step 3 ")
    expect repair.count(": needs a marker, and has none on the left needle.") == 3
  })
}

// ## Sizes

test "sizes that were added and dropped are there under the same key after a restart" {
  with_server(() => {
    key = key_in(send("ann", "new S/M/L Mitt"))
    graded = send(
      "ann",
      """
        piece Hand
        cast on 36/40/44
        round [k2, p2] to end
        repeat step 2 9/11/13 times
        round hold 8/10/12 as thumb, bo to end
        round resume thumb, bo to end
        finish
        add size XL after L
        change 1 cast on 36/40/44/50
        change 1 cast on 36/40/44/48
        finish
        """,
    )
    expect graded.ends_with("OK Hand, 5 steps, finished: 0 sts live.")
    expect send("ann", "add size XS before s") == "OK The sizes are XS/S/M/L/XL."
    expect send("ann", "drop size m") == "OK The sizes are XS/S/L/XL."
    expect send("ann", "list").starts_with("  1. cast on 36/36/44/48\n")
    expect send("ann", "print M") == "ERR The sizes are XS/S/L/XL."
    expect send("ann", "print XL").contains("Cast on 48 sts.")
    printed = send("ann", "print")
    power_loss()
    start([])
    expect send("again", "open {key}").ends_with("OK Mitt, in sizes XS/S/L/XL.")
    expect send("again", "print") == printed
  })
}

test "a long note can be graded for a new size, and prints the same after a restart" {
  with_server(() => {
    key = key_in(send("ann", "new XS/S/M/L/XL/2X/3X/4X Tunic"))
    note = `note Work in stockinette until the piece measures {30/30.5/31/32/33/34.5/35.5/37} cm / `
      + `{11.75/12/12.25/12.5/13/13.5/14/14.5} in from the cast-on edge, or to desired length, `
      + "ending with a wrong-side row."
    graded = note.replace("37}", "37/38}").replace("14.5}", "14.5/15}")
    for line in ["piece Back", "cast on 20", note, "add size 5X after 4X", "change 2 {graded}"] {
      expect send("ann", line).starts_with("OK ")
    }

    _ = send("ann", "finish")
    printed = ["5X", "4X"].map(size => send("ann", "print {size}"))
    expect printed[0].contains("measures 38 cm / 15 in from")
    expect printed[1].contains("measures 37 cm / 14.5 in from")
    power_loss()
    start([])
    _ = send("again", "open {key}")
    expect ["5X", "4X"].map(size => send("again", "print {size}")) == printed
  })
}

test "a size can't be added or dropped with no pattern open" {
  with_server(() => {
    for line in ["drop size S", "add size L after M"] {
      expect send("ann", line) == "ERR First start a pattern with new, or open one."
    }

    expect send("ann", "drop size") == "ERR The size's name is missing."
    expect send("cache", "add key 0 0 5\nnew S Hat") == "BYE That isn't a command. Try help."
    expect send("sql", "drop table hats\nnew S Hat") == "BYE That isn't a command. Try help."
  })
}

test "when two connections each drop one of two sizes at once, one size is left" {
  with_server(() => {
    key = start_hat("desk-0")
    _ = send("desk-1", "open {key}")
    sizes = ["S", "M"]
    replies =
      simulate(only: [], () => tasks.map_index(2, i => send("desk-{i}", "drop size {sizes[i]}")))

    loser = replies.find("ERR This pattern was changed on another connection. Open it again.")
      else panic("both changes were accepted")
    expect replies[1 - loser] == "OK The sizes are {sizes[loser]}."
    expect send("again", "open {key}") == "OK Hat, in sizes {sizes[loser]}."
  })
}

test "help names add size and drop size" {
  with_server(() => {
    help = send("ann", "help")
    expect help.contains("  add size XL after L") and help.contains("  drop size M ")
  })
}
