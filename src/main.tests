// These tests run the real main on a simulated network, disk and clock.
import tasks
import server/scenarios { checkpoint, power_loss, send_sigterm, set_disk_fault, start, write_bytes }
import ./pattern { Pattern }
import ./reports
import ./samples { say }

with scenarios

const greeting = "OK Knitting Rows. Begin with new, open or help.\n"

fn with_server(scenario: fn()) {
  scenarios.run(main, settings: ["--listen", "127.0.0.1:8090"], scenario)
}

// Sends lines on the named connection, which stays open, and returns the replies.
fn send(connection: Str, lines: [u8]) -> Text {
  reply = write_bytes(connection, concat([lines, "\n"]), 10s)
  reply.bytes().utf8_lossy().trim_prefix(greeting).trim_end()
}

// Sends a whole file at once, and returns the replies. The server has to close the connection.
fn send_file(connection: Str, file: [u8]) -> Text {
  whole = scenarios.write_bytes_until(connection, file, 60s, reply => reply.is_closed())
  expect whole.is_closed()
  whole.bytes().utf8_lossy().trim_prefix(greeting)
}

// Sends these lines as a file, and returns just the last line of each reply.
fn send_lines(connection: Str, lines: [Str]) -> List<Text> {
  replies = send_file(connection, "{lines.join("\n")}\n")
  replies.lines().filter(line => line[0] != ' ').map(line => "{line}")
}

// The key in a reply to `new`.
fn key_in(reply: Str) -> Text {
  key = reply.cut_text(". To come back to it: open ").1 else panic("no pattern was started")
  expect key.size == 32
  key
}

// Starts a pattern, and returns its key.
fn start_hat(connection: Str) -> Text { key_in(send(connection, "new S/M Hat")) }

test "a pattern opens by its own key, even after a power failure" {
  with_server(() => {
    key = start_hat("ann")
    expect send("bea", "new L Cowl").starts_with("OK Started Cowl.")
    power_loss()
    start([])
    expect send("again", "open {key}") == "OK Hat, in sizes S/M."
  })
}

test "a wrong key or a stranger's line closes the connection" {
  with_server(() => {
    key = start_hat("ann")
    expect send("guess", "open {"0".repeat(32)}\nopen {key}") == "BYE No pattern has that key."
    expect send("mail", "EHLO there\nopen {key}") == "BYE That isn't a command. Try help."
    expect send("ann", "\n# hm\nrwo k2\nquit")
      == "ERR That isn't a command. Try help.\nBYE Happy knitting."
    expect send("long", "k".repeat(9_000)) == "BYE That line is longer than 8192 bytes."
  })
}

test "a line that isn't text closes a stranger's connection, and is skipped on a designer's" {
  with_server(() => {
    lines: [(u8, Str); 2] = [
      (0xff, "A line has to be in UTF-8."),
      (0x01, "A line can't hold control characters."),
    ]

    _ = start_hat("ann")
    for (byte, reason) in lines {
      expect send("stranger-{byte}", concat([[byte], "\nnew S Hat"])) == "BYE {reason}"
      expect send("ann", concat([[byte], "\npiece Brim"]))
        == "ERR {reason}\nOK Brim, 0 steps: 0 sts live."
    }
  })
}

test "a comment gets no reply, even in Latin-1" {
  with_server(() => {
    expect send("ann", concat(["# B", [0xe9], "ret\nquit"])) == "BYE Happy knitting."
  })
}

test "a designer's first line may look like HTTP" {
  with_server(() => {
    expect send("ann", "#  HTTP/\nquit") == "BYE Happy knitting."
    expect send("bea", "new S HTTP/2").starts_with("OK Started HTTP/2.")
  })
}

test "a web page can't have a browser run commands by HTTP, TLS or STUN" {
  opening = each(
    concat([each("GET", "HEAD", "POST", "OPTIONS"), " / HTTP/1.1\r\nHost: knit\r\n\r"]),
    concat(["POST /", "x".repeat(9_000), " HTTP/1.1\r"]),
    concat([[0x16, 0x03, 0x01, 0x02, 0x00, 0x01]]),
    concat([[0x00, 0x01, 0x00, 0x00, 0x21, 0x12, 0xa4, 0x42]]),
  )
  with_server(() => {
    key = start_hat("ann")
    [reply] =
      send("browser", concat([opening, "\nerase {key}"])).lines() else panic("a later line was run")
    expect reply.starts_with("BYE ")
    expect send("again", "open {key}") == "OK Hat, in sizes S/M."
  })
}

type Noise = List<u8> where it.size <= 30

test "whatever its bytes, a stranger's line is her last unless it's a comment" (noise: Noise) {
  line = noise.filter(byte => byte != '\n')
  with_server(() => {
    expect send("comment", concat(["#", line, "\nquit"])) == "BYE Happy knitting."

    // No command has a ? in its first word.
    [reply] = send("stranger", concat(["?", line, "\nnew S Hat"])).lines()
      else panic("a later line was run")
    expect reply.starts_with("BYE ")
  })
}

test "a key that's nearly right opens and erases nothing" {
  with_server(() => {
    key = start_hat("ann")
    var guesses: List<Text> = ["{key}0", "0{key}", "{key} {key}"]
    for at in 0..key.size {
      other_digit = if key[at] == '0' { "1" } else { "0" }
      guesses.push("{key[..at]}{other_digit}{key[at + 1..]}")
      guesses.push(key[..at])
    }

    for verb in ["open", "erase"] {
      for number, guess in guesses {
        expect send("{verb}-{number}", "{verb} {guess}") == "BYE No pattern has that key."
      }
    }

    expect send("again", "open {key}") == "OK Hat, in sizes S/M."
  })
}

test "a key reaches neither the disk nor the log" {
  with_server(() => {
    since = checkpoint()
    key = start_hat("ann")
    _ = send("ann", "open {key}\npiece Earflap")
    set_disk_fault(:full)
    _ = send("ann", "cast on 8")
    expect scenarios.count_files_containing("Earflap") > 0 and since.was_logged("can't save")
    expect scenarios.count_files_containing(key) == 0
    expect not since.was_logged(key) and not since.was_logged("Earflap")
  })
}

test "a shutdown doesn't wait for an idle designer" {
  with_server(() => {
    _ = start_hat("ann")
    since = checkpoint()
    send_sigterm()
    expect since.exit_codes() == [0]
    expect checkpoint().at - since.at < 1000
  })
}

test "each designer has her own stitches, and a stranger has none" {
  with_server(() => {
    for designer in ["ann", "bea"] { _ = start_hat(designer) }
    expect send("ann", "stitch MB uses 1 makes 1 make a bobble")
      == "OK MB uses 1 makes 1 make a bobble"
    expect send("ann", "stitches").ends_with("  MB uses 1 makes 1 make a bobble\nOK 13 stitches.")
    expect send("bea", "stitches").ends_with("OK 12 stitches.")
    expect send("stranger", "stitches") == "ERR First start a pattern with new, or open one."
  })
}

test "when two connections change a pattern at once, one is told to open it again" {
  with_server(() => {
    key = start_hat("desk-0")
    _ = send("desk-1", "open {key}")
    replies = simulate(
      only: [],
      () => tasks.map_index(2, i => send("desk-{i}", "stitch x{i} uses 1 makes 1")),
    )

    stale = "ERR This pattern was changed on another connection. Open it again."
    loser = replies.find(stale) else panic("both changes were accepted")
    kept = "x{1 - loser} uses 1 makes 1"
    expect replies[1 - loser] == "OK {kept}"
    expect send("desk-{loser}", "stitches") == stale
    expect send("desk-{loser}", "open {key}\nstitches").ends_with("{kept}\nOK 13 stitches.")
  })
}

test "a change that can't be saved ends the connection before the next line" {
  with_server(() => {
    key = start_hat("ann")
    set_disk_fault(:full)
    expect send("ann", "stitch MB uses 1 makes 1\nstitches")
      == "BYE That wasn't saved. Come back later."
    expect send("again", "open {key}\nstitches").ends_with("OK 12 stitches.")
  })
}

test "a designer who sends a file has her key and each reply before the next line is saved" {
  with_server(() => {
    set_disk_fault(:slow(1s))
    file = "new S Hat\npiece Brim\ncast on 8\n{"row k8\n".repeat(60)}"
    heard = scenarios.write_bytes_until("ann", file, 20s, _ => false).bytes().utf8_lossy().lines()
    scenarios.kill()
    set_disk_fault(:ok)
    start([])

    expect heard.size > 4
    confirmed = heard.size - 3  // That leaves out the greeting, the pattern and the piece.
    saved = send("again", "open {key_in(heard[1])}")
    expect saved.contains("Brim, {confirmed} steps")
      or saved.contains("Brim, {confirmed + 1} steps")
  })
}

test "a pattern is erased only with its key, and is then gone for every connection" {
  with_server(() => {
    key = start_hat("ann")
    expect send("guess", "erase {"0".repeat(32)}") == "BYE No pattern has that key."
    expect send("laptop", "erase {key}\nopen {key}") == "OK Erased.\nBYE No pattern has that key."
    expect send("ann", "piece Brim") == "ERR This pattern has been erased."
  })
}

test "the steps that help shows can be entered as they are" {
  with_server(() => {
    help = send("ann", "help")
    examples = help.lines().filter(line => line.size - line.trim_start().size == 4)
    replies = send("ann", "new S/M/L Vest\npiece Back\n{examples.join("\n")}")
    expect replies.contains("OK Back, 8 steps") and replies.contains("OK Back, 11 steps")
  })
}

// This runs many times, with a crash, a power loss or a bad disk at each write in turn.
test "whatever fails, a repair is kept whole or not at all, and a confirmed one is kept" {
  set_time_limit(120s)
  with_server(() => {
    key = start_hat("ann")
    expect send("ann", "piece Brim\ncast on 8\nrow k8\nchange 1 cast on 8/9").contains("REPAIR")
    reply = simulate(() => send("ann", "pick 1"))

    after = send("again", "open {key}\nlist")
    was_saved =
      after.contains("2 steps (current)") and after.contains("1. cast on 8/9\n  2. row k8/9\n")
    was_dropped =
      after.contains("2 steps, in repair") and after.contains("1. cast on 8/9\n  2. row k8\n")
    expect was_saved or (was_dropped and not reply.starts_with("OK"))
    if reply.contains("wasn't saved") { expect was_dropped }
  })
}

test "one address can start only so many patterns in a day" {
  with_server(() => {
    for _ in 0..200 { expect send("ann", "new S Hat").starts_with("OK") }
    expect send("again", "new S Hat") == "BYE This address has started too many patterns today."
  })
}

// Takes instructions from the day's quota, with rows that it deletes again.
fn spend_quota(count: Int) {
  _ = send("spender", "new S Swatch\npiece Square\ncast on 1")
  var left = count - 1
  while left > 0 {
    size = min(left, 2_500)
    expect send("spender", "row k{",k0".repeat(size - 2)}\ndelete 2").count("OK ") == 2
    left -= size
  }
}

const quota_spent = "BYE This address has added too many instructions today."

test "a size isn't added if the notes that it lengthens would pass the day's quota" {
  set_time_limit(120s)
  with_server(() => {
    spend_quota(150_000 - 6)
    key = start_hat("ann")
    note = "note \{a/{"x".repeat(196)}}"
    expect send("ann", "piece Brim\n{note}\n{note}").count("OK ") == 3
    expect send("ann", "add size L after M") == "OK The sizes are S/M/L."
    expect send("ann", "add size XL after M") == "OK The sizes are S/M/XL/L."

    // Each note has 594 bytes, and the quota is spent. Three more entries of "/a" still fit.
    for size in 1..=3 {
      expect send("ann", "add size S{size} before S").starts_with("OK ")
    }

    expect send("ann", "add size S4 before S\nlist") == quota_spent
    expect send("again", "open {key}").ends_with("OK Hat, in sizes S1/S2/S3/S/M/XL/L.")

    // Going down to 206 bytes earns nothing back.
    expect send("again", "drop size XL\ndrop size L").count("OK ") == 2
    expect send("again", "add size L after M") == quota_spent
  })
}

const sweater: [u8] = embed "../examples/sweater.txt"

test "the example sweater is accepted, and printed in nine sizes" {
  with_server(() => {
    replies = send_file("ann", sweater)
    expect sweater.starts_with("strict\n")
    expect not replies.contains("ERR") and not replies.contains("REPAIR")
    expect replies.count("=== Harbour Sweater, size") == 9
    expect replies.contains("15 steps: 148/168/184/202/216/236/252/270/288 sts live")
    expect replies.ends_with("finished: 0 sts live.\nBYE Happy knitting.\n")
  })
}

const raglan: [u8] = embed "../examples/raglan.txt"

test "the example raglan is accepted, and printed in nine sizes" {
  with_server(() => {
    replies = send_file("ann", raglan)
    expect not replies.contains("ERR") and not replies.contains("REPAIR")
    expect replies.count("=== Quayside Raglan, size") == 9
    expect replies.contains("another 17 times. (224 sts: 66 | 46 | 66 | 46 | 0)")
    expect replies.contains("another 39 times. (432 sts: 126 | 90 | 126 | 90 | 0)")
    expect replies.ends_with("finished: 0 sts live.\nBYE Happy knitting.\n")
  })
}

test "a raglan's round is written once, and its sections survive a restart and follow an edit" {
  with_server(() => {
    key = key_in(send("ann", "new S/M/L Raglan"))
    markers = "k20/22/24, place marker, k10, place marker, k20/22/24, place marker, k10"
    section = "kfb, k to 1 before marker, kfb, slip marker"
    yoke = send(
      "ann",
      """
        piece Yoke
        cast on 60/64/68
        round {markers}, place marker
        round {section}, {section}, {section}, {section}
        round k to end
        repeat steps 3-4 9/11/13 times
        """,
    )
    status = """
        S: 40 | 30 | 40 | 30 | 0
        M: 46 | 34 | 46 | 34 | 0
        L: 52 | 38 | 52 | 38 | 0
      OK Yoke, 5 steps: 140/160/180 sts live.
      """
    expect yoke.ends_with(status) and send("ann", "status") == status
    power_loss()
    start([])
    _ = send("again", "open {key}")
    expect send("again", "status") == status

    halves = ["left", "right"].map(
      sleeve => "k to marker, remove marker, hold to marker as {sleeve}, remove marker, co4"
    )
    expect send("again", "round {halves.join(", ")}")
      == "OK Yoke, 6 steps: 88/100/112 sts live; set aside: left 30/34/38, right 30/34/38."
    expect send("again", "change 5 repeat steps 3-4 9/11/14 times")
      == "OK Yoke, 6 steps: 88/100/116 sts live; set aside: left 30/34/40, right 30/34/40."
    repair = send("again", "change 2 round {markers}")
    expect repair.contains("\nREPAIR Step 3 ")
    expect repair.count(": needs a marker, and has none on the left needle.") == 3
  })
}

// ## Sizes

test "sizes that were added and dropped are there under the same key after a restart" {
  with_server(() => {
    key = key_in(send("ann", "new S/M/L Mitt"))
    graded = send(
      "ann",
      """
        piece Hand
        cast on 36/40/44
        round [k2, p2] to end
        repeat step 2 9/11/13 times
        round hold 8/10/12 as thumb, bo to end
        round resume thumb, bo to end
        finish
        add size XL after L
        change 1 cast on 36/40/44/50
        change 1 cast on 36/40/44/48
        finish
        """,
    )
    expect graded.ends_with("OK Hand, 5 steps, finished: 0 sts live.")
    expect send("ann", "add size XS before s") == "OK The sizes are XS/S/M/L/XL."
    expect send("ann", "drop size m") == "OK The sizes are XS/S/L/XL."
    expect send("ann", "list").starts_with("  1. cast on 36/36/44/48\n")
    expect send("ann", "print M") == "ERR The sizes are XS/S/L/XL."
    expect send("ann", "print XL").contains("Cast on 48 sts.")
    printed = send("ann", "print")
    power_loss()
    start([])
    expect send("again", "open {key}").ends_with("OK Mitt, in sizes XS/S/L/XL.")
    expect send("again", "print") == printed
  })
}

test "a long note can be graded for a new size, and prints the same after a restart" {
  with_server(() => {
    key = key_in(send("ann", "new XS/S/M/L/XL/2X/3X/4X Tunic"))
    note = `note Work in stockinette until the piece measures {30/30.5/31/32/33/34.5/35.5/37} cm / `
      + `{11.75/12/12.25/12.5/13/13.5/14/14.5} in from the cast-on edge, or to desired length, `
      + "ending with a wrong-side row."
    graded = note.replace("37}", "37/38}").replace("14.5}", "14.5/15}")
    for line in ["piece Back", "cast on 20", note, "add size 5X after 4X", "change 2 {graded}"] {
      expect send("ann", line).starts_with("OK ")
    }

    _ = send("ann", "finish")
    printed = ["5X", "4X"].map(size => send("ann", "print {size}"))
    expect printed[0].contains("measures 38 cm / 15 in from")
    expect printed[1].contains("measures 37 cm / 14.5 in from")
    power_loss()
    start([])
    _ = send("again", "open {key}")
    expect ["5X", "4X"].map(size => send("again", "print {size}")) == printed
  })
}

test "a size can't be added or dropped with no pattern open" {
  with_server(() => {
    for line in ["drop size S", "add size L after M"] {
      expect send("ann", line) == "ERR First start a pattern with new, or open one."
    }

    expect send("ann", "drop size") == "ERR The size's name is missing."
    expect send("cache", "add key 0 0 5\nnew S Hat") == "BYE That isn't a command. Try help."
    expect send("sql", "drop table hats\nnew S Hat") == "BYE That isn't a command. Try help."
  })
}

test "when two connections each drop one of two sizes at once, one size is left" {
  with_server(() => {
    key = start_hat("desk-0")
    _ = send("desk-1", "open {key}")
    sizes = ["S", "M"]
    replies =
      simulate(only: [], () => tasks.map_index(2, i => send("desk-{i}", "drop size {sizes[i]}")))

    loser = replies.find("ERR This pattern was changed on another connection. Open it again.")
      else panic("both changes were accepted")
    expect replies[1 - loser] == "OK The sizes are {sizes[loser]}."
    expect send("again", "open {key}") == "OK Hat, in sizes {sizes[loser]}."
  })
}

test "help names add size and drop size" {
  with_server(() => {
    help = send("ann", "help")
    expect help.contains("  add size XL after L") and help.contains("  drop size M ")
  })
}

// ## Repairs that she hasn't seen

const unseen = "ERR You haven't been shown a repair since the pattern was opened or its sizes "
  + "changed. Use status first."

// Leaves the rib in repair, and returns the pattern's key.
fn start_rib(connection: Str) -> Text {
  key = key_in(send(connection, "new S/M/L Hat"))
  expect send(connection, "piece Brim\ncast on 19/20/22\nrow k2, [k2, p2] to last 2, k2")
    .contains("  pick 1: change 2 row k1/2/4, [k2, p2] to last 2 sts, k2\n")
  key
}

// A step's number, and the words that it's to have.
data Change { number: Int, step: Text }

// Each suggestion in a reply, under the line that takes it, such as "pick 1".
fn offers_in(reply: Str) -> Map<Text, Change> {
  var offers = Map<Text, Change>()
  for line in reply.lines() {
    (pick, some(change)) = line.cut_text(": change ") else continue
    (number, some(step)) = change.cut(' ') else panic("a change has a step")
    offers[pick.trim()] = Change { number: number.to_int() else panic("steps have numbers"), step }
  }

  offers
}

test "after a change of sizes, pick waits until she has seen the new suggestions" {
  (line, sizes, row) = each(
    ("drop size M", "S/L", "row k1/4, [k2, p2] to last 2 sts, k2"),
    ("add size XL after L", "S/M/L/XL", "row k1/2/4/4, [k2, p2] to last 2 sts, k2"),
  )
  with_server(() => {
    _ = start_rib("ann")
    expect send("ann", line) == "OK The sizes are {sizes}."
    for _ in 0..2 { expect send("ann", "pick 1") == unseen }
    expect send("ann", "list").contains("  2. row k2, [k2, p2] to last 2 sts, k2\n")
    expect send("ann", "pick 1") == unseen

    offers = offers_in(send("ann", "status"))
    pick = offers.keys().first_where(pick => offers[pick] == Change { number: 2, step: row })
      else panic("the suggestion that she saw still fits")
    expect send("ann", pick).starts_with("OK Brim, 2 steps")
    expect send("ann", "list").contains("  2. {row}\n")
  })
}

test "a change of sizes that's refused leaves the suggestions standing" {
  with_server(() => {
    _ = start_rib("ann")
    expect send("ann", each("drop size Q", "add size M after S")).starts_with("ERR ")
    expect send("ann", "pick 1") == "OK Brim, 2 steps: 19/20/22 sts live."
    expect send("ann", "list").contains("  2. row k1/2/4, [k2, p2] to last 2 sts, k2\n")
  })
}

// Dropping M moves the repair from step 2 to step 3.
fn move_repair(connection: Str) {
  _ = send(connection, "new S/M/L Hat\npiece Brim\ncast on 20/24/28")
  _ = send(connection, "row [k2, p2] to end\nrow p20/24/28")
  expect send(connection, "change 1 cast on 24/26/28").contains("REPAIR Step 2 ")
  expect send(connection, "drop size M") == "OK The sizes are S/L."
}

test "after a change of sizes, fix waits until she has seen which step doesn't fit" {
  with_server(() => {
    move_repair("ann")
    expect send("ann", "fix row [k1, p1] to end") == unseen
    expect send("ann", "list").contains("  2. row [k2, p2] to end\n  3. row p20/28\n")
    expect send("ann", "status").contains("REPAIR Step 3 ")
    expect send("ann", "fix row p to end") == "OK Brim, 3 steps: 24/28 sts live."
  })
}

test "an edit that names its step needn't wait, and nor need cancel" {
  (lines, reply) = each(
    ("change 3 row p to end", "OK Brim, 3 steps: 24/28 sts live."),
    ("insert 3 row bo4/0, k to end", "OK Brim, 4 steps: 20/28 sts live."),
    ("delete 3", "OK Brim, 2 steps: 24/28 sts live."),
    ("cancel", "OK Brim, 3 steps: 20/28 sts live."),
    ("change 3 row p1\nfix row p to end", "OK Brim, 3 steps: 24/28 sts live."),
  )
  with_server(() => {
    move_repair("ann")
    expect send("ann", lines).ends_with(reply)
  })
}

test "after open, each connection has to be shown the repair for itself" {
  with_server(() => {
    key = start_rib("desk")
    fix = "fix row k2, [k2, p2] to last 3, k3"
    expect send("laptop", "open {key}\n{fix}").ends_with(unseen)
    _ = send("laptop", "status")
    expect send("laptop", fix).contains("REPAIR Step 2 ")
    expect send("desk", "open {key}\npick 1").ends_with(unseen)

    offer = offers_in(send("desk", "piece Brim"))["pick 1"]
    expect send("desk", "pick 1").starts_with("OK Brim, 2 steps")
    expect send("desk", "list").contains("  {offer.number}. {offer.step}\n")
  })
}

test "the same goes after a restart" {
  with_server(() => {
    key = start_rib("ann")
    power_loss()
    start([])
    expect send("again", "open {key}\npick 1").ends_with(unseen)
    expect send("again", "status\npick 1").ends_with("OK Brim, 2 steps: 19/20/22 sts live.")
  })
}

test "a new pattern has no repair to be shown" {
  with_server(() => {
    _ = send("ann", "open {start_rib("ann")}\nnew S Cowl\npiece Body")
    expect send("ann", "fix row k1") == "ERR There's nothing to repair."
  })
}

// Besides `commands`, these are the ways to start a repair or to move one.
const repair_lines: List<Text> = [
  "open KEY",
  "change 1 cast on 24/26/28",
  "change 1 cast on 23",
  "drop size S",
  "drop size M",
  "add size XS before S",
]

const answers: List<Text> = ["pick 1", "pick 2", "pick 3", "fix row p to end"]

// Any line, which one of `answers` may follow.
data Remark { is_on_laptop: Bool, line: u8, then: u8? }
type Remarks = List<Remark> where it.size <= 8

// The current piece's name and its steps, as someone else finds them.
fn current_steps(key: Str) -> (Text, List<Text>) {
  listing = send("onlooker", "open {key}\nlist")
  name = listing.cut_text("OK That's ").1 else return ("", [])
  steps = listing.lines().filter_map(line => line.cut_text(". ").1.map(step => "{step}"))
  (name.cut(',').0, steps)
}

// What she means by a pick or a fix, going only by a reply.
fn change_meant(repair: Str, line: Str) -> Change? {
  step = line.strip_prefix("fix ") else return offers_in(repair).get(line)
  broken = try repair.cut_text("REPAIR Step ").1
  Change { number: try broken.cut(' ').0.to_int(), step }
}

test "whatever happens in between, pick and fix make just the edit that she was last shown" (
  remarks: Remarks,
) {
  set_time_limit(120s)

  // Few of `commands` start or move a repair, so the lines that do are drawn twice as often.
  known = repair_lines + repair_lines + commands
  with_server(() => {
    key = start_rib("desk")
    _ = send("laptop", "open {key}\npiece Crown\ncast on 20/24/28\nrow [k2, p2] to end")
    var last_shown = Map<Text, Text>(), just_shown: Text? = none
    last_shown["laptop"] = send("laptop", "row p20/24/28\nchange 1 cast on 24/26/28")
    last_shown["desk"] = send("desk", "open {key}\nstatus")
    for remark in remarks {
      desk: Text = if remark.is_on_laptop { "laptop" } else { "desk" }
      var lines: List<Text> = [known[Int(remark.line) % known.size].replace("KEY", key)]
      if remark.then is some(choice) { lines.push(answers[Int(choice) % answers.size]) }
      for line in lines {
        (name, before) = current_steps(key)
        reply = send(desk, line)
        if line.starts_with("pick ") or line.starts_with("fix ") {
          meant = change_meant(last_shown[desk], line)
          var expected = copy before
          if reply.starts_with("ERR ") {
            expect meant is none or just_shown != desk
          } else {
            expect last_shown[desk].contains(" of {name} doesn't fit.")
            change = meant else panic("she was never offered that")
            expected[change.number - 1] = change.step
          }

          expect current_steps(key) == (name, expected)
        }

        just_shown = if reply.contains("\nREPAIR ") { desk } else { none }
        if just_shown is not none { last_shown[desk] = reply }
      }
    }
  })
}

// ## Strict files

const strict_reply = "OK From here on, a refused line closes the connection."

test "a strict file stops at a mistyped row, however much was sent behind it" {
  rows_behind = each(0, 20_000)
  with_server(() => {
    var file: List<Str> = [
      "strict",
      "new S/M/L Try",
      "",
      "# the front",
      "piece Front",
      "cast on 10",
      "row k2, m1z, k to end",
      "row p to end",
      "finish",
    ]

    file.grow_by(rows_behind, "row k to end")
    replies = send_lines("ann", file)
    key = key_in(replies[1])
    expect replies == [
      strict_reply,
      "OK Started Try. To come back to it: open {key}",
      "OK Front, 0 steps: 0 sts live.",
      "OK Front, 1 step: 10 sts live.",
      "BYE Line 7: There's no stitch called m1z. Define it with stitch.",
    ]

    // It was the connection that was strict, and not the pattern.
    expect send("again", "open {key}\nstatus").ends_with("OK Front, 1 step: 10 sts live.")
    expect send("again", "row m1z") == "ERR There's no stitch called m1z. Define it with stitch."
    expect send("again", "row p to end") == "OK Front, 2 steps: 10 sts live."
  })
}

test "after a refused piece, a strict file adds nothing to the piece before" {
  with_server(() => {
    replies = send_lines("ann", [
      "strict",
      "new S/M/L Try",
      "piece Back",
      "cast on 10",
      "row k to end",
      "finish",
      "piece {"x".repeat(41)}",
      "cast on 20",
    ])
    expect replies[6..] == ["BYE Line 7: The piece's name is longer than 40 bytes."]
    expect send("again", "open {key_in(replies[1])}\nstatus")
      .ends_with("OK Back, 2 steps, finished: 10 sts live.")
    expect send("again", "print").ends_with("OK That's Try in every size.")
  })
}

test "a strict file goes on into a repair, and stops at a plain step there" {
  with_server(() => {
    replies = send_lines("ann", [
      "new S/M/L Mitt",
      "piece Hand",
      "row m1z",
      "strict",
      "cast on 36/42/44",
      "round [k2, p2] to end",
      "pick 1",
      "round k39",
      "round k to end",
      "cancel",
    ])
    expect replies.map(reply => "{reply.cut(' ').0}").join(" ")
      == "OK OK ERR OK OK REPAIR OK REPAIR BYE"
    expect replies[8].starts_with("BYE Line 9: Hand needs a repair first.")
    expect send("again", "open {key_in(replies[0])}\nstatus")
      .contains("REPAIR Step 3 of Hand doesn't fit.")
  })
}

test "strict leaves the words of any other BYE alone" {
  (line, bye) = each(
    ("quit", "BYE Happy knitting."),
    ("open 0", "BYE No pattern has that key."),
    ("strict please", "BYE That isn't a command. Try help."),
    ("\u{1}", "BYE A line can't hold control characters."),
    ("k".repeat(9_000), "BYE That line is longer than 8192 bytes."),
  )
  with_server(() => {
    expect send_lines("ann", ["STRICT", line, "new S Hat"]) == [strict_reply, bye]
  })
}

test "strict is for one connection, and stops a file whose pattern was changed on another" {
  with_server(() => {
    key = start_hat("desk")
    expect send("laptop", "open {key}\npiece Brim").ends_with("OK Brim, 0 steps: 0 sts live.")
    expect send("desk", "strict") == strict_reply
    expect send("laptop", "row m1z").starts_with("ERR ")
    expect send_lines("desk", ["piece Crown", "erase {key}"])
      == ["BYE Line 3: This pattern was changed on another connection. Open it again."]
    expect send("laptop", "list") == "OK That's Brim, of Brim."
  })
}

test "help names strict" {
  with_server(() => { expect send("ann", "help").contains("  strict  ") })
}

// These are the lines that aren't among `commands`, with each way of being refused.
const other_lines: List<Text> = [
  "",
  "# a comment",
  "strict",
  "help",
  "rwo k2",
  "\u{1}",
  "new S/S Hat",
  "delete 0",
]

type Choices = List<u8> where it.size <= 12

test "a strict file does just what a plain one does, up to its first ERR" (
  before: Choices,
  after: Choices,
) {
  set_time_limit(120s)
  known = commands + other_lines
  typed = before.map(choice => known[Int(choice) % known.size]).filter(line => line != "strict")
  rest = after.map(choice => known[Int(choice) % known.size])
  with_server(() => {
    keys = ["plain", "strict"].map(connection => start_with_model(connection).0)
    for line in typed { expect send("strict", line) == send("plain", line) }

    // The model is a designer who types the same lines without strict, and leaves at an ERR.
    var expected: List<Text> = [strict_reply], goodbye = "BYE Happy knitting."
    for at, line in rest {
      reply: Text = if line == "strict" { strict_reply } else { send("plain", line) }
      if reply.strip_prefix("ERR ") is some(words) {
        lines_before = 1 + first_lines.size + typed.size + 1 + at
        goodbye = "BYE Line {lines_before + 1}: {words}"
        break
      }

      if not reply.is_empty() { expected.push(reply) }
    }

    expected.push(goodbye)
    expect send("strict", (["strict"] + rest + ["quit"]).join("\n")) == expected.join("\n")
    expect send("again", "open {keys[1]}\nlist\nstitches")
      == send("again", "open {keys[0]}\nlist\nstitches")
  })
}

// ## A byte order mark

const mark = "\u{feff}"

test "a file may begin with a byte order mark, and that's still line 1" {
  with_server(() => {
    replies = send_lines("ann", ["{mark}strict", "new S/M Hat", "cast on 10"])
    expect replies[0] == strict_reply and replies[1].starts_with("OK Started Hat.")
    expect replies[2..] == ["BYE Line 3: First name a piece, as in: piece Back"]
    expect send_lines("bea", ["{mark}# a comment", "quit"]) == ["BYE Happy knitting."]
  })
}

test "anywhere else, a mark isn't ignored" {
  start = each("\n{mark}", "# a comment\n{mark}", "{mark}\n{mark}", "{mark}{mark}", " {mark}")
  with_server(() => {
    expect send_lines("ann", ["{start}strict", "quit"]) == ["BYE That isn't a command. Try help."]
  })
}

type Cut = Int where 0 <= it <= 3

test "with a mark in front, however it arrives, any file gets the replies that it would without" (
  choices: Choices,
  cut: Cut,
  is_crlf: Bool,
) {
  set_time_limit(120s)
  known = other_lines + ["status", mark, "#".repeat(8_192), "#".repeat(8_193)]
  lines = choices.map(choice => known[Int(choice) % known.size]) + ["quit"]
  if lines[0] == mark { return }  // The plain file would have a mark too.
  file = lines.join(if is_crlf { "\r\n" } else { "\n" })
  with_server(() => {
    _ = write_bytes("marked", mark.bytes[..cut], 1s)
    expect send("marked", concat([mark.bytes[cut..], file])) == send("plain", file)
  })
}

test "a first line may have 8,192 bytes, with or without a mark" {
  start = each("", mark)
  with_server(() => {
    expect send("ann", "{start}{"#".repeat(8_192)}\nquit") == "BYE Happy knitting."
    expect send("bea", "{start}{"#".repeat(8_193)}\nquit")
      == "BYE That line is longer than 8192 bytes."
  })
}

// ## Two designers

// There's one of each command here.
const commands: List<Text> = [
  "piece Brim",
  "piece Crown",
  "discard Brim",
  "stitch MB uses 1 makes 1 bobble",
  "stitches",
  "cast on 8/10",
  "row k8",
  "row MB, p to end",
  "change 1 cast on 6",
  "insert 2 note Turn.",
  "delete 2",
  "fix row k to end",
  "pick 1",
  "cancel",
  "status",
  "list",
  "finish",
  "print",
  "add size L after M",
  "drop size L",
]

type Designer = ann | bea
type Turn = says(Designer, command: u8) | starts_again(Designer) | power_loss
type Turns = List<Turn> where it.size <= 40

const first_lines: List<Text> = ["piece Crown", "piece Brim", "cast on 8/10"]

// A hat in memory, and whether its designer has to be shown a repair before she can answer one.
type Model { hat: Pattern, must_look: Bool = false }

fn Model.reply_to(edit self, line: Str) -> Text {
  verb = line.cut(' ').0
  if @must_look and verb is "pick" | "fix" { return unseen }
  reply = say(edit @hat, line)
  if reply.starts_with("OK The sizes are ") { @must_look = true }
  if reply.contains("\nREPAIR ") { @must_look = false }
  reply
}

// Starts a hat, and returns its key and its model.
fn start_with_model(connection: Str) -> (Text, Model) {
  var model = Model { hat: Pattern("Hat", ["S", "M"]) }
  key = start_hat(connection)
  for line in first_lines { expect send(connection, line) == model.reply_to(line) }
  (key, model)
}

fn check_turns(turns: [Turn]) {
  with_server(() => {
    var hats = Designer.all.map(designer => start_with_model(designer.name))
    for turn in turns + [:power_loss] {
      match turn {
        :says(designer, command) => {
          line = commands[Int(command) % commands.size]
          expect send(designer.name, line) == hats[Int(designer)].1.reply_to(line)
        }
        :starts_again(designer) => {
          expect send(designer.name, "erase {hats[Int(designer)].0}") == "OK Erased."
          hats[Int(designer)] = start_with_model(designer.name)
        }
        :power_loss => {
          power_loss()
          start([])
          for designer in Designer.all {
            hats[Int(designer)].1.must_look = true
            (key, model) = hats[Int(designer)]
            scenarios.close(designer.name)
            expect send(designer.name, "open {key}")
              == reports.overview(model.hat).text().trim_end()
          }
        }
      }
    }
  })
}

test "a designer's replies are as if she were alone, and the power never failed" (turns: Turns) {
  set_time_limit(120s)
  check_turns(turns)
}

test "each command's change is on disk by the time that it's answered" {
  // Command 0 turns to the brim, and shows any repair there, so that `pick` and `fix` can act.
  var turns = List<Turn>()
  for command in 0..commands.size {
    turns += [:says(:ann, 0), :power_loss, :says(:ann, 0), :says(:ann, u8(command)), :power_loss]
  }

  check_turns(turns)
}
