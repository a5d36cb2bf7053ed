// A scene runs the real main on a simulated network, disk and clock. This file has what every scene
// needs, and the scenes about when a connection closes. The others are in scenes/.
import server/scenarios { checkpoint, send_sigterm, write_bytes }

with scenarios

const greeting = "OK Knitting Rows. Begin with new, open or help.\n"

pub fn with_server(scenario: fn()) {
  scenarios.run(main, settings: ["--listen", "127.0.0.1:8090"], scenario)
}

// Sends lines on the named connection, which stays open, and returns the replies.
pub fn send(connection: Str, lines: [u8]) -> Text {
  reply = write_bytes(connection, concat([lines, "\n"]), 10s)
  reply.bytes().utf8_lossy().trim_prefix(greeting).trim_end()
}

// Sends a whole file at once, and returns the replies. The server has to close the connection.
pub fn send_file(connection: Str, file: [u8]) -> Text {
  whole = scenarios.write_bytes_until(connection, file, 60s, reply => reply.is_closed())
  expect whole.is_closed()
  whole.bytes().utf8_lossy().trim_prefix(greeting)
}

// Sends these lines as a file, and returns just the last line of each reply.
pub fn send_lines(connection: Str, lines: [Str]) -> List<Text> {
  replies = send_file(connection, "{lines.join("\n")}\n")
  replies.lines().filter(line => line[0] != ' ').map(line => "{line}")
}

// The key in a reply to `new`.
pub fn key_in(reply: Str) -> Text {
  key = reply.cut_text(". To come back to it: open ").1 else panic("no pattern was started")
  expect key.size == 32
  key
}

// Starts a pattern, and returns its key.
pub fn start_hat(connection: Str) -> Text { key_in(send(connection, "new S/M Hat")) }

// ## When a connection closes

test "a wrong key or a stranger's line closes the connection" {
  with_server(() => {
    key = start_hat("ann")
    expect send("guess", "open {"0".repeat(32)}\nopen {key}") == "BYE No pattern has that key."
    expect send("mail", "EHLO there\nopen {key}") == "BYE That isn't a command. Try help."
    expect send("ann", "\n# hm\nrwo k2\nquit")
      == "ERR That isn't a command. Try help.\nBYE Happy knitting."
    expect send("long", "k".repeat(9_000)) == "BYE That line is longer than 8192 bytes."
  })
}

test "a line that isn't text closes a stranger's connection, and is skipped on a designer's" {
  with_server(() => {
    lines: [(u8, Str); 2] = [
      (0xff, "A line has to be in UTF-8."),
      (0x01, "A line can't hold control characters."),
    ]

    _ = start_hat("ann")
    for (byte, reason) in lines {
      expect send("stranger-{byte}", concat([[byte], "\nnew S Hat"])) == "BYE {reason}"
      expect send("ann", concat([[byte], "\npiece Brim"]))
        == "ERR {reason}\nOK Brim, 0 steps: 0 sts live."
    }
  })
}

test "a comment gets no reply, even in Latin-1" {
  with_server(() => {
    expect send("ann", concat(["# B", [0xe9], "ret\nquit"])) == "BYE Happy knitting."
  })
}

test "a designer's first line may look like HTTP" {
  with_server(() => {
    expect send("ann", "#  HTTP/\nquit") == "BYE Happy knitting."
    expect send("bea", "new S HTTP/2").starts_with("OK Started HTTP/2.")
  })
}

test "a web page can't have a browser run commands by HTTP, TLS or STUN" {
  opening = each(
    concat([each("GET", "HEAD", "POST", "OPTIONS"), " / HTTP/1.1\r\nHost: knit\r\n\r"]),
    concat(["POST /", "x".repeat(9_000), " HTTP/1.1\r"]),
    concat([[0x16, 0x03, 0x01, 0x02, 0x00, 0x01]]),
    concat([[0x00, 0x01, 0x00, 0x00, 0x21, 0x12, 0xa4, 0x42]]),
  )
  with_server(() => {
    key = start_hat("ann")
    [reply] =
      send("browser", concat([opening, "\nerase {key}"])).lines() else panic("a later line was run")
    expect reply.starts_with("BYE ")
    expect send("again", "open {key}") == "OK Hat, in sizes S/M."
  })
}

type Noise = List<u8> where it.size <= 30

test "whatever its bytes, a stranger's line is her last unless it's a comment" (noise: Noise) {
  line = noise.filter(byte => byte != '\n')
  with_server(() => {
    expect send("comment", concat(["#", line, "\nquit"])) == "BYE Happy knitting."

    // No command has a ? in its first word.
    [reply] = send("stranger", concat(["?", line, "\nnew S Hat"])).lines()
      else panic("a later line was run")
    expect reply.starts_with("BYE ")
  })
}

test "a shutdown doesn't wait for an idle designer" {
  with_server(() => {
    _ = start_hat("ann")
    since = checkpoint()
    send_sigterm()
    expect since.exit_codes() == [0]
    expect checkpoint().at - since.at < 1000
  })
}

test "an idle designer is told that the server is stopping" {
  with_server(() => {
    _ = send("ann", "new S/M/L Vest")
    send_sigterm()
    expect send_file("ann", "") == "BYE The server is stopping.\n"
  })
}
