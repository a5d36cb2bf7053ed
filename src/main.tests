// These tests run the real main on a simulated network, disk and clock.
import server/scenarios { checkpoint, power_loss, send_sigterm, start, write_bytes }

with scenarios

const greeting = "OK Knitting Rows. Begin with new, open or help.\n"

fn with_server(scenario: fn()) {
  scenarios.run(main, settings: ["--listen", "127.0.0.1:8090"], scenario)
}

// Sends lines on the named connection, which stays open, and returns the replies.
fn send(connection: Str, lines: Str) -> Text {
  write_bytes(connection, "{lines}\n", 10s).bytes().utf8_lossy().trim_prefix(greeting).trim_end()
}

// Starts a pattern, and returns its key.
fn start_hat(connection: Str) -> Text { send(connection, "new S/M Hat").last_bytes(32) }

test "a pattern opens by its own key, even after a power failure" {
  with_server(() => {
    key = start_hat("ann")
    expect send("bea", "new L Cowl").starts_with("OK Started Cowl.")
    power_loss()
    start([])
    expect send("again", "open {key}") == "OK Hat, in sizes S/M."
  })
}

test "a wrong key or a stranger's line closes the connection" {
  with_server(() => {
    key = start_hat("ann")
    expect send("guess", "open {"0".repeat(32)}\nopen {key}") == "BYE No pattern has that key."
    expect send("mail", "EHLO there\nopen {key}") == "BYE That isn't a command. Try help."
    expect send("ann", "\n# hm\nrwo k2\nquit")
      == "ERR That isn't a command. Try help.\nBYE Happy knitting."
    expect send("long", "k".repeat(9_000)) == "BYE That line is longer than 8192 bytes."
  })
}

test "a shutdown doesn't wait for an idle designer" {
  with_server(() => {
    _ = start_hat("ann")
    since = checkpoint()
    send_sigterm()
    expect since.exit_codes() == [0]
    expect checkpoint().at - since.at < 1000
  })
}
