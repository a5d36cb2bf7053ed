// A pattern's key is the only way to it.
import server/scenarios { checkpoint, power_loss, set_disk_fault, start }
import ../main { send, start_hat, with_server }

with scenarios

test "a pattern opens by its own key, even after a power failure" {
  with_server(() => {
    key = start_hat("ann")
    expect send("bea", "new L Cowl").starts_with("OK Started Cowl.")
    power_loss()
    start([])
    expect send("again", "open {key}") == "OK Hat, in sizes S/M."
  })
}

test "a key that's nearly right opens and erases nothing" {
  with_server(() => {
    key = start_hat("ann")
    var guesses: List<Text> = ["{key}0", "0{key}", "{key} {key}"]
    for at in 0..key.size {
      other_digit = if key[at] == '0' { "1" } else { "0" }
      guesses.push("{key[..at]}{other_digit}{key[at + 1..]}")
      guesses.push(key[..at])
    }

    for verb in ["open", "erase"] {
      for number, guess in guesses {
        expect send("{verb}-{number}", "{verb} {guess}") == "BYE No pattern has that key."
      }
    }

    expect send("again", "open {key}") == "OK Hat, in sizes S/M."
  })
}

test "a key reaches neither the disk nor the log" {
  with_server(() => {
    since = checkpoint()
    key = start_hat("ann")
    _ = send("ann", "open {key}\npiece Earflap")
    set_disk_fault(:full)
    _ = send("ann", "cast on 8")
    expect scenarios.count_files_containing("Earflap") > 0 and since.was_logged("can't save")
    expect scenarios.count_files_containing(key) == 0
    expect not since.was_logged(key) and not since.was_logged("Earflap")
  })
}

test "a pattern is erased only with its key, and is then gone for every connection" {
  with_server(() => {
    key = start_hat("ann")
    expect send("guess", "erase {"0".repeat(32)}") == "BYE No pattern has that key."
    expect send("laptop", "erase {key}\nopen {key}") == "OK Erased.\nBYE No pattern has that key."
    expect send("ann", "piece Brim") == "ERR This pattern has been erased."
  })
}

test "each designer has her own stitches, and a stranger has none" {
  with_server(() => {
    for designer in ["ann", "bea"] { _ = start_hat(designer) }
    expect send("ann", "stitch MB uses 1 makes 1 make a bobble")
      == "OK MB uses 1 makes 1 make a bobble"
    expect send("ann", "stitches").ends_with("  MB uses 1 makes 1 make a bobble\nOK 13 stitches.")
    expect send("bea", "stitches").ends_with("OK 12 stitches.")
    expect send("stranger", "stitches") == "ERR First start a pattern with new, or open one."
  })
}

test "a refused new leaves the last pattern open" {
  with_server(() => {
    _ = send("ann", "new S/M/L Vest\npiece Back\ncast on 8")
    expect send("ann", "new S/s Hat") == "ERR Each size needs a name of its own."
    expect send("ann", "row k to end") == "OK Back, 2 steps: 8 sts live."
  })
}
