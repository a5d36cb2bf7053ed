// A change is confirmed only once it's saved, whatever fails and whoever else is editing.
import tasks
import server/scenarios { set_disk_fault, start }
import ../main { key_in, send, start_hat, with_server }

with scenarios

test "when two connections change a pattern at once, one is told to open it again" {
  with_server(() => {
    key = start_hat("desk-0")
    _ = send("desk-1", "open {key}")
    replies = simulate(
      only: [],
      () => tasks.map_index(2, i => send("desk-{i}", "stitch x{i} uses 1 makes 1")),
    )

    stale = "ERR This pattern was changed on another connection. Open it again."
    loser = replies.find(stale) else panic("both changes were accepted")
    kept = "x{1 - loser} uses 1 makes 1"
    expect replies[1 - loser] == "OK {kept}"
    expect send("desk-{loser}", "stitches") == stale
    expect send("desk-{loser}", "open {key}\nstitches").ends_with("{kept}\nOK 13 stitches.")
  })
}

test "a change that can't be saved ends the connection before the next line" {
  with_server(() => {
    key = start_hat("ann")
    set_disk_fault(:full)
    expect send("ann", "stitch MB uses 1 makes 1\nstitches")
      == "BYE That wasn't saved. Come back later."
    expect send("again", "open {key}\nstitches").ends_with("OK 12 stitches.")
  })
}

test "a designer who sends a file has her key and each reply before the next line is saved" {
  with_server(() => {
    set_disk_fault(:slow(1s))
    file = "new S Hat\npiece Brim\ncast on 8\n{"row k8\n".repeat(60)}"
    heard = scenarios.write_bytes_until("ann", file, 20s, _ => false).bytes().utf8_lossy().lines()
    scenarios.kill()
    set_disk_fault(:ok)
    start([])

    expect heard.size > 4
    confirmed = heard.size - 3  // That leaves out the greeting, the pattern and the piece.
    saved = send("again", "open {key_in(heard[1])}")
    expect saved.contains("Brim, {confirmed} steps")
      or saved.contains("Brim, {confirmed + 1} steps")
  })
}

// This runs many times, with a crash, a power loss or a bad disk at each write in turn.
test "whatever fails, a repair is kept whole or not at all, and a confirmed one is kept" {
  set_time_limit(120s)
  with_server(() => {
    key = start_hat("ann")
    expect send("ann", "piece Brim\ncast on 8\nrow k8\nchange 1 cast on 8/9").contains("REPAIR")
    reply = simulate(() => send("ann", "pick 1"))

    after = send("again", "open {key}\nlist")
    was_saved =
      after.contains("2 steps (current)") and after.contains("1. cast on 8/9\n  2. row k8/9\n")
    was_dropped =
      after.contains("2 steps, in repair") and after.contains("1. cast on 8/9\n  2. row k8\n")
    expect was_saved or (was_dropped and not reply.starts_with("OK"))
    if reply.contains("wasn't saved") { expect was_dropped }
  })
}
