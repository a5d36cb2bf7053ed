// `pick` and `fix` wait until she has been shown the repair that they would act on.
import server/scenarios { power_loss, start }
import ../main { key_in, send, with_server }
import ./model { chosen, commands, unseen }

with scenarios

// Leaves the rib in repair, and returns the pattern's key.
fn start_rib(connection: Str) -> Text {
  key = key_in(send(connection, "new S/M/L Hat"))
  expect send(connection, "piece Brim\ncast on 19/20/22\nrow k2, [k2, p2] to last 2, k2")
    .contains("  pick 1: change 2 row k1/2/4, [k2, p2] to last 2 sts, k2\n")
  key
}

// A step's number, and the words that it's to have.
data Change { number: Int, step: Text }

// Each suggestion in a reply, under the line that takes it, such as "pick 1".
fn offers_in(reply: Str) -> Map<Text, Change> {
  var offers = Map<Text, Change>()
  for line in reply.lines() {
    (pick, some(change)) = line.cut_text(": change ") else continue
    (number, some(step)) = change.cut(' ') else panic("a change has a step")
    offers[pick.trim()] = Change { number: number.to_int() else panic("steps have numbers"), step }
  }

  offers
}

test "after a change of sizes, pick waits until she has seen the new suggestions" {
  (line, sizes, row) = each(
    ("drop size M", "S/L", "row k1/4, [k2, p2] to last 2 sts, k2"),
    ("add size XL after L", "S/M/L/XL", "row k1/2/4/4, [k2, p2] to last 2 sts, k2"),
  )
  with_server(() => {
    _ = start_rib("ann")
    expect send("ann", line) == "OK The sizes are {sizes}."
    for _ in 0..2 { expect send("ann", "pick 1") == unseen }
    expect send("ann", "list").contains("  2. row k2, [k2, p2] to last 2 sts, k2\n")
    expect send("ann", "pick 1") == unseen

    offers = offers_in(send("ann", "status"))
    pick = offers.keys().first_where(pick => offers[pick] == Change { number: 2, step: row })
      else panic("the suggestion that she saw still fits")
    expect send("ann", pick).starts_with("OK Brim, 2 steps")
    expect send("ann", "list").contains("  2. {row}\n")
  })
}

test "a change of sizes that's refused leaves the suggestions standing" {
  with_server(() => {
    _ = start_rib("ann")
    expect send("ann", each("drop size Q", "add size M after S")).starts_with("ERR ")
    expect send("ann", "pick 1") == "OK Brim, 2 steps: 19/20/22 sts live."
    expect send("ann", "list").contains("  2. row k1/2/4, [k2, p2] to last 2 sts, k2\n")
  })
}

// Dropping M moves the repair from step 2 to step 3.
fn move_repair(connection: Str) {
  _ = send(connection, "new S/M/L Hat\npiece Brim\ncast on 20/24/28")
  _ = send(connection, "row [k2, p2] to end\nrow p20/24/28")
  expect send(connection, "change 1 cast on 24/26/28").contains("REPAIR Step 2 ")
  expect send(connection, "drop size M") == "OK The sizes are S/L."
}

test "after a change of sizes, fix waits until she has seen which step doesn't fit" {
  with_server(() => {
    move_repair("ann")
    expect send("ann", "fix row [k1, p1] to end") == unseen
    expect send("ann", "list").contains("  2. row [k2, p2] to end\n  3. row p20/28\n")
    expect send("ann", "status").contains("REPAIR Step 3 ")
    expect send("ann", "fix row p to end") == "OK Brim, 3 steps: 24/28 sts live."
  })
}

test "an edit that names its step needn't wait, and nor need cancel" {
  (lines, reply) = each(
    ("change 3 row p to end", "OK Brim, 3 steps: 24/28 sts live."),
    ("insert 3 row bo4/0, k to end", "OK Brim, 4 steps: 20/28 sts live."),
    ("delete 3", "OK Brim, 2 steps: 24/28 sts live."),
    ("cancel", "OK Brim, 3 steps: 20/28 sts live."),
    ("change 3 row p1\nfix row p to end", "OK Brim, 3 steps: 24/28 sts live."),
  )
  with_server(() => {
    move_repair("ann")
    expect send("ann", lines).ends_with(reply)
  })
}

test "after open, each connection has to be shown the repair for itself" {
  with_server(() => {
    key = start_rib("desk")
    fix = "fix row k2, [k2, p2] to last 3, k3"
    expect send("laptop", "open {key}\n{fix}").ends_with(unseen)
    _ = send("laptop", "status")
    expect send("laptop", fix).contains("REPAIR Step 2 ")
    expect send("desk", "open {key}\npick 1").ends_with(unseen)

    offer = offers_in(send("desk", "piece Brim"))["pick 1"]
    expect send("desk", "pick 1").starts_with("OK Brim, 2 steps")
    expect send("desk", "list").contains("  {offer.number}. {offer.step}\n")
  })
}

test "after a restart, pick waits until she has been shown the repair again" {
  with_server(() => {
    key = start_rib("ann")
    power_loss()
    start([])
    expect send("again", "open {key}\npick 1").ends_with(unseen)
    expect send("again", "status\npick 1").ends_with("OK Brim, 2 steps: 19/20/22 sts live.")
  })
}

test "open lists the pieces, and fix then waits for a REPAIR reply, whichever piece it's about" {
  with_server(() => {
    key = key_in(send("desk", "new S/M/L Vest"))
    _ = send("desk", "piece Back\ncast on 8\nfinish\npiece Front\ncast on 8\nrow k9\npiece Hood")
    expect send("laptop", "open {key}") == """
        Back, 1 step, finished
        Front, 2 steps, in repair
        Hood, 0 steps (current)
      OK Vest, in sizes S/M/L.
      """
    expect send("laptop", "status") == "OK Hood, 0 steps: 0 sts live."
    expect send("laptop", "fix row k8") == unseen
    expect send("laptop", "piece Front").contains("\nREPAIR Step 2 of Front ")
    _ = send("laptop", "piece Hood")
    expect send("laptop", "fix row k8") == "ERR There's nothing to repair."
  })
}

test "a new pattern has no repair to be shown" {
  with_server(() => {
    _ = send("ann", "open {start_rib("ann")}\nnew S Cowl\npiece Body")
    expect send("ann", "fix row k1") == "ERR There's nothing to repair."
  })
}

// Besides `commands`, these are the ways to start a repair or to move one.
const repair_lines: List<Text> = [
  "open KEY",
  "change 1 cast on 24/26/28",
  "change 1 cast on 23",
  "drop size S",
  "drop size M",
  "add size XS before S",
]

const answers: List<Text> = ["pick 1", "pick 2", "pick 3", "fix row p to end"]

// Any line, which one of `answers` may follow.
data Remark { is_on_laptop: Bool, line: u8, then: u8? }
type Remarks = List<Remark> where it.size <= 8

// The current piece's name and its steps, as someone else finds them.
fn current_steps(key: Str) -> (Text, List<Text>) {
  listing = send("onlooker", "open {key}\nlist")
  name = listing.cut_text("OK That's ").1 else return ("", [])
  steps = listing.lines().filter_map(line => line.cut_text(". ").1.map(step => "{step}"))
  (name.cut(',').0, steps)
}

// What she means by a pick or a fix, going only by a reply.
fn change_meant(repair: Str, line: Str) -> Change? {
  step = line.strip_prefix("fix ") else return offers_in(repair).get(line)
  broken = try repair.cut_text("REPAIR Step ").1
  Change { number: try broken.cut(' ').0.to_int(), step }
}

test "whatever happens in between, pick and fix make just the edit that she was last shown" (
  remarks: Remarks,
) {
  set_time_limit(120s)

  // Few of `commands` start or move a repair, so the lines that do are drawn twice as often.
  known = repair_lines + repair_lines + commands
  with_server(() => {
    key = start_rib("desk")
    _ = send("laptop", "open {key}\npiece Crown\ncast on 20/24/28\nrow [k2, p2] to end")
    var last_shown = Map<Text, Text>(), just_shown: Text? = none
    last_shown["laptop"] = send("laptop", "row p20/24/28\nchange 1 cast on 24/26/28")
    last_shown["desk"] = send("desk", "open {key}\nstatus")
    for remark in remarks {
      desk: Text = if remark.is_on_laptop { "laptop" } else { "desk" }
      var lines: List<Text> = [chosen(known, remark.line).replace("KEY", key)]
      if remark.then is some(choice) { lines.push(chosen(answers, choice)) }
      for line in lines {
        (name, before) = current_steps(key)
        reply = send(desk, line)
        if line.starts_with("pick ") or line.starts_with("fix ") {
          meant = change_meant(last_shown[desk], line)
          var expected = copy before
          if reply.starts_with("ERR ") {
            expect meant is none or just_shown != desk
          } else {
            expect last_shown[desk].contains(" of {name} doesn't fit.")
            change = meant else panic("she was never offered that")
            expected[change.number - 1] = change.step
          }

          expect current_steps(key) == (name, expected)
        }

        just_shown = if reply.contains("\nREPAIR ") { desk } else { none }
        if just_shown is not none { last_shown[desk] = reply }
      }
    }
  })
}
