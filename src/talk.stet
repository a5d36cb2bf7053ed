// Handles one connection. A change gets its reply only once it's on disk.
import codec
import cores
import error
import net
import server/listener
import server/rate
import server/saved_state
import ./daily_quota
import ./dialogue
import ./memory
import ./pattern { Pattern }
import ./protocol { Command }
import ./repair_guard { RepairGuard }
import ./reply { Refusal, Reply }
import ./reports
import ./shelf { Handle, Update }

const max_line_size = 8_192
const byte_order_mark = "\u{feff}"

pub const options: listener.Options = listener.Options {
  idle_timeout: 1h,  // A designer may stop to knit a swatch.
  request_read_timeout: 10m,
  shutdown_timeout: 4s,
  files_per_connection: 0,
  // The listener would drop a designer whose first line only looks like HTTP. A real browser is
  // turned away by `Session.answer`, since its first line is never a command.
  http: true,
}

const wrong_key = Reply { status: :bye, message: "No pattern has that key." }
const too_busy = Reply { status: :bye, message: "The server couldn't get to that." }

const too_many_patterns = Reply {
  status: :bye,
  message: "This address has started too many patterns today.",
}

const too_many_instructions = Reply {
  status: :bye,
  message: "This address has added too many instructions today.",
}

type Session {
  address: u64,
  handle: Handle? = none,
  is_strict: Bool = false,
  repair_guard: RepairGuard = RepairGuard(),
}

pub fn handle_connection(edit connection: listener.Connection) {
  // These are the ways to the shelf that privacy.stet covers.
  claim never uses saved_state.Store except [
    shelf.create,
    shelf.open,
    shelf.erase,
    Handle.read,
    Handle.save,
  ]

  // **Paid for.** Whatever a save adds to a pattern has just been taken from a daily quota.
  claim before Handle.save(_, update) {
    update.growth() <= 0
      or (last rate.spend(_, _, spent) returned true and spent == update.growth())
  }

  // **Strict files.** Once a line has been refused after `strict`, no other is looked at.
  claim before Session.answer(_, _, _) { is_nothing_refused_since_strict() }

  var session = Session { address: connection.source() }, line_number = 0
  connection.send("OK Knitting Rows. Begin with new, open or help.\n")
  loop {
    invariant session.is_strict
      or every Session.answer(_, _, earlier) returned _ { not is_strict_command(earlier) }

    connection.mark_idle()  // A shutdown doesn't wait for a connection that is between requests.
    line = if line_number == 0 {
      read_first_line(edit connection)
    } else {
      connection.read_line(max_line_size)
    }

    line_number += 1
    answer = session.answer(edit connection, line) catch e {
      match e {
        Refusal(refusal) => Reply { status: :err, message: refusal.reason }
        error.Error(failure) => not_saved(failure)
        listener.EndReason(reason) => fail reason
      }
    }

    var reply = answer else continue
    if session.is_strict and reply.status is :err {
      reply = Reply { status: :bye, message: "Line {line_number}: {reply.message}" }
    }

    connection.send(reply.text())
    connection.flush()  // or it would be held back until any lines after it had been saved too
    if reply.status is :bye { return }
  }
}

// Some editors begin a file with a byte order mark, which is no part of its first line.
fn read_first_line(edit connection: listener.Connection) -> List<u8> {
  sent = connection.read_line(byte_order_mark.size + max_line_size)
  line = sent.strip_prefix(byte_order_mark) else sent
  if line.size > max_line_size { fail listener.EndReason.too_long }
  line
}

spec fn is_strict_command(line: [u8]) -> Bool { protocol.parse(line) returns :strict }

spec fn is_nothing_refused_since_strict() -> Bool {
  after Session.answer(_, _, line) returned _ {
    if is_strict_command(line) {
      Session.answer never failed Refusal(_)
        and Session.answer never returned some(Reply { status: :err, .. })
    }
  }
}

// A blank line or a comment gets no reply.
fn Session.answer(edit self, edit connection: listener.Connection, line: [u8]) -> Reply? {
  // **Keys.** The shelf is given just the key that was typed, or a new one of 16 random bytes.
  claim before shelf.open(key) { protocol.parse(line) returned :open(key) }
  claim before shelf.erase(key) { protocol.parse(line) returned :erase(key) }
  claim before shelf.create(key, _, _) {
    any Random.bytes(_) returned secret { secret.size == 16 and key == codec.hex(secret) }
  }

  // `strict` is always accepted, and lasts.
  claim if protocol.parse(line) returns :strict { succeeds and @is_strict }
  claim if old @is_strict { @is_strict }

  request = protocol.parse(line)
  reply = match request {
    :blank => return none
    // A stranger may be speaking another protocol, whose later lines mustn't run as commands.
    :unknown(message) => Reply { status: if @handle is none { :bye } else { :err }, message }
    :help => Reply {
      message: "Those are the commands.",
      details: protocol.help.lines().map(entry => "{entry}"),
    }
    :strict => {
      @is_strict = true
      Reply { message: "From here on, a refused line closes the connection." }
    }
    :quit => Reply { status: :bye, message: "Happy knitting." }
    :new(sizes, title) => @create(title, sizes)
    :open(key) => @open(key)
    :erase(key) => if shelf.erase(key) { Reply { message: "Erased." } } else { wrong_key }
    :command(command) => @run(edit connection, command)
  }

  @repair_guard.record(request, reply)
  reply
}

fn Session.create(edit self, title: Str, sizes: List<Text>) -> Reply {
  if not daily_quota.spend_pattern(@address) { return too_many_patterns }
  key = codec.hex(Random.bytes(16))
  @handle = shelf.create(key, title, sizes)
  Reply { message: "Started {title}. To come back to it: open {key}" }
}

fn Session.open(edit self, key: Str) -> Reply {
  handle = shelf.open(key) else return wrong_key
  @handle = handle
  handle.read(reports.overview)
}

fn Session.run(edit self, edit connection: listener.Connection, command: Command) -> Reply {
  edit handle = @handle else fail Refusal("First start a pattern with new, or open one.")
  before = read_for(command, handle, edit connection)
  @repair_guard.check(command)
  (reply, changed) = work_out(command, before) else return too_busy
  update = changed else return reply
  if pay_and_save(update, edit handle, @address) { reply } else { too_many_instructions }
}

// Copies the pattern, once there's room for that and for the rest of the command.
fn read_for(
  command: Command,
  handle: Handle,
  edit connection: listener.Connection,
) -> Frozen<Pattern> {
  connection.reserve_memory(handle.read(pattern => memory.needed_for(pattern, command)))
  handle.read(pattern => Frozen.of(pattern))
}

// Returns the reply and any change to save, or none if the server couldn't get to it. Checking a
// large piece takes a while, so it's done outside the store's change and off this core.
fn work_out(command: Command, before: Frozen<Pattern>) -> (Reply, Update?)? {
  cores.compute(() => {
    var after = copy before.value
    reply = dialogue.run(edit after, command)
    changed: Update? = if after == before.value { none } else { Update(before, after) }
    (reply, changed)
  })
}

// Returns false, and saves nothing, if the address's daily quota doesn't cover the update.
fn pay_and_save(update: Update, edit handle: Handle, address: u64) -> Bool {
  if not daily_quota.spend_instructions(address, update.growth()) { return false }
  handle.save(update)
  true
}

// This ends the connection, so that lines sent after the lost one aren't taken without it.
fn not_saved(failure: error.Error) -> Reply {
  Log.line("can't save a change: {failure}")
  outcome = if failure.had_no_effect() { "wasn't" } else { "may not have been" }
  Reply { status: :bye, message: "That {outcome} saved. Come back later." }
}

pub fn send_goodbye(socket: net.Conn, reason: listener.EndReason) {
  message: Text = match reason {
    :full => "The server is full."
    :idle => "You've been away for a while."
    :draining => "The server is stopping."
    :too_long => "That line is longer than {max_line_size} bytes."
    :stopped(_) | :closed | :aborted => return
  }

  _ = Net.write(socket, Reply { status: :bye, message }.text())
}
