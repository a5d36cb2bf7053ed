// knitting-rows --listen HOST:PORT [--data DIR]
//
// Checks a knitting pattern's stitch counts in every size. README.md describes the dialogue.
import cli
import net
import system
import tasks
import server/listener
import server/saved_state
import ./shelf { database }
import ./talk

data Options is cli.Cli {
  listen: net.Address,  // where designers connect
  data: cli.File?,      // the folder that holds their patterns (data by default)
}

fn serve(address: net.Address) {
  has_listened = listener.serve(
    address.host,
    address.port,
    talk.options,
    port => Console.line("listening on {address.line_with_port(port)}"),
    connection => talk.handle_connection(edit connection),
    talk.send_goodbye,
  )
  if not has_listened { tasks.quit(1) }
}

fn main() {
  system.private_file_modes()  // so that this machine's other users can't read the patterns
  options = cli.read<Options>("knitting-rows")
  data: Path = options.data?.path() else "data"
  with saved_state.Store = database.open_in(data, saved_state.Options {}) {
    database.upkeep().run(() => serve(options.listen))
  }
}
