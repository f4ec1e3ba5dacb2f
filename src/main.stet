// threads --listen HOST:PORT --tokens FILE [--data DIR]
//
// A blog's federation peer, which assembles comment threads from what other sites send it.
// README.md describes the protocol.
import cli
import net
import system
import tasks
import server/listener
import server/saved_state
import ./access { Callers }
import ./state { database }
import ./talk

data Options is cli.Cli {
  listen: net.Address,  // where clients connect
  tokens: cli.File,     // who may call, with a line of NAME ROLE TOKEN for each
  data: cli.File?,      // the folder that holds the comments (data by default)
}

fn run_listener(address: net.Address, callers: Callers) {
  has_listened = listener.serve(
    address.host,
    address.port,
    talk.options,
    port => Console.line("listening on {address.line_with_port(port)}"),
    connection => talk.handle_connection(edit connection, callers),
    talk.send_goodbye,
  )
  if not has_listened { tasks.quit(1) }
}

fn main() {
  system.private_file_modes()  // so that this machine's other users can't read what it saves
  options = cli.read<Options>("threads")
  callers = Callers.load(options.tokens.path())
  data: Path = options.data?.path() else "data"
  with saved_state.Store = database.open_in(data) {
    database.upkeep().run(() => run_listener(options.listen, callers))
  }
}
