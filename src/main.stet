// threads --listen HOST:PORT --tokens FILE [--data DIR] [--site-quota MIB]
//   [--cert FILE --key FILE]
//
// A blog's federation peer, which assembles comment threads from what other sites send it.
// README.md describes the protocol.
import cli
import net
import system
import tasks
import tls
import server/config
import server/listener
import server/rules
import server/saved_state
import ./access { Callers }
import ./changes
import ./sending
import ./state { database }
import ./talk

// Nothing else changes the stored data, so no later request can skip the check of its caller.
claim never uses saved_state.Database.change except [
  changes.save,
  changes.rule,
  keep_room_for_places,
]

type Mebibytes = Int where 1 <= it <= 1 << 30

data Options is cli.Cli {
  listen: net.Address,          // where clients connect
  tokens: cli.File,             // who may call, with a line of NAME ROLE TOKEN for each
  data: cli.File?,              // the folder that holds the comments (data by default)
  site_quota: Mebibytes = 256,  // how many MiB each site may store
  cert: cli.File?,              // a certificate chain in PEM, to speak TLS
  key: cli.File?,               // that certificate's private key
}

fn load_identity(options: Options) -> tls.Identity? {
  match (options.cert, options.key) {
    (some(cert), some(key)) => config.load_identity(cert.path(), key.path())
    (none, none) => none
    else => fail config.exit_error(2, "--cert and --key must be given together")
  }
}

// Earlier builds kept no room for places. If it doesn't all fit, the next start tries again.
fn keep_room_for_places() {
  var missing = database.state().count_unplaced() - database.state().room_for_places()
  while missing > 0 {
    count = min(missing, 50)  // A small change takes little memory to make.
    database.change(rules.no_caller(), (state, tx) => {
      tx.allow_when_full()
      state.add_room_for_places(count)
    }) catch e {
      return Log.line("can't keep room for the places of all the older comments: {e}")
    }

    missing -= count
  }
}

fn run_listener(address: net.Address, settings: talk.Settings) {
  has_listened = listener.serve(
    address.host,
    address.port,
    talk.options,
    port => Console.line("listening on {address.line_with_port(port)}"),
    connection => talk.handle_connection(edit connection, settings),
    sending.send_goodbye,
  )
  if not has_listened { tasks.quit(1) }
}

fn main() {
  system.private_file_modes()  // so that this machine's other users can't read what it saves
  options = cli.read<Options>("threads")
  callers = Callers.load(options.tokens.path())
  settings = talk.Settings {
    callers,
    site_quota: options.site_quota << 20,
    identity: load_identity(options),
  }

  data: Path = options.data?.path() else "data"
  with saved_state.Store = database.open_in(data) {
    database.upkeep().run(() => {
      keep_room_for_places()
      run_listener(options.listen, settings)
    })
  }
}
