// threads --listen HOST:PORT --tokens FILE [--data DIR] [--site-quota MIB]
//   [--cert FILE --key FILE]
//
// A blog's federation peer, which assembles comment threads from what other sites send it.
// README.md describes the protocol.
import cli
import net
import system
import tasks
import tls
import server/config
import server/listener
import server/saved_state
import ./access { Callers }
import ./changes
import ./sending
import ./state { database }
import ./talk

// Only these change the stored data, so no later request can skip the check of its caller. The
// first two make that check. The third has no caller, since it runs at startup, and it claims to
// leave every comment, want and ruling alone.
claim never uses saved_state.Database.change except [changes.save, changes.rule, state.save_filler]

type Mebibytes = Int where 1 <= it <= 1 << 30

data Options is cli.Cli {
  listen: net.Address,          // where clients connect
  tokens: cli.File,             // who may call, with a line of NAME ROLE TOKEN for each
  data: cli.File?,              // the folder that holds the comments (data by default)
  site_quota: Mebibytes = 256,  // how many MiB each site may store
  cert: cli.File?,              // a certificate chain in PEM, to speak TLS
  key: cli.File?,               // that certificate's private key
}

fn load_identity(options: Options) -> tls.Identity? {
  match (options.cert, options.key) {
    (some(cert), some(key)) => config.load_identity(cert.path(), key.path())
    (none, none) => none
    else => fail config.exit_error(2, "--cert and --key must be given together")
  }
}

fn run_listener(address: net.Address, settings: talk.Settings) {
  has_listened = listener.serve(
    address.host,
    address.port,
    talk.options,
    port => Console.line("listening on {address.line_with_port(port)}"),
    connection => talk.handle_connection(edit connection, settings),
    sending.send_goodbye,
  )
  if not has_listened { tasks.quit(1) }
}

fn main() {
  system.private_file_modes()  // so that this machine's other users can't read what it saves
  options = cli.read<Options>("threads")
  callers = Callers.load(options.tokens.path())
  settings = talk.Settings {
    callers,
    site_quota: options.site_quota << 20,
    identity: load_identity(options),
  }

  data: Path = options.data?.path() else "data"
  with saved_state.Store = database.open_in(data) {
    database.upkeep().run(() => {
      state.add_missing_filler()
      run_listener(options.listen, settings)
    })
  }
}
