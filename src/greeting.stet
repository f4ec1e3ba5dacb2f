// Lets a caller in, if its first line has a known token and its site has a connection to spare.
import server/listener
import server/slots
import ./access { Caller, Callers }
import ./protocol { Greeting, Refusal, Response }

// Without this, one site could hold all of the listener's connections, and shut the theme out.
const connections_per_site = slots.Limit { name: "connections", max_per_key: 64 }

const too_many_connections = Refusal {
  code: :try_later,
  message: "your site has too many connections",
}

// Runs `serve` for the caller who signs in, or else tells them why not.
pub fn admit(
  edit connection: listener.Connection,
  callers: Callers,
  serve: fn(edit listener.Connection, Caller) fails listener.EndReason,
) {
  caller = read_hello(edit connection, callers) catch Refusal(refusal) {
    return connection.send(Response.error(refusal).line())
  }

  if caller.role is not :site { return serve(edit connection, caller) }

  // The slot is freed however this ends, even if a panic or a limit stops the task.
  slots.try_run(connections_per_site, caller.name, () => serve(edit connection, caller))
    else connection.send(Response.error(too_many_connections).line())
}

fn read_hello(edit connection: listener.Connection, callers: Callers) -> Caller {
  connection.mark_idle()
  line = connection.read_line(protocol.max_greeting_size)
  :hello(hello) = protocol.parse<Greeting>(line) catch _ {
    fail Refusal { code: :unauthorized, message: "the first line must be a hello" }
  }

  callers.sign_in(connection.socket, hello.token) catch e {
    fail match e {
      :wrong_token => Refusal { code: :unauthorized, message: "that token isn't known" }
      :too_many_tries => Refusal { code: :try_later, message: "too many wrong tokens were tried" }
    }
  }
}
