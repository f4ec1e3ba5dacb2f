// Handles one connection. An activity is confirmed only once it's safely on disk, and a read sees
// only what's on disk.
import error
import net
import server/listener
import server/rules
import ./comment { Comment }
import ./ids { CommentId }
import ./protocol { Accepted, Refusal, Request, Response }
import ./state { database }

pub const options: listener.Options = listener.Options {
  idle_timeout: 5m,
  request_read_timeout: 30s,
  shutdown_timeout: 4s,
}

pub fn handle_connection(edit connection: listener.Connection) {
  loop {
    connection.mark_idle()  // A shutdown doesn't wait for a connection that is between requests.
    line = connection.read_line(protocol.max_line_size)
    respond(edit connection, protocol.parse(line)) catch Refusal(refusal) {
      connection.send(Response.error(refusal).line())
      if refusal.code.closes { return }
    }
  }
}

fn respond(edit connection: listener.Connection, request: Request) {
  response = match request {
    :post(post) => save(post.id, post.news())
  }

  connection.send(response.line())
}

fn save(id: CommentId, news: Comment) -> Response {
  changed = database.change(
    rules.no_caller(),
    (state, _) => state.receive(id, news),
  ) catch error.Error(e) {
    // It may have been saved all the same, but an activity is always safe to repeat.
    Log.line("can't save an activity: {e}")
    fail Refusal { code: :try_later, message: "the activity may not have been saved" }
  }

  :accepted(Accepted { changed })
}

// The listener calls this whenever a connection ends, unless handle_connection returned normally.
pub fn send_goodbye(socket: net.Conn, reason: listener.EndReason) {
  refusal = match reason {
    :full => Refusal { code: :try_later, message: "the server is busy" }
    :too_long => Refusal { code: :too_long, message: "the line is too long" }
    :draining | :idle | :stopped(_) | :closed | :aborted => return
  }

  _ = Net.write(socket, Response.error(refusal).line())
}
