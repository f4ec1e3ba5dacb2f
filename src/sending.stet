// Sends an answer of many lines, such as a thread, and a connection's last line. The two go
// together because an error mustn't follow part of such an answer, where the caller would count it
// as an entry.
import net
import tasks
import server/listener
import ./protocol { Refusal, Response, busy }

// This makes just one line at a time. Any earlier answers have to be flushed first.
pub fn send_lines<T>(
  edit connection: listener.Connection,
  head: Response,
  entries: [T],
  line_for: fn(T) -> Response,
) {
  Sending.begin(connection.socket.key(), Net.bytes_written(connection.socket))
  connection.send(head.line())
  for entry in entries { connection.send(line_for(entry).line()) }
  connection.flush()  // Lines that are held back would be lost if the task were stopped.
  _ = Sending.end(connection.socket.key())
}

// The listener calls this whenever a connection ends, unless handle_connection returned normally.
pub fn send_goodbye(socket: net.Conn, reason: listener.EndReason) {
  is_inside_answer = Sending.end(socket.id().key()) is some(written_before)
    and Net.bytes_written(socket) > written_before

  refusal = match reason {
    :full => busy
    :stopped(:memory) if not is_inside_answer => busy
    :too_long => Refusal { code: :too_long, message: "the line is too long" }
    :draining | :idle | :stopped(_) | :closed | :aborted => return
  }

  _ = Net.write(socket, Response.error(refusal).line())

  // After a stop, the listener resets the connection, which drops what the caller hasn't received.
  // It also limits this wait.
  if reason is :stopped(_) {
    while Net.unacked_bytes(socket) > 0 and tasks.sleep(50ms) is :woke {}
  }
}

// Which connections are being sent an answer of many lines. If memory runs out, a connection's task
// is stopped with all that it knew, so this is kept outside it.
pub shared port Sending = Answers { begin, end }
default Sending = Answers {}

// How many bytes had been written to each connection before its answer.
pub type Answers { written_before: Map<net.ConnKey, Int> = Map() }

pub fn Answers.begin(edit self, connection: net.ConnKey, written: Int) {
  @written_before[connection] = written
}

// Returns what `begin` was given, or none if that connection wasn't being sent such an answer.
pub fn Answers.end(edit self, connection: net.ConnKey) -> Int? {
  @written_before.swap_remove(connection)
}
