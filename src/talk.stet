// Handles one connection. An activity or a ruling is confirmed only once it's safely on disk, and a
// read sees only what's on disk.
import cores
import net
import tasks
import tls { Tls }
import server/listener
import server/saved_state
import server/slots
import ./access { Caller, Callers, SignInError }
import ./changes
import ./ids { CommentId }
import ./pressure
import ./protocol {
  Greeting, Policies, Refusal, Request, Response, SitePolicy, ThreadHead, WantsPage, Welcome,
  WithheldHead, WithheldQuery, busy,
}
import ./sending { Sending }
import ./state { database, State }
import ./thread
import ./turns

pub const options: listener.Options = listener.Options {
  idle_timeout: 5m,
  request_read_timeout: 30s,
  shutdown_timeout: 4s,
}

// Without this, one site could hold all of the listener's connections, and shut the theme out.
const connections_per_site = slots.Limit { name: "connections", max_per_key: 64 }

const max_time_to_send_thread = 2m

// A caller who doesn't read leaves the server holding these, on each of their connections.
const max_answers_held_back = 8

pub data Settings { callers: Callers, site_quota: Size, identity: tls.Identity? }

const too_many_connections = Refusal {
  code: :try_later,
  message: "your site has too many connections",
}

pub fn handle_connection(edit connection: listener.Connection, settings: Settings) {
  if settings.identity is some(identity) {
    connection.start_tls(socket => Tls.accept(socket, identity, [], none) is :secured)
  }

  caller = greet(edit connection, settings.callers) catch Refusal(refusal) {
    return connection.send(Response.error(refusal).line())
  }

  if caller.role is not :site { return serve(edit connection, caller, settings.site_quota) }

  // The slot is freed however this ends, even if a panic or a limit stops the task.
  slots.try_run(
    connections_per_site,
    caller.name,
    () => serve(edit connection, caller, settings.site_quota),
  ) else connection.send(Response.error(too_many_connections).line())
}

fn serve(edit connection: listener.Connection, caller: Caller, quota: Size) {
  connection.send(Response.welcome(Welcome { name: caller.name }).line())
  loop {
    for _ in 0..max_answers_held_back {
      connection.mark_idle()  // A shutdown doesn't wait for a connection that is between requests.
      answer_next_request(edit connection, caller, quota) catch Refusal(refusal) {
        connection.send(Response.error(refusal).line())
        if refusal.code.closes { return }
      }
    }

    connection.flush()
  }
}

fn greet(edit connection: listener.Connection, callers: Callers) -> Caller {
  connection.mark_idle()
  line = connection.read_line(protocol.max_greeting_size)
  :hello(hello) = protocol.parse<Greeting>(line) catch _ {
    fail Refusal { code: :unauthorized, message: "the first line must be a hello" }
  }

  callers.sign_in(connection.socket, hello.token) catch e {
    fail match e {
      :wrong_token => Refusal { code: :unauthorized, message: "that token isn't known" }
      :too_many_tries => Refusal { code: :try_later, message: "too many wrong tokens were tried" }
    }
  }
}

fn answer_next_request(edit connection: listener.Connection, caller: Caller, quota: Size) {
  // `send` holds replies back while more requests are waiting. A walk through the comments may be
  // long, so those replies go out first. That's also how a caller who has hung up is noticed.
  claim before thread.standing(_, _) { listener.Connection.flush returned _ }
  claim before thread.outline(_, _) { listener.Connection.flush returned _ }
  claim before thread.branch(_, _) { listener.Connection.flush returned _ }
  claim before State.withheld(_, _, _, _) { listener.Connection.flush returned _ }

  // Neither the line nor the request is kept while its answer waits to be read.
  response = match read_request(edit connection) {
    :post(post) => changes.save(caller, post.id, post.news(), quota)
    :reply(reply) => changes.save(caller, reply.id, reply.news(), quota)
    :edit(change) => changes.save(caller, change.id, change.news(), quota)
    :delete(deletion) => changes.save(caller, deletion.id, deletion.news(), quota)
    :wants(query) => return send_wants_in_turn(edit connection, caller, query.after)
    :status(about) => find_status(edit connection, caller, about.id)
    :thread(about) => return send_thread_in_turn(edit connection, caller, :thread(about.id))
    :branch(about) => return send_thread_in_turn(edit connection, caller, :branch(about.id))
    :hide(about) => changes.rule(caller, :hide(about.id))
    :unhide(about) => changes.rule(caller, :unhide(about.id))
    :policy(choice) => changes.rule(caller, :policy(choice.site, choice.policy))
    :approve(approval) => changes.rule(caller, :approve(approval.id, approval.version))
    :policies => list_policies(caller)
    :withheld(query) => return send_withheld(edit connection, caller, query)
  }

  connection.send(response.line())
}

fn read_request(edit connection: listener.Connection) -> Request {
  protocol.parse<Request>(connection.read_line(protocol.max_line_size))
}

fn list_policies(caller: Caller) -> Response {
  claim succeeds == (caller.role is :moderator)

  _ = protocol.as_moderator(caller)
  rows = database.state().restricted_sites()
  :policies(Policies { policies: rows.map(((site, policy)) => SitePolicy { site, policy }) })
}

fn send_wants_in_turn(edit connection: listener.Connection, caller: Caller, after: CommentId?) {
  connection.flush()
  turns.for_wants(caller, () => {
    line = list_wants(caller, after).line()
    connection.send(line)
    connection.flush()
  })
}

fn list_wants(caller: Caller, after: CommentId?) -> Response {
  site = caller.site()
    else fail Refusal { code: :forbidden, message: "only a site has pieces to send" }
  found = database.state().wanted_from(site, after, protocol.wants_per_page + 1)
  page = found.first_items(protocol.wants_per_page)
  :wants(WantsPage { wants: protocol.wants_of(page), more: found.size > page.size })
}

fn find_status(edit connection: listener.Connection, caller: Caller, id: CommentId) -> Response {
  connection.flush()
  state = database.state()
  standing = pressure.while_memory_lasts(caller, connection.socket, () => {
    cores.compute(() => thread.standing(state, id))
  })

  Response.for_standing(standing else fail busy)
}

// What a reader asked for. A branch is sent just as a thread is.
type Extent = thread(post: CommentId) | branch(top: CommentId)

fn Extent.outline(self, state: State) -> List<thread.Entry>? {
  match self {
    :thread(post) => thread.outline(state, post)
    :branch(top) => thread.branch(state, top)
  }
}

fn Extent.not_found(self) -> Refusal {
  match self {
    :thread(_) => Refusal { code: :no_such_post, message: "no post has that id" }
    :branch(_) => Refusal { code: :no_such_comment, message: "that comment's place isn't known" }
  }
}

fn send_thread_in_turn(edit connection: listener.Connection, caller: Caller, extent: Extent) {
  // **Reading.** Asking for a thread or a branch changes nothing, so it makes nothing wanted.
  claim never uses saved_state.Database.change

  connection.flush()
  turns.for_thread(caller, () => send_thread_promptly(edit connection, caller, extent))
}

// A thread is cut off if it's read too slowly, or if it's a site's and others need the memory.
fn send_thread_promptly(edit connection: listener.Connection, caller: Caller, extent: Extent) {
  socket = connection.socket
  pressure.while_memory_lasts(caller, socket, () => {
    tasks.limit_waits(max_time_to_send_thread, () => send_thread(edit connection, extent))
  })
}

// The whole thread comes from one snapshot, whatever arrives while it's being sent.
fn send_thread(edit connection: listener.Connection, extent: Extent) {
  state = database.state()
  found = cores.compute(() => extent.outline(state)) else fail busy
  entries = found else fail extent.not_found()

  head = Response.thread(ThreadHead { entries: entries.size })
  send_lines(edit connection, head, entries, it => Response.for_entry(state, it.id, it.depth))
}

// A page comes from one snapshot too. It takes no turn, so that no thread keeps it waiting.
fn send_withheld(edit connection: listener.Connection, caller: Caller, query: WithheldQuery) {
  claim if caller.role is not :moderator { saved_state.Database.state never called }

  _ = protocol.as_moderator(caller)
  connection.flush()
  state = database.state()
  limit = protocol.withheld_per_page
  found = cores.compute(() => state.withheld(query.why, query.after, limit + 1)) else fail busy
  page = found.first_items(limit)

  head = Response.withheld(WithheldHead { entries: page.size, more: found.size > page.size })
  send_lines(edit connection, head, page, id => Response.for_withheld(state, id))
}

// Sends an answer of many lines, and makes just one of them at a time. Any earlier answers have to
// be flushed first.
fn send_lines<T>(
  edit connection: listener.Connection,
  head: Response,
  entries: [T],
  line_for: fn(T) -> Response,
) {
  Sending.begin(connection.socket.key(), Net.bytes_written(connection.socket))
  connection.send(head.line())
  for entry in entries { connection.send(line_for(entry).line()) }
  connection.flush()  // Lines that are held back would be lost if the task were stopped.
  _ = Sending.end(connection.socket.key())
}

// The listener calls this whenever a connection ends, unless handle_connection returned normally.
pub fn send_goodbye(socket: net.Conn, reason: listener.EndReason) {
  is_inside_answer = Sending.end(socket.id().key()) is some(written_before)
    and Net.bytes_written(socket) > written_before

  refusal = match reason {
    :full => busy
    :stopped(:memory) if not is_inside_answer => busy
    :too_long => Refusal { code: :too_long, message: "the line is too long" }
    :draining | :idle | :stopped(_) | :closed | :aborted => return
  }

  _ = Net.write(socket, Response.error(refusal).line())

  // After a stop, the listener resets the connection, which drops what the caller hasn't received.
  // It also limits this wait.
  if reason is :stopped(_) {
    while Net.unacked_bytes(socket) > 0 and tasks.sleep(50ms) is :woke {}
  }
}
