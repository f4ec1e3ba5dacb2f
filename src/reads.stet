// Answers the requests that change nothing. Each sees only what's on disk.
import cores
import tasks
import server/listener
import server/saved_state
import ./access { Caller }
import ./ids { CommentId }
import ./pressure
import ./protocol {
  Policies, Refusal, Response, SitePolicy, ThreadHead, WantsPage, WithheldHead, WithheldQuery, busy,
}
import ./sending
import ./state { database, State }
import ./thread
import ./turns

// ## Policies, wants and statuses

pub fn list_policies(caller: Caller) -> Response {
  claim succeeds == (caller.role is :moderator)

  _ = protocol.as_moderator(caller)
  rows = database.state().restricted_sites()
  :policies(Policies { policies: rows.map(((site, policy)) => SitePolicy { site, policy }) })
}

pub fn send_wants_in_turn(edit connection: listener.Connection, caller: Caller, after: CommentId?) {
  connection.flush()
  turns.for_wants(caller, () => {
    line = list_wants(caller, after).line()
    connection.send(line)
    connection.flush()
  })
}

fn list_wants(caller: Caller, after: CommentId?) -> Response {
  site = caller.site()
    else fail Refusal { code: :forbidden, message: "only a site has pieces to send" }
  found = database.state().wanted_from(site, after, protocol.wants_per_page + 1)
  page = found.first_items(protocol.wants_per_page)
  :wants(WantsPage { wants: protocol.wants_of(page), more: found.size > page.size })
}

pub fn find_status(
  edit connection: listener.Connection,
  caller: Caller,
  id: CommentId,
) -> Response {
  connection.flush()
  state = database.state()
  standing = pressure.while_memory_lasts(caller, connection.socket, () => {
    cores.compute(() => thread.standing(state, id))
  })

  Response.for_standing(standing else fail busy)
}

// ## Threads and branches

const max_time_to_send_thread = 2m

// What a reader asked for. A branch is sent just as a thread is.
pub type Extent = thread(post: CommentId) | branch(top: CommentId)

fn Extent.outline(self, state: State) -> List<thread.Entry>? {
  match self {
    :thread(post) => thread.outline(state, post)
    :branch(top) => thread.branch(state, top)
  }
}

fn Extent.not_found(self) -> Refusal {
  match self {
    :thread(_) => Refusal { code: :no_such_post, message: "no post has that id" }
    :branch(_) => Refusal { code: :no_such_comment, message: "that comment's place isn't known" }
  }
}

pub fn send_thread_in_turn(edit connection: listener.Connection, caller: Caller, extent: Extent) {
  // **Reading.** Asking for a thread or a branch changes nothing, so it makes nothing wanted.
  claim never uses saved_state.Database.change

  connection.flush()
  turns.for_thread(caller, () => send_thread_promptly(edit connection, caller, extent))
}

// A thread is cut off if it's read too slowly, or if it's a site's and others need the memory.
fn send_thread_promptly(edit connection: listener.Connection, caller: Caller, extent: Extent) {
  socket = connection.socket
  pressure.while_memory_lasts(caller, socket, () => {
    tasks.limit_waits(max_time_to_send_thread, () => send_thread(edit connection, extent))
  })
}

// The whole thread comes from one snapshot, whatever arrives while it's being sent.
fn send_thread(edit connection: listener.Connection, extent: Extent) {
  state = database.state()
  found = cores.compute(() => extent.outline(state)) else fail busy
  entries = found else fail extent.not_found()

  head = Response.thread(ThreadHead { entries: entries.size })
  sending.send_lines(
    edit connection,
    head,
    entries,
    it => Response.for_entry(state, it.id, it.depth),
  )
}

// ## Withheld comments

// A page comes from one snapshot too. It takes no turn, so that no thread keeps it waiting.
pub fn send_withheld(edit connection: listener.Connection, caller: Caller, query: WithheldQuery) {
  claim if caller.role is not :moderator { saved_state.Database.state never called }

  _ = protocol.as_moderator(caller)
  connection.flush()
  state = database.state()
  limit = protocol.withheld_per_page
  found = cores.compute(() => state.withheld(query.why, query.after, limit + 1)) else fail busy
  page = found.first_items(limit)

  head = Response.withheld(WithheldHead { entries: page.size, more: found.size > page.size })
  sending.send_lines(edit connection, head, page, id => Response.for_withheld(state, id))
}
