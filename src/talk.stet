// Handles one connection: reads each request, and hands it to the module that answers it.
import tls { Tls }
import server/listener
import ./access { Caller, Callers }
import ./changes
import ./greeting
import ./protocol { Refusal, Request, Response, Welcome }
import ./reads
import ./state { State }
import ./thread

pub const options: listener.Options = listener.Options {
  idle_timeout: 5m,
  request_read_timeout: 30s,
  shutdown_timeout: 4s,
}

// A caller who doesn't read leaves the server holding these, on each of their connections.
const max_answers_held_back = 8

pub data Settings { callers: Callers, site_quota: Size, identity: tls.Identity? }

pub fn handle_connection(edit connection: listener.Connection, settings: Settings) {
  if settings.identity is some(identity) {
    connection.start_tls(socket => Tls.accept(socket, identity, [], none) is :secured)
  }

  greeting.admit(edit connection, settings.callers, (admitted, caller) => {
    serve(edit admitted, caller, settings.site_quota)
  })
}

fn serve(edit connection: listener.Connection, caller: Caller, quota: Size) {
  connection.send(Response.welcome(Welcome { name: caller.name }).line())
  loop {
    for _ in 0..max_answers_held_back {
      connection.mark_idle()  // A shutdown doesn't wait for a connection that is between requests.
      answer_next_request(edit connection, caller, quota) catch Refusal(refusal) {
        connection.send(Response.error(refusal).line())
        if refusal.code.closes { return }
      }
    }

    connection.flush()
  }
}

fn answer_next_request(edit connection: listener.Connection, caller: Caller, quota: Size) {
  // `send` holds replies back while more requests are waiting. A walk through the comments may be
  // long, so those replies go out first. That's also how a caller who has hung up is noticed.
  claim before thread.standing(_, _) { listener.Connection.flush returned _ }
  claim before thread.outline(_, _) { listener.Connection.flush returned _ }
  claim before thread.branch(_, _) { listener.Connection.flush returned _ }
  claim before State.withheld(_, _, _, _) { listener.Connection.flush returned _ }

  // Neither the line nor the request is kept while its answer waits to be read.
  response = match read_request(edit connection) {
    :post(post) => changes.save(caller, post.id, post.news(), quota)
    :reply(reply) => changes.save(caller, reply.id, reply.news(), quota)
    :edit(change) => changes.save(caller, change.id, change.news(), quota)
    :delete(deletion) => changes.save(caller, deletion.id, deletion.news(), quota)
    :wants(query) => return reads.send_wants_in_turn(edit connection, caller, query.after)
    :status(about) => reads.find_status(edit connection, caller, about.id)
    :thread(about) => return reads.send_thread_in_turn(edit connection, caller, :thread(about.id))
    :branch(about) => return reads.send_thread_in_turn(edit connection, caller, :branch(about.id))
    :hide(about) => changes.rule(caller, :hide(about.id))
    :unhide(about) => changes.rule(caller, :unhide(about.id))
    :policy(choice) => changes.rule(caller, :policy(choice.site, choice.policy))
    :approve(approval) => changes.rule(caller, :approve(approval.id, approval.version))
    :policies => reads.list_policies(caller)
    :withheld(query) => return reads.send_withheld(edit connection, caller, query)
  }

  connection.send(response.line())
}

fn read_request(edit connection: listener.Connection) -> Request {
  protocol.parse<Request>(connection.read_line(protocol.max_line_size))
}
