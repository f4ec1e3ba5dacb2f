// Decides who may be sent a large answer now. Such an answer holds memory until it has been read,
// so slow readers have to be limited. A caller who gets no turn in time is told to try later.
import tasks
import server/listener
import server/slots
import ./access { Caller }
import ./protocol { Refusal, busy }

// Each queue has this many turns, for each caller or for everyone. A branch counts as a thread.
table Queue     | turns: Int | is_per_caller: Bool {
  own_wants     | 1          | true
  own_threads   | 4          | true
  sites_threads | 16         | false  // The rest are kept for themes and moderators.
  all_threads   | 32         | false
}

const max_wait = 10s
const time_between_tries = 50ms

// A page can take some 300 KB until it's read, which is too much for each of a site's connections.
pub fn for_wants(caller: Caller, send: fn() fails Refusal | listener.EndReason) {
  wait_in(:own_wants, caller, send)
}

// A thread holds its outline and a snapshot. It needs one of its caller's own turns, then one of
// the sites' if it's a site's, and then one of everyone's.
pub fn for_thread(caller: Caller, send: fn() fails Refusal | listener.EndReason) {
  wait_in(:own_threads, caller, () => match caller.role {
    :theme | :moderator => wait_in(:all_threads, caller, send)
    :site => wait_behind_themes(caller, send)
  })
}

// A site only takes one of everyone's turns when it's free. If it joined that queue, a theme could
// be behind it.
fn wait_behind_themes(site: Caller, send: fn() fails Refusal | listener.EndReason) {
  give_up_at = Clock.monotonic() + max_wait
  wait_in(:sites_threads, site, () => {
    while not got_turn(:all_threads, site, 0s, send) {
      if Clock.monotonic() >= give_up_at { fail busy }
      if tasks.sleep(time_between_tries) is not :woke { fail busy }
    }
  })
}

fn wait_in(queue: Queue, caller: Caller, send: fn() fails Refusal | listener.EndReason) {
  if not got_turn(queue, caller, max_wait, send) { fail busy }
}

// Runs `send` in a turn, or returns false if none comes free in that time.
fn got_turn(
  queue: Queue,
  caller: Caller,
  timeout: Duration,
  send: fn() fails Refusal | listener.EndReason,
) -> Bool {
  key: Text = if queue.is_per_caller { "{queue.name} of {caller.name}" } else { queue.name }
  slots.run_when_free(key, () => queue.turns, timeout, send) is not none
}
