// Decides when a site's read has to give its memory back. A read holds its outline, and a snapshot
// that keeps all the text that's been replaced since. Nothing says how much that is, so this goes
// by the whole process's memory.
import net
import runtime
import tasks
import ./access { Caller }

// Everyone's requests are refused at 75%, and a theme may need a few percent at a stroke. A read
// that has stalled goes first, so that it doesn't cost another site one that's being read.
const most_percent_if_stalled = 60.0
const most_percent = 66.0
const min_stall = 100ms

// The memory may be that full with stored comments alone. So a read is left to finish unless the
// memory has also grown by this much since it began, as it must have if the read holds much.
const min_growth_percent = 2.0

const time_between_checks = 10ms

// Runs a read. If it's a site's, its waits are canceled once other callers need the memory.
pub fn while_memory_lasts<R, E>(caller: Caller, socket: net.ConnId, work: fn() -> R fails E) -> R
    fails E {
  if caller.role is not :site { return work() }
  tasks.cancel_when(work, () => wait_for_shortage(socket))
}

fn wait_for_shortage(socket: net.ConnId) {
  var least = percent_used(), written = Net.bytes_written(socket), last_write: MonotonicTime? = none
  while tasks.sleep(time_between_checks) is :woke {
    if Net.bytes_written(socket) > written {
      written = Net.bytes_written(socket)
      last_write = Clock.monotonic()
    }

    is_stalled = last_write is some(at) and Clock.monotonic() - at >= min_stall
    used = percent_used()
    least = min(least, used)
    most = if is_stalled { most_percent_if_stalled } else { most_percent }
    if used >= most and used - least >= min_growth_percent { return }
  }
}

// This is 0 if the runtime knows of no limit.
fn percent_used() -> F64 {
  limit = runtime.read(:memory_limit) else return 0

  // A simulated shortage reports only the long-lived memory.
  used = runtime.read(:memory) else runtime.read(:memory_long_lived) else 0
  100 * F64(used) / F64(limit)
}
