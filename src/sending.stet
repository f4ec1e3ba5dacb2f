// Which connections are being sent a thread. If memory runs out, a connection's task is stopped
// with all that it knew, so this is kept outside it. An error mustn't follow part of a thread,
// where the caller would count it as an entry.
import net

pub shared port Sending = Threads { begin, end }
default Sending = Threads {}

// How many bytes had been written to each connection before its thread.
pub type Threads { written_before: Map<net.ConnKey, Int> = Map() }

pub fn Threads.begin(edit self, connection: net.ConnKey, written: Int) {
  @written_before[connection] = written
}

// Returns what `begin` was given, or none if that connection wasn't being sent a thread.
pub fn Threads.end(edit self, connection: net.ConnKey) -> Int? {
  @written_before.swap_remove(connection)
}
