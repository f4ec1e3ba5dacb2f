// Which connections are being sent an answer of many lines, such as a thread. If memory runs out, a
// connection's task is stopped with all that it knew, so this is kept outside it. An error mustn't
// follow part of such an answer, where the caller would count it as an entry.
import net

pub shared port Sending = Answers { begin, end }
default Sending = Answers {}

// How many bytes had been written to each connection before its answer.
pub type Answers { written_before: Map<net.ConnKey, Int> = Map() }

pub fn Answers.begin(edit self, connection: net.ConnKey, written: Int) {
  @written_before[connection] = written
}

// Returns what `begin` was given, or none if that connection wasn't being sent such an answer.
pub fn Answers.end(edit self, connection: net.ConnKey) -> Int? {
  @written_before.swap_remove(connection)
}
