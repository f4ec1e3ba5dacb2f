// These tests leave threads unread on the real main, and have the runtime report that memory is
// full.
import runtime
import server/scenarios { wait }
import ./readers { Reader, stall }
import ./requests { about }
import ./scenes { post_large_thread, with_server }

with scenarios

fn count_whole_lines(edit reader: Reader) -> Int { reader.read_rest().count("\n") }

test "when memory runs short, the sites' unread threads are cut off, and nobody else's" {
  with_server(() => {
    post_large_thread()
    request = about(each("thread", "branch"), "blog/1")
    var sites = ["ann", "bob"].map(name => stall(name, [request]))
    var others = ["theme", "moderator"].map(name => stall(name, [request]))
    wait(1s)

    runtime.simulate_memory_shortage(true)
    wait(1s)
    for edit reader in sites { expect count_whole_lines(edit reader) < 10 }
    for edit reader in others { expect count_whole_lines(edit reader) == 10 }
  })
}

test "a site's thread isn't cut off if the memory was just as full before it asked" {
  with_server(() => {
    post_large_thread()
    runtime.simulate_memory_shortage(true)
    var slow = stall("bob")
    wait(1s)
    expect count_whole_lines(edit slow) == 10
  })
}
