// These tests race callers against one another, and crash the real main or fail its disk.
import tasks
import server/scenarios { checkpoint, power_loss, set_disk_fault }
import ./requests { about, delete, post, reply_to, revise, wants }
import ./scenes {
  changed, is_accepted, is_error, no_entries, no_wants, read_thread, send, sign_in, start_again,
  unchanged, with_server,
}

with scenarios

test "a confirmed post survives a power failure, so repeating it changes nothing" {
  with_server(() => {
    expect send("blog", post("blog/1")) == changed
    power_loss()
    start_again()
    expect send("blog", post("blog/1")) == unchanged
  })
}

// `simulate` runs this many times, and with `only: []` just the order of the server's tasks
// changes.
test "when an original, an edit, a deletion and an answer race, the thread is always the same" {
  with_server(() => {
    for connection in ["ann-2", "ann-3"] { sign_in(connection, "ann") }
    requests: List<(Text, Text)> = [
      ("blog", post("blog/1")),
      ("ann", reply_to("blog/1", "ann/1")),
      ("ann-2", revise("ann/1", 1, "Edited")),
      ("ann-3", delete("ann/1")),
      ("bob", reply_to("ann/1", "bob/1")),
    ]
    replies = simulate(only: [], () => tasks.map(requests, ((from, line)) => send(from, line)))
    expect replies.all(reply => is_accepted(reply))

    expect read_thread("blog/1").map(line => line.cut_text(`,"depth"`).0) == [
      `{"type":"thread","entries":3}`,
      `{"type":"comment","id":"blog/1"`,
      `{"type":"placeholder","id":"ann/1","parent":"blog/1"`,
      `{"type":"comment","id":"bob/1","parent":"ann/1"`,
    ]
    expect send("ann", wants) == no_wants
  })
}

// Each run has a different fault: a crash, a power loss, a full disk or a failed sync.
test "whatever fails, a confirmed deletion is kept, and an unconfirmed one can be repeated" {
  with_server(() => {
    expect send("blog", post("blog/1")) == changed
    reply = simulate(() => send("blog", delete("blog/1")))

    sign_in("after", "blog")
    if reply != changed {
      expect [changed, unchanged].has(send("after", delete("blog/1")))
    }

    power_loss()
    start_again()
    expect send("blog", post("blog/1")) == unchanged
    expect send("blog", about("thread", "blog/1")) == no_entries
  })
}

test "whatever fails, a parked reply and the want for its parent are saved together" {
  with_server(() => {
    reply = simulate(() => send("bob", reply_to("ann/1", "bob/1")))

    sign_in("after", "ann")
    is_saved = send("after", about("status", "bob/1")) == `{"type":"parked","missing":"ann/1"}`
    expect is_saved == send("after", wants).contains("ann/1")
    expect is_saved or not is_accepted(reply)
  })
}

test "whatever fails, a repeat isn't confirmed before the activity that it repeats is saved" {
  with_server(() => {
    sign_in("blog-2", "blog")
    replies = simulate(() => tasks.map(["blog", "blog-2"], from => send(from, post("blog/1"))))

    sign_in("after", "blog")
    is_saved = send("after", about("status", "blog/1")).starts_with(`{"type":"placed",`)
    expect is_saved or not (replies.has(changed) or replies.has(unchanged))
  })
}

test "an activity that can't be saved isn't confirmed or shown" {
  with_server(() => {
    set_disk_fault(:full)
    since = checkpoint()
    expect is_error(send("blog", post("blog/1")), "try_later")
    expect since.was_logged("can't save an activity: ")
    expect is_error(send("theme", about("thread", "blog/1")), "no_such_post")

    set_disk_fault(:ok)
    expect send("blog", post("blog/1")) == changed
  })
}

// test/when_full_comments_can_be_deleted.py fills the memory, where a deletion does get through.
test "a deletion that a full disk can't save isn't confirmed, and works once there's room" {
  with_server(() => {
    expect send("blog", post("blog/1")) == changed
    set_disk_fault(:full)
    expect is_error(send("blog", delete("blog/1")), "try_later")
    expect read_thread("blog/1").size == 2

    set_disk_fault(:ok)
    expect send("blog", delete("blog/1")) == changed
    expect read_thread("blog/1") == [no_entries]
  })
}
