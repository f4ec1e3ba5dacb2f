// These tests run the real main on a simulated network, disk and clock.
import tasks
import server/scenarios {
  checkpoint, count_files_containing, power_loss, run_command, send_sigterm, set_disk_fault,
}
import ./readers { stall }
import ./requests {
  about, delete, delete_as_post, delete_under, policies, post, reply_to, revise, set_policy, wants,
}
import ./scenes {
  changed, drawn, is_accepted, is_error, no_entries, no_wants, post_large_thread, read_thread, send,
  sign_in, start_again, tokens, unchanged, with_server,
}

with scenarios

test "a confirmed post survives a power failure, so repeating it changes nothing" {
  with_server(() => {
    expect send("blog", post("blog/1")) == changed
    power_loss()
    start_again()
    expect send("blog", post("blog/1")) == unchanged
  })
}

test "a shutdown doesn't wait for an idle client" {
  with_server(() => {
    expect send("blog", post("blog/1")) == changed
    since = checkpoint()
    send_sigterm()
    expect since.exit_codes() == [0]
    expect checkpoint().at - since.at < 1000
  })
}

test "the server doesn't start if a caller's name or role is wrong" {
  bad_tokens = each(
    "Ann.example 1 secret-token-of-ann\n",
    "ann 3 secret-token-of-ann\n",
    "ann 1 secret-token-of-ann\nann 2 secret-token-of-moderator\n",
    "ann 0 secret-token-of-theme\nann 2 secret-token-of-moderator\n",
    "ann 0 secret-token-of-theme\nann 1 secret-token-of-ann\n",
  )
  scenarios.run(main, autostart: false, files: [("tokens", bad_tokens)], () => {
    expect run_command("--listen 127.0.0.1:8090 --tokens tokens").exit_code == 2
  })
}

test "a theme gets a thread that has a reply which arrived before its post" {
  with_server(() => {
    _ = send("ann", reply_to("blog/1", "ann/1", `Two\nlines`))
    expect is_error(send("theme", about("thread", "blog/1")), "no_such_post")

    expect send("blog", post("blog/1")) == changed
    expect read_thread("blog/1") == [
      `{"type":"thread","entries":2}`,
      `{"type":"comment","id":"blog/1","depth":0,"published":"2027-01-05T00:00:00.000Z","author":"Pat","body":"Hello"}`,
      `{"type":"comment","id":"ann/1","parent":"blog/1","depth":1,"published":"2027-01-05T00:00:00.000Z","author":"Pat","body":"Two\nlines"}`,
    ]
    expect is_error(send("theme", about("thread", "ann/1")), "no_such_post")
  })
}

test "an edit waits for its original, and only the home site's latest is shown" {
  with_server(() => {
    _ = send("blog", revise("blog/1", 2, "Second"))
    expect is_error(send("theme", about("thread", "blog/1")), "no_such_post")

    expect send("blog", post("blog/1")) == changed
    expect send("blog", revise("blog/1", 1, "First")) == unchanged
    expect is_error(send("ann", revise("blog/1", 3, "Forged")), "forbidden")
    expect read_thread("blog/1")[1].ends_with(`"body":"Second","revision":2}`)
  })
}

test "a comment that's deleted before it arrives is only ever a placeholder" {
  with_server(() => {
    for request in [delete("ann/1"), reply_to("blog/1", "ann/1"), revise("ann/1", 1, "x")] {
      _ = send("ann", request)
    }

    expect send("blog", post("blog/1")) == changed
    expect read_thread("blog/1").size == 2

    expect send("bob", reply_to("ann/1", "bob/1")) == changed
    expect is_error(send("ann", delete("bob/1")), "forbidden")
    [_, _, placeholder, answer] = read_thread("blog/1") else panic("the thread is wrong")
    expect placeholder
      == `{"type":"placeholder","id":"ann/1","parent":"blog/1","depth":1,"published":"2027-01-05T00:00:00.000Z"}`
    expect answer.starts_with(`{"type":"comment","id":"bob/1","parent":"ann/1","depth":2,`)
  })
}

test "a deletion that gives its place frees the answers, with no original" {
  with_server(() => {
    expect send("blog", post("blog/1")) == changed
    _ = send("bob", reply_to("ann/1", "bob/1"))
    _ = send("ann", delete("ann/1"))
    expect read_thread("blog/1").size == 2

    expect send("ann", delete_under("blog/1", "ann/1")) == changed
    expect read_thread("blog/1").size == 4
  })
}

const answer_under_placeholder = "blog/p@09:00 >[ann/1]@10:00 >>bob/1@10:05"

test "a deletion with the wrong place doesn't move a comment that has arrived, or its answers" {
  with_server(() => {
    expect send("blog", post("blog/p", at: "09:00")) == changed
    expect send("ann", reply_to("blog/p", "ann/1", at: "10:00")) == changed
    expect send("bob", reply_to("ann/1", "bob/1", at: "10:05")) == changed

    expect send("ann", delete_as_post("ann/1", "10:00")) == changed
    expect drawn(with_times: true) == answer_under_placeholder
    expect is_error(send("theme", about("thread", "ann/1")), "no_such_post")

    expect send("ann", delete_as_post("ann/1", "08:00")) == unchanged
    expect drawn(with_times: true) == answer_under_placeholder
  })
}

test "a deletion's place counts only until the original arrives" {
  with_server(() => {
    expect send("blog", post("blog/p", at: "09:00")) == changed
    expect send("ann", delete_as_post("ann/2", "08:00")) == changed
    expect send("bob", reply_to("ann/2", "bob/2", at: "11:05")) == changed
    expect send("bob", about("status", "bob/2")) == `{"type":"placed","post":"ann/2","depth":1}`

    original = reply_to("blog/p", "ann/2", "Second thoughts", at: "11:00")
    expected = "blog/p@09:00 >[ann/2]@11:00 >>bob/2@11:05"
    expect send("ann", original) == changed
    expect drawn(with_times: true) == expected
    expect count_files_containing("Second thoughts") == 0

    power_loss()
    start_again()
    expect drawn(with_times: true) == expected
    expect send("ann", original) == unchanged
  })
}

// This was saved by a build that didn't record where a deleted comment's place came from. It was
// sent blog/p, ann/1 and bob/1 as in `answer_under_placeholder`, and then a deletion of
// ann/1 as a post, which took ann/1 and bob/1 out of the thread.
const old_data = embed "../test/old-data/"

test "old data opens with no rulings, and a policy covers its comments" {
  with_server(saved: old_data, () => {
    expect send("moderator", policies) == `{"type":"policies","policies":[]}`
    expect drawn(with_times: true) == "blog/p@09:00"
    expect send("moderator", set_policy("blog", "held")) == `{"type":"ruled","changed":true}`
    expect read_thread("blog/p") == [no_entries]
  })
}

test "in old data, a deleted comment's place is a deletion's, so its original repairs it" {
  with_server(saved: old_data, () => {
    expect drawn(with_times: true) == "blog/p@09:00"

    original = reply_to("blog/p", "ann/1", at: "10:00")
    expect send("ann", original) == changed
    expect drawn(with_times: true) == answer_under_placeholder
  })
}

test "a caller is told which piece is missing, and so is its home site, until it arrives" {
  with_server(() => {
    wanted = `"wants":[{"id":"ann/1","need":"original"}]`
    expect send("bob", reply_to("ann/1", "bob/1"))
      == `{"type":"accepted","changed":true,` + wanted + "}"
    expect send("ann", wants) == `{"type":"wants",` + wanted + `,"more":false}`
    expect send("bob", wants) == no_wants
    expect is_error(send("theme", wants), "forbidden")

    expect send("ann", post("ann/1")) == changed
    expect send("ann", wants) == no_wants
  })
}

test "a status names the missing ancestor, or else the post" {
  with_server(() => {
    _ = send("bob", reply_to("ann/1", "bob/1"))
    _ = send("ann", reply_to("blog/1", "ann/1"))
    expect send("bob", about("status", "bob/1")) == `{"type":"parked","missing":"blog/1"}`
    expect send("bob", about("status", "bob/2")) == `{"type":"parked","missing":"bob/2"}`

    expect send("blog", post("blog/1")) == changed
    expect send("theme", about("status", "bob/1")) == `{"type":"placed","post":"blog/1","depth":2}`

    expect send("bob", reply_to("bob/2", "bob/2")) == changed
    expect send("bob", about("status", "bob/2")) == `{"type":"looped"}`
  })
}

test "a site is told when its quota is used up" {
  with_server(() => {
    body = "x".repeat(32_768)
    for i in 0..30 { expect send("ann", post("ann/{i}", body)) == changed }
    expect is_error(send("ann", post("ann/30", body)), "over_quota")

    expect send("ann", delete("ann/0")) == changed
    expect send("ann", post("ann/30", body)) == changed
  })
}

test "a site at its quota can delete comments that haven't arrived, up to a quarter past it" {
  with_server(() => {
    // Each of these counts for 4 KiB, so 256 of them fill the quota exactly.
    expect send("blog", post("blog/q")) == changed
    for i in 0..256 {
      expect send("ann", reply_to("blog/q", "ann/{i}", "x".repeat(2_047)).replace("Pat", "P"))
        == changed
    }

    expect send("ann", delete("ann/late")) == changed
    expect send("ann", reply_to("blog/q", "ann/late")) == changed
    lines = read_thread("blog/q")
    expect lines[0] == `{"type":"thread","entries":257}` and lines.size == 258
    expect not lines.any(line => line.contains("ann/late"))

    for i in 0..127 { expect send("ann", delete("ann/late-{i}")) == changed }

    expect is_error(send("ann", delete("ann/last")), "over_quota")
    expect is_error(send("ann", reply_to("blog/q", "ann/new")), "over_quota")

    // The room that this frees is past the quota, so only a deletion may use it.
    expect send("ann", delete("ann/0")) == changed
    expect is_error(send("ann", reply_to("blog/q", "ann/new")), "over_quota")
    expect is_error(send("ann", revise("ann/1", 1, "x")), "over_quota")
    expect send("ann", delete("ann/last")) == changed
  })
}

test "a slow reader gets the thread as it was when they asked" {
  with_server(() => {
    post_large_thread()
    var slow = stall(each("theme", "bob"), [about(each("thread", "branch"), "blog/1")])
    expect send("ann", delete("ann/7")) == changed
    expect send("bob", reply_to("ann/6", "bob/1")) == changed
    received = slow.read_rest()
    lines = received.lines()
    expect lines.size == 10 and lines[0] == `{"type":"thread","entries":9}`
    expect lines[9].starts_with(`{"type":"comment","id":"ann/7",`)
  })
}

// `simulate` runs this many times, and with `only: []` just the order of the server's tasks
// changes.
test "when an original, an edit, a deletion and an answer race, the thread is always the same" {
  with_server(() => {
    for connection in ["ann-2", "ann-3"] { sign_in(connection, "ann") }
    requests: List<(Text, Text)> = [
      ("blog", post("blog/1")),
      ("ann", reply_to("blog/1", "ann/1")),
      ("ann-2", revise("ann/1", 1, "Edited")),
      ("ann-3", delete("ann/1")),
      ("bob", reply_to("ann/1", "bob/1")),
    ]
    replies = simulate(only: [], () => tasks.map(requests, ((from, line)) => send(from, line)))
    expect replies.all(reply => is_accepted(reply))

    expect read_thread("blog/1").map(line => line.cut_text(`,"depth"`).0) == [
      `{"type":"thread","entries":3}`,
      `{"type":"comment","id":"blog/1"`,
      `{"type":"placeholder","id":"ann/1","parent":"blog/1"`,
      `{"type":"comment","id":"bob/1","parent":"ann/1"`,
    ]
    expect send("ann", wants) == no_wants
  })
}

// Each run has a different fault: a crash, a power loss, a full disk or a failed sync.
test "whatever fails, a confirmed deletion is kept, and an unconfirmed one can be repeated" {
  with_server(() => {
    expect send("blog", post("blog/1")) == changed
    reply = simulate(() => send("blog", delete("blog/1")))

    sign_in("after", "blog")
    if reply != changed {
      expect [changed, unchanged].has(send("after", delete("blog/1")))
    }

    power_loss()
    start_again()
    expect send("blog", post("blog/1")) == unchanged
    expect send("blog", about("thread", "blog/1")) == no_entries
  })
}

test "whatever fails, a parked reply and the want for its parent are saved together" {
  with_server(() => {
    reply = simulate(() => send("bob", reply_to("ann/1", "bob/1")))

    sign_in("after", "ann")
    is_saved = send("after", about("status", "bob/1")) == `{"type":"parked","missing":"ann/1"}`
    expect is_saved == send("after", wants).contains("ann/1")
    expect is_saved or not is_accepted(reply)
  })
}

test "an activity that can't be saved isn't confirmed or shown" {
  with_server(() => {
    set_disk_fault(:full)
    expect is_error(send("blog", post("blog/1")), "try_later")
    expect is_error(send("theme", about("thread", "blog/1")), "no_such_post")

    set_disk_fault(:ok)
    expect send("blog", post("blog/1")) == changed
  })
}

// test/when_full_comments_can_be_deleted.py fills the memory, where a deletion does get through.
test "a deletion that a full disk can't save isn't confirmed, and works once there's room" {
  with_server(() => {
    expect send("blog", post("blog/1")) == changed
    set_disk_fault(:full)
    expect is_error(send("blog", delete("blog/1")), "try_later")
    expect read_thread("blog/1").size == 2

    set_disk_fault(:ok)
    expect send("blog", delete("blog/1")) == changed
    expect read_thread("blog/1") == [no_entries]
  })
}

test "the server doesn't fall back to plain text if it's given half of its TLS options" {
  option = each("--cert", "--key")
  scenarios.run(main, autostart: false, files: [("tokens", tokens)], () => {
    expect run_command("--listen 127.0.0.1:8090 --tokens tokens {option} a.pem").exit_code == 2
  })
}

test "a time is accepted just if it can be given to a theme in RFC 3339" {
  with_server(() => {
    at = "2027-01-05T00:00:00Z"
    for time in ["0000-01-01T00:00:00+00:01", "9999-12-31T23:59:00-00:01"] {
      expect is_error(send("blog", post("blog/1").replace(at, time)), "invalid")
      deletion = `{"type":"delete","id":"blog/1","place":{"published":"` + time + `"}}`
      expect is_error(send("blog", deletion), "invalid")
    }

    for time in ["9999-12-31T23:59:59.999999Z", "0000-01-01T00:00:00.000Z"] {
      expect send("blog", post("blog/1").replace(at, time)) == changed
      expect read_thread("blog/1")[1].contains(`"published":"` + time)
    }
  })
}

test "whatever fails, a repeat isn't confirmed before the activity that it repeats is saved" {
  with_server(() => {
    sign_in("blog-2", "blog")
    replies = simulate(() => tasks.map(["blog", "blog-2"], from => send(from, post("blog/1"))))

    sign_in("after", "blog")
    is_saved = send("after", about("status", "blog/1")).starts_with(`{"type":"placed",`)
    expect is_saved or not (replies.has(changed) or replies.has(unchanged))
  })
}
