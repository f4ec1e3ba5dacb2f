// These tests start and stop the real main, with wrong options and with an earlier build's data.
import server/scenarios { checkpoint, run_command, send_sigterm }
import ./requests { policies, post, reply_to, set_policy }
import ./scenes { changed, drawn, no_entries, read_thread, send, tokens, with_server }

with scenarios

test "a shutdown doesn't wait for an idle client" {
  with_server(() => {
    expect send("blog", post("blog/1")) == changed
    since = checkpoint()
    send_sigterm()
    expect since.exit_codes() == [0]
    expect checkpoint().at - since.at < 1000
  })
}

test "the server doesn't start if a caller's name or role is wrong" {
  bad_tokens = each(
    "Ann.example 1 secret-token-of-ann\n",
    "ann 3 secret-token-of-ann\n",
    "ann 1 secret-token-of-ann\nann 2 secret-token-of-moderator\n",
    "ann 0 secret-token-of-theme\nann 2 secret-token-of-moderator\n",
    "ann 0 secret-token-of-theme\nann 1 secret-token-of-ann\n",
  )
  scenarios.run(main, autostart: false, files: [("tokens", bad_tokens)], () => {
    expect run_command("--listen 127.0.0.1:8090 --tokens tokens").exit_code == 2
  })
}

test "the server doesn't fall back to plain text if it's given half of its TLS options" {
  option = each("--cert", "--key")
  scenarios.run(main, autostart: false, files: [("tokens", tokens)], () => {
    expect run_command("--listen 127.0.0.1:8090 --tokens tokens {option} a.pem").exit_code == 2
  })
}

// ## Old data

// This was saved by a build that didn't record where a deleted comment's place came from. It was
// sent blog/p, its reply ann/1 and the answer to that, bob/1, and then a deletion of ann/1 as a
// post, which took ann/1 and bob/1 out of the thread.
const old_data = embed "../test/old-data/"

test "old data opens with no rulings, and a policy covers its comments" {
  with_server(saved: old_data, () => {
    expect send("moderator", policies) == `{"type":"policies","policies":[]}`
    expect drawn(with_times: true) == "blog/p@09:00"
    expect send("moderator", set_policy("blog", "held")) == `{"type":"ruled","changed":true}`
    expect read_thread("blog/p") == [no_entries]
  })
}

test "in old data, a deleted comment's place is a deletion's, so its original repairs it" {
  with_server(saved: old_data, () => {
    expect drawn(with_times: true) == "blog/p@09:00"

    original = reply_to("blog/p", "ann/1", at: "10:00")
    expect send("ann", original) == changed
    expect drawn(with_times: true) == "blog/p@09:00 >[ann/1]@10:00 >>bob/1@10:05"
  })
}
