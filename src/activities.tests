// These tests send the real main activities, late and out of order, and read what they add up to.
import server/scenarios { count_files_containing, power_loss }
import ./readers { stall }
import ./requests { about, delete, delete_as_post, delete_under, post, reply_to, revise, wants }
import ./scenes {
  changed, drawn, is_error, no_wants, post_large_thread, read_thread, send, start_again, unchanged,
  with_server,
}

with scenarios

// ## Posts, replies and edits

test "a theme gets a thread that has a reply which arrived before its post" {
  with_server(() => {
    _ = send("ann", reply_to("blog/1", "ann/1", `Two\nlines`))
    expect is_error(send("theme", about("thread", "blog/1")), "no_such_post")

    expect send("blog", post("blog/1")) == changed
    expect read_thread("blog/1") == [
      `{"type":"thread","entries":2}`,
      `{"type":"comment","id":"blog/1","depth":0,"published":"2027-01-05T00:00:00.000Z","author":"Pat","body":"Hello"}`,
      `{"type":"comment","id":"ann/1","parent":"blog/1","depth":1,"published":"2027-01-05T00:00:00.000Z","author":"Pat","body":"Two\nlines"}`,
    ]
    expect is_error(send("theme", about("thread", "ann/1")), "no_such_post")
  })
}

test "an edit waits for its original, and only the home site's latest is shown" {
  with_server(() => {
    _ = send("blog", revise("blog/1", 2, "Second"))
    expect is_error(send("theme", about("thread", "blog/1")), "no_such_post")

    expect send("blog", post("blog/1")) == changed
    expect send("blog", revise("blog/1", 1, "First")) == unchanged
    expect is_error(send("ann", revise("blog/1", 3, "Forged")), "forbidden")
    expect read_thread("blog/1")[1].ends_with(`"body":"Second","revision":2}`)
  })
}

test "a time is accepted just if it can be given to a theme in RFC 3339" {
  with_server(() => {
    at = "2027-01-05T00:00:00Z"
    for time in ["0000-01-01T00:00:00+00:01", "9999-12-31T23:59:00-00:01"] {
      expect is_error(send("blog", post("blog/1").replace(at, time)), "invalid")
      deletion = `{"type":"delete","id":"blog/1","place":{"published":"` + time + `"}}`
      expect is_error(send("blog", deletion), "invalid")
    }

    for time in ["9999-12-31T23:59:59.999999Z", "0000-01-01T00:00:00.000Z"] {
      expect send("blog", post("blog/1").replace(at, time)) == changed
      expect read_thread("blog/1")[1].contains(`"published":"` + time)
    }
  })
}

test "a slow reader gets the thread as it was when they asked" {
  with_server(() => {
    post_large_thread()
    var slow = stall(each("theme", "bob"), [about(each("thread", "branch"), "blog/1")])
    expect send("ann", delete("ann/7")) == changed
    expect send("bob", reply_to("ann/6", "bob/1")) == changed
    received = slow.read_rest()
    lines = received.lines()
    expect lines.size == 10 and lines[0] == `{"type":"thread","entries":9}`
    expect lines[9].starts_with(`{"type":"comment","id":"ann/7",`)
  })
}

// ## Deletions

test "a comment that's deleted before it arrives is only ever a placeholder" {
  with_server(() => {
    for request in [delete("ann/1"), reply_to("blog/1", "ann/1"), revise("ann/1", 1, "x")] {
      _ = send("ann", request)
    }

    expect send("blog", post("blog/1")) == changed
    expect read_thread("blog/1").size == 2

    expect send("bob", reply_to("ann/1", "bob/1")) == changed
    expect is_error(send("ann", delete("bob/1")), "forbidden")
    [_, _, placeholder, answer] = read_thread("blog/1") else panic("the thread is wrong")
    expect placeholder
      == `{"type":"placeholder","id":"ann/1","parent":"blog/1","depth":1,"published":"2027-01-05T00:00:00.000Z"}`
    expect answer.starts_with(`{"type":"comment","id":"bob/1","parent":"ann/1","depth":2,`)
  })
}

test "a deletion that gives its place frees the answers, with no original" {
  with_server(() => {
    expect send("blog", post("blog/1")) == changed
    _ = send("bob", reply_to("ann/1", "bob/1"))
    _ = send("ann", delete("ann/1"))
    expect read_thread("blog/1").size == 2

    expect send("ann", delete_under("blog/1", "ann/1")) == changed
    expect read_thread("blog/1").size == 4
  })
}

const answer_under_placeholder = "blog/p@09:00 >[ann/1]@10:00 >>bob/1@10:05"

test "a deletion with the wrong place doesn't move a comment that has arrived, or its answers" {
  with_server(() => {
    expect send("blog", post("blog/p", at: "09:00")) == changed
    expect send("ann", reply_to("blog/p", "ann/1", at: "10:00")) == changed
    expect send("bob", reply_to("ann/1", "bob/1", at: "10:05")) == changed

    expect send("ann", delete_as_post("ann/1", "10:00")) == changed
    expect drawn(with_times: true) == answer_under_placeholder
    expect is_error(send("theme", about("thread", "ann/1")), "no_such_post")

    expect send("ann", delete_as_post("ann/1", "08:00")) == unchanged
    expect drawn(with_times: true) == answer_under_placeholder
  })
}

test "a deletion's place counts only until the original arrives" {
  with_server(() => {
    expect send("blog", post("blog/p", at: "09:00")) == changed
    expect send("ann", delete_as_post("ann/2", "08:00")) == changed
    expect send("bob", reply_to("ann/2", "bob/2", at: "11:05")) == changed
    expect send("bob", about("status", "bob/2")) == `{"type":"placed","post":"ann/2","depth":1}`

    original = reply_to("blog/p", "ann/2", "Second thoughts", at: "11:00")
    expected = "blog/p@09:00 >[ann/2]@11:00 >>bob/2@11:05"
    expect send("ann", original) == changed
    expect drawn(with_times: true) == expected
    expect count_files_containing("Second thoughts") == 0

    power_loss()
    start_again()
    expect drawn(with_times: true) == expected
    expect send("ann", original) == unchanged
  })
}

// ## Wants and statuses

test "a caller is told which piece is missing, and so is its home site, until it arrives" {
  with_server(() => {
    wanted = `"wants":[{"id":"ann/1","need":"original"}]`
    expect send("bob", reply_to("ann/1", "bob/1"))
      == `{"type":"accepted","changed":true,` + wanted + "}"
    expect send("ann", wants) == `{"type":"wants",` + wanted + `,"more":false}`
    expect send("bob", wants) == no_wants
    expect is_error(send("theme", wants), "forbidden")

    expect send("ann", post("ann/1")) == changed
    expect send("ann", wants) == no_wants
  })
}

test "a status names the missing ancestor, or else the post" {
  with_server(() => {
    _ = send("bob", reply_to("ann/1", "bob/1"))
    _ = send("ann", reply_to("blog/1", "ann/1"))
    expect send("bob", about("status", "bob/1")) == `{"type":"parked","missing":"blog/1"}`
    expect send("bob", about("status", "bob/2")) == `{"type":"parked","missing":"bob/2"}`

    expect send("blog", post("blog/1")) == changed
    expect send("theme", about("status", "bob/1")) == `{"type":"placed","post":"blog/1","depth":2}`

    expect send("bob", reply_to("bob/2", "bob/2")) == changed
    expect send("bob", about("status", "bob/2")) == `{"type":"looped"}`
  })
}
