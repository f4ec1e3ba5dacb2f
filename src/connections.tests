// These tests are about what closes a connection to the real main, and how many a site may have.
import net
import tasks
import server/scenarios { close, wait, write_bytes }
import ./readers { Reader }
import ./requests { about, hello, post, revise }
import ./scenes { changed, is_error, is_welcome, post_large_thread, send, sign_in, with_server }

with scenarios

// ## What closes one

test "an invalid request is refused, and the connection stays open" {
  with_server(() => {
    for request in [
      post("Blog/1"),
      post("blog/1", "x".repeat(32_769)),
      post("blog/1").replace("Pat", ""),
      post("blog/1").replace("2027-01", "2027-13"),
      post("blog/1").replace(`"author"`, `"parent":"blog/0","author"`),
      `{"type":"like","id":"blog/1"}`,
      revise("blog/1", 0, "Too early"),
      `[]`,
    ] {
      expect is_error(send("blog", request), "invalid")
    }

    expect send("blog", post("blog/1", "x".repeat(32_768))) == changed
  })
}

test "a line that isn't JSON, or is too long, closes the connection before the next one is run" {
  with_server(() => {
    (line, code) = each(("HELLO", "not_json"), (" ".repeat(262_145), "too_long"))
    reply = write_bytes("blog", "{line}\n{post("blog/1")}\n", 5s)
    expect is_error(reply.bytes().utf8_lossy(), code)
    expect reply.is_closed()
    sign_in("again", "blog")
    expect send("again", post("blog/1")) == changed
  })
}

// Work takes no time in a scene, so the post at the end shows how far the server went.
test "the server stops working through a caller's statuses or threads once they've hung up" {
  with_server(() => {
    reads = List.filled(10, about(each("status", "thread", "branch"), "blog/1"))
    Reader("blog", reads + [post("blog/1")]).hang_up()
    wait(1s)
    expect send("theme", about("status", "blog/1")) == `{"type":"parked","missing":"blog/1"}`
  })
}

test "a connection is closed after 5 idle minutes, or 30 seconds into a line" {
  with_server(() => {
    (sent, limit) = each(("", 5m), (`{"type":`, 30s))
    expect not write_bytes("theme", sent, limit - 2s).is_closed()
    expect write_bytes("theme", "", 4s).is_closed()
  })
}

// ## A site's 64

test "a site may be signed in on 64 connections, and other callers still get in" {
  with_server(() => {
    for i in 1..64 { sign_in("ann-{i}", "ann") }

    // The post after the hello isn't answered or saved.
    refusal = write_bytes("extra", "{hello("secret-token-of-ann")}\n{post("ann/1")}\n", 1s)
    [line] = refusal.bytes().utf8_lossy().lines() else panic("a second line was answered")
    expect is_error(line, "try_later") and refusal.is_closed()

    sign_in("bob-2", "bob")
    themes = tasks.map_index(100, i => send("theme-{i}", hello("secret-token-of-theme")))
    expect themes.all(reply => is_welcome(reply))

    unsaved = `{"type":"parked","missing":"ann/1"}`
    expect send("ann", about("status", "ann/1")) == unsaved
    for i in 1..64 { expect send("ann-{i}", about("status", "ann/1")) == unsaved }

    close("ann")
    sign_in("ann-64", "ann")
  })
}

// Sends that many hellos for a site at once, on new connections, and returns how many are welcomed.
fn race_to_sign_in(site: Str, prefix: Str, count: Size) -> Int {
  replies = tasks.map_index(count, i => send("{prefix}-{i}", hello("secret-token-of-{site}")))
  expect replies.all(reply => is_welcome(reply) or is_error(reply, "try_later"))
  replies.count(reply => is_welcome(reply))
}

type Ending =
  | hang_up
  | half_close
  | reset
  | not_json
  | too_long
  | idle
  | slow_line
  | hang_up_in_thread
  | stall_in_thread

// Ends a connection that's signed in, and waits until the server should have noticed.
fn end_connection(socket: net.ConnId, ending: Ending) {
  last_words: Text = match ending {
    :hang_up | :half_close | :reset | :idle => ""
    :not_json => "HELLO\n"
    :too_long => " ".repeat(262_145) + "\n"
    :slow_line => `{"type":`
    :hang_up_in_thread | :stall_in_thread => "{about("thread", "blog/1")}\n"
  }

  expect Net.write(socket, last_words) is :sent
  wait(100ms)
  match ending {
    :hang_up | :hang_up_in_thread => Net.close(socket)
    :half_close => Net.shutdown(socket)
    :reset => {
      Net.reset_on_close(socket)
      Net.close(socket)
    }
    :not_json | :too_long => {}
    :idle => wait(1m)
    :slow_line => wait(30s)
    :stall_in_thread => wait(2m)
  }

  wait(500ms)
}

test "however a connection ends, just one of a site's racing hellos takes its place" {
  ending = each(Ending.all)
  with_server(() => {
    post_large_thread()
    reader = Reader("bob")

    // This makes it the first to be idle for 5 minutes.
    close("bob")
    wait(4m)
    expect race_to_sign_in("bob", "first", 70) == 63

    end_connection(reader.socket, ending)
    expect race_to_sign_in("bob", "second", 3) == 1
  })
}

test "whatever the order of the server's tasks, racing hellos get 64 places for each site" {
  with_server(() => {
    welcomed = simulate(only: [], () => {
      tasks.map(["ann", "bob"], site => race_to_sign_in(site, site, 66))
    })

    expect welcomed == [63, 63]  // Each had one connection already.
  })
}

// This race is short, so many more of its orders are tried.
test "whatever the order of the server's tasks, just one racing hello gets a site's last place" {
  with_server(() => {
    for i in 2..64 { sign_in("ann-{i}", "ann") }
    expect simulate(only: [], () => race_to_sign_in("ann", "late", 3)) == 1
  })
}
