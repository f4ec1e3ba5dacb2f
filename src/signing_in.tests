// These tests sign in to the real main, with good tokens and bad, and try what each role may do.
import net
import server/scenarios { checkpoint, close, count_files_containing, wait, write_bytes }
import ./main
import ./requests { about, delete, hello, post, wants }
import ./scenes { changed, is_error, read_thread, send, sign_in, tokens, with_server }

with scenarios

test "a connection that doesn't begin with a known token is closed" {
  with_server(() => {
    first = each(hello("secret-token-of-eve"), hello(""), post("blog/1"), "HELO")
    reply = write_bytes("stranger", "{first}\n{hello("secret-token-of-blog")}\n", 1s)
    [line] = reply.bytes().utf8_lossy().lines() else panic("a second line was answered")
    expect is_error(line, "unauthorized")
    expect reply.is_closed()
  })
}

// Only a public address is limited in its tries, and a scene's addresses are all private.
type FromInternet {}

FromInternet is Net {
  forward listen,
    listen_as,
    accept,
    connect,
    connect_public,
    read,
    write,
    write_pieces,
    write_counted,
    read_some,
    peek,
    write_some,
    wait_for_any,
    wait_for_close,
    bytes_written,
    unacked_bytes,
    cancel_on_close,
    shutdown,
    cancel_holder,
    close,
    reset_on_close,
    is_open,
    keep_open,
    attach_to_task

  fn peer_key(self, _c: net.Conn) -> net.PeerKey? {
    net.PeerKey { network: 1, subnet: 1, is_public: true }
  }
}

fn main_on_internet() -> u8 {
  with Net = FromInternet {} { main.main() }
}

// Returns the answer to a hello on a new connection, which the server has to close.
fn refusal_of(token: Str) -> Text {
  reply = write_bytes("stranger", "{hello(token)}\n{post("blog/1")}\n", 1s)
  expect reply.is_closed()
  close("stranger")
  reply.bytes().utf8_lossy().trim_end()
}

const unknown_token = `{"type":"error","code":"unauthorized","message":"that token isn't known"}`

const too_many_tries =
  `{"type":"error","code":"try_later","message":"too many wrong tokens were tried"}`

test "after 30 wrong tokens, an address has to wait, unless its token is too long to guess" {
  settings = ["--listen", "127.0.0.1:8090", "--tokens", "tokens"]
  files = [("tokens", "{tokens}\nweak 0 pin-1234-5678\n".bytes)]
  scenarios.run(main_on_internet, settings: settings, files: files, () => {
    for i in 0..30 { expect refusal_of("guess-{i}") == unknown_token }
    expect refusal_of("guess-30") == too_many_tries
    expect refusal_of("pin-1234-5678") == too_many_tries
    sign_in("neighbor", "blog")
    expect send("neighbor", post("blog/1")) == changed

    wait(2s)
    expect send("weak", hello("pin-1234-5678")) == `{"type":"welcome","name":"weak"}`
  })
}

test "a token is never given away by a refusal, the log or the saved data" {
  with_server(() => {
    since = checkpoint()
    for guess in ["blog", "secret-token-of-blo", "secret-token-of-blog ", "SECRET-TOKEN-OF-BLOG"] {
      expect refusal_of(guess) == unknown_token
    }

    // A client may send its token where it doesn't belong.
    token = "secret-token-of-blog"
    for i, line in [token, hello(token).replace("token\"", "key\""), hello(token) + "}"] {
      expect send("confused-{i}", line)
        == `{"type":"error","code":"unauthorized","message":"the first line must be a hello"}`
    }

    sign_in("again", "blog")
    expect send("again", post("blog/1")) == changed
    expect not since.was_logged("secret-token")
    expect count_files_containing("secret-token") == 1  // That's the tokens file.
  })
}

test "a site can't write under another's name, and a theme can't write at all" {
  with_server(() => {
    for (caller, id) in [("ann", "blog/1"), ("ann", "ann.blog/1"), ("theme", "theme/1")] {
      expect is_error(send(caller, post(id)), "forbidden")
    }

    expect send("blog", post("blog/1")) == changed
  })
}

test "a moderator reads as a theme does, on any number of connections, and isn't a site" {
  with_server(() => {
    expect send("blog", post("blog/1")) == changed
    for i in 0..65 { sign_in("moderator-{i}", "moderator") }
    expect send("moderator-0", about("thread", "blog/1")) == read_thread("blog/1").join("\n")
    expect send("moderator-0", about("status", "blog/1")).starts_with(`{"type":"placed",`)
    for request in [post("moderator/1"), delete("blog/1"), wants] {
      expect is_error(send("moderator-0", request), "forbidden")
    }
  })
}
