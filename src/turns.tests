// These tests have sites and themes compete for the turns to be sent a thread, on the real main.
import net
import server/scenarios { wait, write_bytes }
import ./main { about, hello, post, post_large_thread, send, sign_in, with_server }

with scenarios

// Starts the server with the sites s0 to s7 and the themes t0 to t7. blog/1 has a thread that's
// larger than the network's buffers, and blog/small has one line.
fn with_readers(scenario: fn()) {
  tokens = List.filled_by(8, i => "s{i} 1 secret-token-of-s{i}\nt{i} 0 secret-token-of-t{i}\n")
  with_server(tokens.join(""), () => {
    post_large_thread()
    _ = send("blog", post("blog/small"))
    sign_in("moderator", "moderator")
    scenario()
  })
}

// A connection that has asked for the large thread, and reads only the start of its answer.
type Reader { name: Text, socket: net.ConnId, received: List<u8> = [] }

fn ask_as(name: Str) -> Reader {
  :ok(socket) = Net.connect("127.0.0.1", 8090) else panic("the server isn't listening")
  expect Net.write(socket, "{hello("secret-token-of-{name}")}\n{about("thread", "blog/1")}\n")
    is :sent
  wait(10ms)
  Reader { name, socket: socket.into_id() }
}

fn look_at(edit readers: [Reader]) {
  for edit reader in readers {
    _ = Net.read_some(reader.socket, edit reader.received, 100 - reader.received.size)
  }
}

fn Reader.has_turn(self) -> Bool { @received.contains(`{"type":"thread",`) }

test "sites that leave their threads unread don't keep the theme or the moderator waiting" {
  with_readers(() => {
    for i in 0..8 {
      _ = send("moderator", `{"type":"policy","site":"s` + "{i}" + `","policy":"blocked"}`)
    }

    var stalled = List.filled_by(32, i => ask_as("s{i / 4}"))
    for caller in ["theme", "moderator"] {
      reply = write_bytes(caller, "{about("branch", "blog/small")}\n", 500ms)
      expect reply.bytes().starts_with(`{"type":"thread","entries":1}`)
    }

    look_at(edit stalled)
    expect stalled.count(reader => reader.has_turn()) == 16
  })
}
