// These tests have sites and themes compete for the turns to be sent a thread, on the real main.
import net
import random
import server/scenarios { wait, write_bytes }
import ./requests { about, hello, post, set_policy }
import ./scenes { is_error, post_large_thread, send, with_server }

with scenarios

// Starts the server with the sites s0 to s7 and the themes t0 to t7. blog/1 has a thread that's
// larger than the network's buffers, and blog/small has one line.
fn with_readers(scenario: fn()) {
  readers = List.filled_by(8, i => "s{i} 1 secret-token-of-s{i}\nt{i} 0 secret-token-of-t{i}\n")
  with_server(readers.join(""), () => {
    post_large_thread()
    _ = send("blog", post("blog/small"))
    scenario()
  })
}

// A connection that has asked for the large thread, and reads only the start of its answer.
type Reader { name: Text, socket: net.ConnId, received: List<u8> = [] }

fn ask_as(name: Str) -> Reader {
  :ok(socket) = Net.connect("127.0.0.1", 8090) else panic("the server isn't listening")
  expect Net.write(socket, "{hello("secret-token-of-{name}")}\n{about("thread", "blog/1")}\n")
    is :sent
  wait(10ms)
  Reader { name, socket: socket.into_id() }
}

fn look_at(edit readers: [Reader]) {
  for edit reader in readers {
    _ = Net.read_some(reader.socket, edit reader.received, 100 - reader.received.size)
  }
}

fn Reader.has_turn(self) -> Bool { @received.contains(`{"type":"thread",`) }

test "sites that leave their threads unread don't keep the theme or the moderator waiting" {
  with_readers(() => {
    for i in 0..8 { _ = send("moderator", set_policy("s{i}", "blocked")) }

    var stalled = List.filled_by(32, i => ask_as("s{i / 4}"))
    for caller in ["theme", "moderator"] {
      reply = write_bytes(caller, "{about("branch", "blog/small")}\n", 500ms)
      expect reply.bytes().starts_with(`{"type":"thread","entries":1}`)
    }

    look_at(edit stalled)
    expect stalled.count(reader => reader.has_turn()) == 16
  })
}

fn Reader.is_site(self) -> Bool { @name.starts_with("s") }

// Whether it's among its caller's first 4, and so isn't waiting for one of that caller's own turns.
fn is_eligible(readers: [Reader], at: Size) -> Bool {
  readers[..at].count(earlier => earlier.name == readers[at].name) < 4
}

// Returns how many sites, or how many themes, have a turn, and how many more could use one.
fn count_turns(readers: [Reader], of_sites: Bool) -> (Int, Int) {
  var sending = 0, waiting = 0
  for at, reader in readers {
    if reader.is_site() != of_sites { continue }
    if reader.has_turn() { sending += 1 } else if is_eligible(readers, at) { waiting += 1 }
  }

  (sending, waiting)
}

// It all takes under 10 seconds, so nobody gives up waiting.
test "whoever asks and hangs up, sites have at most 16 turns, and none that a theme is waiting for" (
  seed: u32,
) {
  with_readers(() => {
    var rng = random.new(seed), readers = List<Reader>()
    site_share = 1 + rng.below(9)
    for step in 0..60 {
      (sites_before, _) = count_turns(readers, true)
      var sites_left = sites_before
      if step > 20 and rng.below(4) == 0 {
        ended = readers.find_where(reader => reader.has_turn() and rng.below(8) == 0) else continue
        if readers[ended].is_site() { sites_left -= 1 }
        Net.close(readers.remove(ended).socket)
        wait(200ms)
      } else {
        readers.push(ask_as("{if rng.below(10) < site_share { "s" } else { "t" }}{rng.below(8)}"))
      }

      look_at(edit readers)
      (sites, sites_waiting) = count_turns(readers, true)
      (themes, themes_waiting) = count_turns(readers, false)
      expect sites <= 16 and sites + themes <= 32
      if themes_waiting > 0 { expect sites + themes == 32 and sites == sites_left }
      if sites_waiting > 0 { expect sites + themes == 32 or sites == 16 }
    }
  })
}

test "a turn that comes free goes to a theme, even if a site has waited longer" {
  with_readers(() => {
    stalled = List.filled_by(32, i => ask_as("t{i / 4}"))
    var late: List<Reader> = [ask_as("s0"), ask_as(each("theme", "moderator"))]
    for (ended, expected) in [(0, [false, true]), (1, [true, true])] {
      Net.close(stalled[ended].socket)
      wait(200ms)
      look_at(edit late)
      expect late.map(reader => reader.has_turn()) == expected
    }
  })
}

test "a site gets try_later after 10 seconds, whether it's short of the sites' turns or of all" {
  (prefix, count) = each(("s", 16), ("t", 32))
  with_readers(() => {
    stalled = List.filled_by(count, i => ask_as("{prefix}{i / 4}"))
    expect write_bytes("bob", "{about("branch", "blog/small")}\n", 9s).bytes().is_empty()
    expect is_error(write_bytes("bob", "", 2s).bytes().utf8_lossy(), "try_later")

    Net.close(stalled[0].socket)
    expect send("bob", about("branch", "blog/small")).lines().size == 2
  })
}
