// These tests have callers compete for the turns to be sent a thread or a page of wants.
import random
import server/scenarios { wait, write_bytes }
import ./readers { Reader, stall }
import ./requests { about, post, reply_to, set_policy, wants }
import ./scenes {
  changed, is_accepted, is_error, post_large_thread, read_thread, send, sign_in, with_server,
}

with scenarios

// Starts the server with the sites s0 to s7 and the themes t0 to t7. blog/1 has a thread that's
// larger than the network's buffers, and blog/small has one line.
fn with_readers(scene: fn()) {
  readers = List.filled_by(8, i => "s{i} 1 secret-token-of-s{i}\nt{i} 0 secret-token-of-t{i}\n")
  with_server(readers.join(""), () => {
    post_large_thread()
    _ = send("blog", post("blog/small"))
    scene()
  })
}

// Leaves that many large threads unread, by 4 for each of the sites ("s") or the themes ("t").
fn stall_many(prefix: Str, count: Size, kind: Str = "thread") -> List<Reader> {
  List.filled_by(count, i => stall("{prefix}{i / 4}", [about(kind, "blog/1")]))
}

fn look_at(edit readers: [Reader]) {
  for edit reader in readers { reader.look() }
}

// ## A caller's own turns

test "a caller who stops reading threads holds up only themselves, and only for a while" {
  with_readers(() => {
    _ = stall_many("s", 4)

    expect read_thread("blog/1").size == 10
    sign_in("late", "s0")
    refusal = write_bytes("late", "{about("thread", "blog/1")}\n", 20s)
    expect is_error(refusal.bytes().utf8_lossy(), "try_later")

    wait(2m)
    expect send("late", about("thread", "blog/1")).lines().size == 10
  })
}

// Reads the thread or branch of blog/1 at 1,000 bytes a second for this long, so that the listener
// never takes the reader for a silent one, and then reads the rest at once. Returns what arrived.
fn read_slowly(kind: Str, time: Duration) -> Text {
  var reader = Reader("theme", [about(kind, "blog/1")])
  for _ in 0..time.seconds() {
    wait(1s)
    reader.read_some(1_000)
  }

  reader.read_rest()
}

test "a thread that's read slowly is cut off after 2 minutes, and not before" {
  kind = each("thread", "branch")
  with_readers(() => {
    whole = "{read_thread("blog/1").join("\n")}\n"
    expect read_slowly(kind, 118s) == whole

    part = read_slowly(kind, 122s)
    expect whole.starts_with(part) and part.size == 120 * 1_000
  })
}

test "a site that leaves a page of wants unread holds up only its own next page" {
  with_server(() => {
    for i in 0..400 {
      expect is_accepted(send("bob", reply_to("ann/{i.zero_pad(256)}", "bob/{i}")))
    }

    slow = stall("ann", [wants, wants, wants])
    expect send("bob", wants).starts_with(`{"type":"wants",`)
    expect is_accepted(send("ann", post("ann/1")))
    expect is_error(write_bytes("ann", "{wants}\n", 11s).bytes().utf8_lossy(), "try_later")

    slow.hang_up()
    expect send("ann", wants).starts_with(`{"type":"wants",`)
  })
}

// ## The turns that callers share

test "32 threads are sent at once, and the next waits 10 seconds for a turn" {
  with_readers(() => {
    stalled = stall_many("t", 31)
    expect read_thread("blog/1").size == 10

    _ = stall("t7")
    expect write_bytes("theme", "{about("thread", "blog/1")}\n", 9s).bytes().is_empty()
    expect is_error(write_bytes("theme", "", 2s).bytes().utf8_lossy(), "try_later")
    expect send("bob", post("bob/1")) == changed

    stalled[0].hang_up()
    expect read_thread("blog/1").size == 10
  })
}

test "branches and threads wait for the same turns, a caller's 4 and everyone's 32" {
  (unread, asked) = each(("branch", "thread"), ("thread", "branch"))
  (count, caller) = each((4, "t0"), (32, "theme"))
  with_readers(() => {
    stalled = stall_many("t", count, unread)
    sign_in("late", caller)
    refusal = write_bytes("late", "{about(asked, "blog/1")}\n", 20s)
    expect is_error(refusal.bytes().utf8_lossy(), "try_later")

    stalled[0].hang_up()
    expect send("late", about(asked, "blog/1")).lines().size == 10
  })
}

test "sites that leave their threads unread don't keep the theme or the moderator waiting" {
  with_readers(() => {
    for i in 0..8 { _ = send("moderator", set_policy("s{i}", "blocked")) }

    var stalled = stall_many("s", 32)
    for caller in ["theme", "moderator"] {
      reply = write_bytes(caller, "{about("branch", "blog/small")}\n", 500ms)
      expect reply.bytes().starts_with(`{"type":"thread","entries":1}`)
    }

    look_at(edit stalled)
    expect stalled.count(reader => reader.has_turn()) == 16
  })
}

fn is_site(reader: Reader) -> Bool { reader.name.starts_with("s") }

// Whether it's among its caller's first 4, and so isn't waiting for one of that caller's own turns.
fn is_eligible(readers: [Reader], at: Size) -> Bool {
  readers[..at].count(earlier => earlier.name == readers[at].name) < 4
}

// Returns how many sites, or how many themes, have a turn, and how many more could use one.
fn count_turns(readers: [Reader], of_sites: Bool) -> (Int, Int) {
  var sending = 0, waiting = 0
  for at, reader in readers {
    if is_site(reader) != of_sites { continue }
    if reader.has_turn() { sending += 1 } else if is_eligible(readers, at) { waiting += 1 }
  }

  (sending, waiting)
}

// It all takes under 10 seconds, so nobody gives up waiting.
test "whoever asks and hangs up, sites have at most 16 turns, and none that a theme is waiting for" (
  seed: u32,
) {
  with_readers(() => {
    var rng = random.new(seed), readers = List<Reader>()
    site_share = 1 + rng.below(9)
    for step in 0..60 {
      (sites_before, _) = count_turns(readers, true)
      var sites_left = sites_before
      if step > 20 and rng.below(4) == 0 {
        ended = readers.find_where(reader => reader.has_turn() and rng.below(8) == 0) else continue
        if is_site(readers[ended]) { sites_left -= 1 }
        readers.remove(ended).hang_up()
        wait(200ms)
      } else {
        readers.push(stall("{if rng.below(10) < site_share { "s" } else { "t" }}{rng.below(8)}"))
      }

      look_at(edit readers)
      (sites, sites_waiting) = count_turns(readers, true)
      (themes, themes_waiting) = count_turns(readers, false)
      expect sites <= 16 and sites + themes <= 32
      if themes_waiting > 0 { expect sites + themes == 32 and sites == sites_left }
      if sites_waiting > 0 { expect sites + themes == 32 or sites == 16 }
    }
  })
}

test "a turn that comes free goes to a theme, even if a site has waited longer" {
  with_readers(() => {
    stalled = stall_many("t", 32)
    var late: List<Reader> = [stall("s0"), stall(each("theme", "moderator"))]
    for (ended, expected) in [(0, [false, true]), (1, [true, true])] {
      stalled[ended].hang_up()
      wait(200ms)
      look_at(edit late)
      expect late.map(reader => reader.has_turn()) == expected
    }
  })
}

test "a site gets try_later after 10 seconds, whether it's short of the sites' turns or of all" {
  (prefix, count) = each(("s", 16), ("t", 32))
  with_readers(() => {
    stalled = stall_many(prefix, count)
    expect write_bytes("bob", "{about("branch", "blog/small")}\n", 9s).bytes().is_empty()
    expect is_error(write_bytes("bob", "", 2s).bytes().utf8_lossy(), "try_later")

    stalled[0].hang_up()
    expect send("bob", about("branch", "blog/small")).lines().size == 2
  })
}
