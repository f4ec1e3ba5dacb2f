// These tests run the real main, with the runtime reporting that its memory is full.
import random
import runtime
import server/scenarios { wait }
import ./readers { Reader, stall }
import ./requests { about, delete, delete_under, hide, post, reply_to, revise }
import ./scenes { is_accepted, is_error, post_large_thread, send, sign_in, with_server }

with scenarios

// Returns 1 to that many of a letter, and often the fewest or the most.
fn draw_name(edit rng: random.Rng, letter: Str, most: Size) -> Text {
  letter.repeat([1, most, 1 + rng.below(most)][rng.below(3)])
}

test "with memory full, any stored comment can be deleted, with or without its place" (seed: u32) {
  var rng = random.new(seed)
  site = draw_name(edit rng, "s", 253)
  id = "{site}/{draw_name(edit rng, "n", 256)}"
  parent = "{draw_name(edit rng, "p", 253)}/{draw_name(edit rng, "n", 256)}"
  earlier = [revise(id, 1, ""), delete(id), reply_to(parent, id, "")]
  chosen = 1 + rng.below(7)
  (is_answered, gives_place_later) = (rng.below(2) == 0, rng.below(2) == 0)
  with_server("{site} 1 secret-token-of-{site}", () => {
    sign_in("home", site)
    for i, activity in earlier {
      if (chosen >> i) & 1 == 1 { expect is_accepted(send("home", activity)) }
    }

    if is_answered { expect is_accepted(send("bob", reply_to(id, "bob/1"))) }

    runtime.simulate_memory_shortage(true)
    expect is_error(send("blog", post("blog/1")), "try_later")
    expect is_error(send("moderator", hide(id)), "try_later")

    if gives_place_later { expect is_accepted(send("home", delete(id))) }
    expect is_accepted(send("home", delete_under(parent, id)))
    expect send("home", about("status", id)) == `{"type":"parked","missing":"` + parent + `"}`
  })
}

const longest_parent = "{"p".repeat(253)}/{"n".repeat(256)}"

// An id that has just been deleted has the least to give up, and the room for a place depends on
// the id.
test "the longest place fits, whatever the length of the comment's id" {
  site = "s".repeat(253)
  ids = List.filled_by(256, i => "ann/{"n".repeat(i + 1)}")
    + List.filled_by(256, i => "{site}/{"n".repeat(i + 1)}")
  with_server("{site} 1 secret-token-of-{site}", () => {
    sign_in(site, site)
    for id in ids { expect is_accepted(send(id.cut('/').0, delete(id))) }

    runtime.simulate_memory_shortage(true)
    for i, id in ids {
      parent = longest_parent[..507] + i.zero_pad(3)
      expect is_accepted(send(id.cut('/').0, delete_under(parent, id)))
    }
  })
}

// This was saved by a build that kept no room for places. It was sent an edit of ann/early, and a
// deletion of ann/gone with no place.
const old_unplaced = embed "../test/old-unplaced/"

test "with memory full, the comments in old data can be deleted with their places too" {
  with_server(saved: old_unplaced, () => {
    runtime.simulate_memory_shortage(true)
    for id in ["ann/early", "ann/gone"] {
      expect is_accepted(send("ann", delete_under(longest_parent, id)))
    }
  })
}

// ## Unread answers

fn count_whole_lines(edit reader: Reader) -> Int { reader.read_rest().count("\n") }

test "when memory runs short, the sites' unread threads are cut off, and nobody else's" {
  with_server(() => {
    post_large_thread()
    request = about(each("thread", "branch"), "blog/1")
    var sites = ["ann", "bob"].map(name => stall(name, [request]))
    var others = ["theme", "moderator"].map(name => stall(name, [request]))
    wait(1s)

    runtime.simulate_memory_shortage(true)
    wait(1s)
    for edit reader in sites { expect count_whole_lines(edit reader) < 10 }
    for edit reader in others { expect count_whole_lines(edit reader) == 10 }
  })
}

test "a site's thread isn't cut off if the memory was just as full before it asked" {
  with_server(() => {
    post_large_thread()
    runtime.simulate_memory_shortage(true)
    var slow = stall("bob")
    wait(1s)
    expect count_whole_lines(edit slow) == 10
  })
}
