// These tests run the real main, with the runtime reporting that its memory is full.
import random
import runtime
import server/scenarios
import ./requests { about, delete, delete_under, hide, post, reply_to, revise }
import ./scenes { is_accepted, is_error, send, sign_in, with_server }

with scenarios

// Returns 1 to that many of a letter, and often the fewest or the most.
fn draw_name(edit rng: random.Rng, letter: Str, most: Size) -> Text {
  letter.repeat([1, most, 1 + rng.below(most)][rng.below(3)])
}

test "with memory full, any stored comment can be deleted, with or without its place" (seed: u32) {
  var rng = random.new(seed)
  site = draw_name(edit rng, "s", 253)
  id = "{site}/{draw_name(edit rng, "n", 256)}"
  parent = "{draw_name(edit rng, "p", 253)}/{draw_name(edit rng, "n", 256)}"
  earlier = [revise(id, 1, ""), delete(id), reply_to(parent, id, "")]
  chosen = 1 + rng.below(7)
  (is_answered, gives_place_later) = (rng.below(2) == 0, rng.below(2) == 0)
  with_server("{site} 1 secret-token-of-{site}", () => {
    sign_in("home", site)
    for i, activity in earlier {
      if (chosen >> i) & 1 == 1 { expect is_accepted(send("home", activity)) }
    }

    if is_answered { expect is_accepted(send("bob", reply_to(id, "bob/1"))) }

    runtime.simulate_memory_shortage(true)
    expect is_error(send("blog", post("blog/1")), "try_later")
    expect is_error(send("moderator", hide(id)), "try_later")

    if gives_place_later { expect is_accepted(send("home", delete(id))) }
    expect is_accepted(send("home", delete_under(parent, id)))
    expect send("home", about("status", id)) == `{"type":"parked","missing":"` + parent + `"}`
  })
}

const longest_parent = "{"p".repeat(253)}/{"n".repeat(256)}"

// An id that has just been deleted has the least to give up, and what a place needs depends on the
// id.
test "the longest place fits, whatever the length of the comment's id" {
  site = "s".repeat(253)
  ids = List.filled_by(256, i => "ann/{"n".repeat(i + 1)}")
    + List.filled_by(256, i => "{site}/{"n".repeat(i + 1)}")
  with_server("{site} 1 secret-token-of-{site}", () => {
    sign_in(site, site)
    for id in ids { expect is_accepted(send(id.cut('/').0, delete(id))) }

    runtime.simulate_memory_shortage(true)
    for i, id in ids {
      parent = longest_parent[..507] + i.zero_pad(3)
      expect is_accepted(send(id.cut('/').0, delete_under(parent, id)))
    }
  })
}

// This was saved by a build that saved no filler. It was sent an edit of ann/early, and a
// deletion of ann/gone with no place.
const old_unplaced = embed "../test/old-unplaced/"

test "with memory full, the comments in old data can be deleted with their places too" {
  with_server(saved: old_unplaced, () => {
    runtime.simulate_memory_shortage(true)
    for id in ["ann/early", "ann/gone"] {
      expect is_accepted(send("ann", delete_under(longest_parent, id)))
    }
  })
}
