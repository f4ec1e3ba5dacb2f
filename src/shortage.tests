// These tests run the real main, with the runtime reporting that its memory is full.
import random
import runtime
import server/scenarios
import ./main { about, is_error, post, reply_to, revise, send, sign_in, with_server }

with scenarios

// Returns a text of 1 to that many letters, which is often the shortest or the longest.
fn draw_letters(edit rng: random.Rng, most: Size) -> Text {
  size = [1, most, 1 + rng.below(most)][rng.below(3)]
  ["x", "y", "z"][rng.below(3)].repeat(size)
}

fn is_accepted(reply: Str) -> Bool { reply.starts_with(`{"type":"accepted",`) }

fn deletion_under(parent: Str, id: Str) -> Text {
  place = `{"published":"2027-01-01T00:00:00Z","parent":"` + parent + `"}`
  `{"type":"delete","id":"` + id + `","place":` + place + "}"
}

test "with memory full, any stored comment can be deleted, with or without its place" (seed: u32) {
  var rng = random.new(seed)
  site = draw_letters(edit rng, 253)
  id = "{site}/{draw_letters(edit rng, 256)}"
  parent = "{draw_letters(edit rng, 253).replace("x", "p").replace("y", "q").replace("z", "r")}/{draw_letters(edit rng, 256)}"
  earlier = [revise(id, 1, ""), about("delete", id), reply_to(parent, id, "")]
  chosen = 1 + rng.below(7)
  (is_answered, gives_place_later) = (rng.below(2) == 0, rng.below(2) == 0)
  with_server("{site} 1 secret-token-of-{site}", () => {
    sign_in("home", site)
    for i, activity in earlier {
      if (chosen >> i) & 1 == 1 { expect is_accepted(send("home", activity)) }
    }

    if is_answered { expect is_accepted(send("bob", reply_to(id, "bob/1"))) }

    runtime.simulate_memory_shortage(true)
    expect is_error(send("blog", post("blog/1")), "try_later")
    sign_in("moderator", "moderator")
    expect is_error(send("moderator", about("hide", id)), "try_later")

    if gives_place_later { expect is_accepted(send("home", about("delete", id))) }
    expect is_accepted(send("home", deletion_under(parent, id)))
    expect send("home", about("status", id)) == `{"type":"parked","missing":"` + parent + `"}`
  })
}
