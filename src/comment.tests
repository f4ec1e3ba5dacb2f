import ./examples { delete, post, reply, revise }
import ./history { Activity }

// Merges two activities, and fails the test if their order matters.
fn merged(a: Activity, b: Activity) -> Comment {
  expect merge(a.news, b.news) == merge(b.news, a.news)
  merge(a.news, b.news)
}

test "an edit changes the body, and leaves the author and the place" {
  original = reply("ann/1", "blog/1", body: "old")
  comment = merged(original, revise("ann/1", 1, "new"))
  expect comment.content() == Content { author: "Pat", body: "new", revision: 1 }
  expect comment.place() == original.news.place()
}

test "the highest revision wins, and then the greater body" {
  tenth = revise("ann/1", 10, "b")
  expect merged(tenth, revise("ann/1", 9, "z")) == tenth.news
  expect merged(tenth, revise("ann/1", 10, "a")) == tenth.news
}

test "of two originals, the earlier wins whole, and then the lower parent and body" {
  winner = reply("ann/1", "blog/2", second: 5, body: "m")
  expect merged(winner, reply("ann/1", "blog/1", second: 6, body: "a")) == winner.news
  expect merged(winner, post("ann/1", second: 6)) == winner.news
  expect merged(winner, reply("ann/1", "blog/3", second: 5, body: "a")) == winner.news
  expect merged(winner, reply("ann/1", "blog/2", second: 5, body: "z")) == winner.news
  expect merged(winner, post("ann/1", second: 5)) == post("ann/1", second: 5).news
}

test "a deletion keeps the place, and nothing that was written" {
  original = reply("ann/1", "blog/1")
  expect merged(delete("ann/1"), original) is :deleted(some(kept))
    and kept.place() == original.news.place()
    and kept.is_from_original
  expect merged(delete("ann/1"), revise("ann/1", 9, "back again")) == :deleted(none)
}
