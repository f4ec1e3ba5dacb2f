import ./examples { delete, id_of, post, reply, state_after }
import ./history { Activity }

// Writes a > for each level.
fn draw(entries: [Entry]) -> Text {
  entries.map(entry => "{">".repeat(entry.depth)}{entry.id}").join(" ")
}

// Draws the thread of blog/1.
fn drawn(activities: [Activity]) -> Text {
  draw(outline(state_after(activities), id_of("blog/1")) else return "no post")
}

fn drawn_branch(activities: [Activity], top: Str) -> Text {
  draw(branch(state_after(activities), id_of(top)) else return "no comment")
}

test "answers follow their parent, oldest first, and ties go by id" {
  activities = [
    post("blog/1", second: 5),
    reply("ann/late", "blog/1", second: 9),
    reply("bob/tie", "blog/1", second: 7),
    reply("ann/tie", "blog/1", second: 7),
    reply("bob/under", "ann/tie", second: 1),  // Its site's clock is slow.
    post("blog/2"),
    reply("ann/elsewhere", "blog/2"),
  ]
  expected = "blog/1 >ann/tie >>bob/under >bob/tie >ann/late"
  expect drawn(activities) == expected
  expect drawn(activities.reversed()) == expected
}

test "replies stay parked until the gap above them is filled" {
  parked = [post("blog/1"), reply("ann/3", "bob/2"), reply("bob/2", "ann/1")]
  expect drawn(parked) == "blog/1"
  expect drawn(parked + [reply("ann/1", "blog/1")]) == "blog/1 >ann/1 >>bob/2 >>>ann/3"
}

test "replies that form a loop are never shown" {
  loops = [reply("ann/1", "bob/1"), reply("bob/1", "ann/1"), reply("ann/2", "ann/2")]
  expect drawn(loops + [post("blog/1"), reply("bob/2", "ann/1")]) == "blog/1"
  expect drawn([reply("blog/1", "ann/1"), reply("ann/1", "blog/1")]) == "no post"
}

test "a second original can't put a comment under its own answer" {
  activities = [
    post("blog/1"),
    reply("ann/1", "blog/1", second: 5),
    reply("bob/1", "ann/1", second: 6),
    reply("ann/1", "bob/1", second: 4),
  ]
  expect drawn(activities) == "blog/1"
  expect drawn(activities.reversed()) == "blog/1"
}

test "a deleted comment is listed only while it has a visible answer below it" {
  var activities: List<Activity> = [
    post("blog/1"),
    reply("ann/1", "blog/1"),
    reply("ann/2", "ann/1"),
    reply("ann/3", "ann/2"),
    reply("ann/4", "ann/1"),
    reply("bob/1", "blog/1"),
    reply("bob/2", "bob/1"),
  ]
  for (id, expected) in [
    ("ann/1", "blog/1 >ann/1 >>ann/2 >>>ann/3 >>ann/4 >bob/1 >>bob/2"),
    ("ann/4", "blog/1 >ann/1 >>ann/2 >>>ann/3 >bob/1 >>bob/2"),
    ("ann/2", "blog/1 >ann/1 >>ann/2 >>>ann/3 >bob/1 >>bob/2"),
    ("ann/3", "blog/1 >bob/1 >>bob/2"),
    ("blog/1", "blog/1 >bob/1 >>bob/2"),
    ("bob/2", "blog/1 >bob/1"),
    ("bob/1", ""),
  ] {
    activities.push(delete(id))
    expect drawn(activities) == expected
    expect drawn(activities.reversed()) == expected
  }
}

// Each reply answers the next, from ann/0 on. The first `tail` of them are below a loop of the
// rest.
fn loop_with_tail(tail: Size, length: Size) -> List<Activity> {
  last = tail + length - 1
  List.filled_by(last + 1, i => reply("ann/{i}", "ann/{if i == last { tail } else { i + 1 }}"))
}

test "a loop is found, whatever its length and however far above a comment it is" {
  chain = loop_with_tail(each(0..9), each(1..10))
  expect standing(state_after(chain), id_of("ann/0")) == :looped
}

test "a branch has a comment and what's below it, whether or not that's under a post" {
  parked = [
    reply("ann/1", "blog/1"),
    reply("bob/late", "ann/1", second: 9),
    reply("bob/early", "ann/1", second: 7),
    reply("ann/2", "bob/early"),
    reply("ann/beside", "blog/1"),
  ]
  expected = "ann/1 >bob/early >>ann/2 >bob/late"
  expect drawn_branch(parked, "ann/1") == expected
  expect drawn_branch(parked, "blog/1") == "no comment"
  expect drawn_branch(parked + [post("blog/1")], "ann/1") == expected
}

test "a comment in a loop has an empty branch, and one that's below a loop has its own" {
  (tail, length) = (each(0..4), each(1..5))
  chain = loop_with_tail(tail, length)
  for i in tail..tail + length { expect drawn_branch(chain, "ann/{i}") == "" }
  for i in 0..tail {
    expect drawn_branch(chain, "ann/{i}") == ["ann/0", "ann/1 >ann/0", "ann/2 >ann/1 >>ann/0"][i]
  }
}
