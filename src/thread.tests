import random
import tasks
import ./access
import ./drawing { draw }
import ./examples { delete, deliver, id_of, post, reply, state_after }
import ./history { Activity }
import ./protocol { Response }

fn lines_for(state: State, entries: [Entry]) -> List<Response> {
  entries.map(entry => Response.for_entry(state, entry.id, entry.depth))
}

// Draws the thread of blog/1.
fn drawn(activities: [Activity]) -> Text {
  state = state_after(activities)
  draw(lines_for(state, outline(state, id_of("blog/1")) else return "no post"))
}

fn drawn_branch(activities: [Activity], top: Str) -> Text {
  state = state_after(activities)
  draw(lines_for(state, branch(state, id_of(top)) else return "no comment"))
}

test "answers follow their parent, oldest first, and ties go by id" {
  activities = [
    post("blog/1", second: 5),
    reply("ann/late", "blog/1", second: 9),
    reply("bob/tie", "blog/1", second: 7),
    reply("ann/tie", "blog/1", second: 7),
    reply("bob/under", "ann/tie", second: 1),  // Its site's clock is slow.
    post("blog/2"),
    reply("ann/elsewhere", "blog/2"),
  ]
  expected = "blog/1 >ann/tie >>bob/under >bob/tie >ann/late"
  expect drawn(activities) == expected
  expect drawn(activities.reversed()) == expected
}

test "replies stay parked until the gap above them is filled" {
  parked = [post("blog/1"), reply("ann/3", "bob/2"), reply("bob/2", "ann/1")]
  expect drawn(parked) == "blog/1"
  expect drawn(parked + [reply("ann/1", "blog/1")]) == "blog/1 >ann/1 >>bob/2 >>>ann/3"
}

test "replies that form a loop are never shown" {
  loops = [reply("ann/1", "bob/1"), reply("bob/1", "ann/1"), reply("ann/2", "ann/2")]
  expect drawn(loops + [post("blog/1"), reply("bob/2", "ann/1")]) == "blog/1"
  expect drawn([reply("blog/1", "ann/1"), reply("ann/1", "blog/1")]) == "no post"
}

test "a second original can't put a comment under its own answer" {
  activities = [
    post("blog/1"),
    reply("ann/1", "blog/1", second: 5),
    reply("bob/1", "ann/1", second: 6),
    reply("ann/1", "bob/1", second: 4),
  ]
  expect drawn(activities) == "blog/1"
  expect drawn(activities.reversed()) == "blog/1"
}

test "a deleted comment is listed only while it has a visible answer below it" {
  var activities: List<Activity> = [
    post("blog/1"),
    reply("ann/1", "blog/1"),
    reply("ann/2", "ann/1"),
    reply("ann/3", "ann/2"),
    reply("ann/4", "ann/1"),
    reply("bob/1", "blog/1"),
    reply("bob/2", "bob/1"),
  ]
  for (id, expected) in [
    ("ann/1", "blog/1 >[ann/1] >>ann/2 >>>ann/3 >>ann/4 >bob/1 >>bob/2"),
    ("ann/4", "blog/1 >[ann/1] >>ann/2 >>>ann/3 >bob/1 >>bob/2"),
    ("ann/2", "blog/1 >[ann/1] >>[ann/2] >>>ann/3 >bob/1 >>bob/2"),
    ("ann/3", "blog/1 >bob/1 >>bob/2"),
    ("blog/1", "[blog/1] >bob/1 >>bob/2"),
    ("bob/2", "[blog/1] >bob/1"),
    ("bob/1", ""),
  ] {
    activities.push(delete(id))
    expect drawn(activities) == expected
    expect drawn(activities.reversed()) == expected
  }
}

// Each reply answers the next, from ann/0 on. The first `tail` of them are below a loop of the
// rest.
fn loop_with_tail(tail: Size, length: Size) -> List<Activity> {
  last = tail + length - 1
  List.filled_by(last + 1, i => reply("ann/{i}", "ann/{if i == last { tail } else { i + 1 }}"))
}

test "a loop is found, whatever its length and however far above a comment it is" {
  chain = loop_with_tail(each(0..9), each(1..10))
  expect standing(state_after(chain), id_of("ann/0")) == :looped
}

test "a branch has a comment and what's below it, whether or not that's under a post" {
  parked = [
    reply("ann/1", "blog/1"),
    reply("bob/late", "ann/1", second: 9),
    reply("bob/early", "ann/1", second: 7),
    reply("ann/2", "bob/early"),
    reply("ann/beside", "blog/1"),
  ]
  expected = "ann/1 >bob/early >>ann/2 >bob/late"
  expect drawn_branch(parked, "ann/1") == expected
  expect drawn_branch(parked, "blog/1") == "no comment"
  expect drawn_branch(parked + [post("blog/1")], "ann/1") == expected
}

test "a comment in a loop has an empty branch, and one that's below a loop has its own" {
  (tail, length) = (each(0..4), each(1..5))
  chain = loop_with_tail(tail, length)
  for i in tail..tail + length { expect drawn_branch(chain, "ann/{i}") == "" }
  for i in 0..tail {
    expect drawn_branch(chain, "ann/{i}") == ["ann/0", "ann/1 >ann/0", "ann/2 >ann/1 >>ann/0"][i]
  }
}

// ## Floods

type Shape = wide | pairs | bushy | chain | comb | caterpillar | random

// Which earlier reply of a flood the one with this number answers, or none for the post.
fn Shape.parent(self, at: Size, edit rng: random.Rng) -> Int? {
  parent = match self {
    :wide => -1
    :pairs => if at % 2 == 1 { at - 1 } else { -1 }
    :bushy => at / 2 - 1
    :chain => at - 1
    :comb => at - at % 2 - 2
    :caterpillar => if at % 3 == 2 { at - 1 } else { at - at % 3 - 3 }
    :random => at - 1 - rng.below(40)
  }

  if parent >= 0 { parent } else { none }
}

type Removal = deleted | hidden | blocked | held

fn remove_all(edit state: State, ids: [Text], removal: Removal) {
  for id in ids {
    _ = match removal {
      :deleted => deliver(edit state, delete(id))
      :hidden => state.rule(access.as_moderator(), :hide(id_of(id)))
      :blocked => state.rule(access.as_moderator(), :policy("ann", :blocked))
      :held => state.rule(access.as_moderator(), :policy("ann", :held))
    }
  }
}

// The flood's ids alone take 800 KB.
const flood_ids = List.filled_by(3_000, i => "ann/{i.zero_pad(256)}")

// The test fails if this takes more than a little memory.
fn drawn_in_little_memory(state: State, top: Str) -> Text {
  limits = tasks.Limits { memory: 128 << 10 }
  entries = tasks.isolated(limits: limits, () => branch(state, id_of(top)))
  draw(lines_for(state, entries else return "no comment"))
}

test "removed comments that give no line don't make a branch need memory, however they're arranged" {
  shape = each(Shape.all)
  var rng = random.new(1)
  var state = state_after([post("blog/1"), reply("bob/1", "blog/1", second: 9)])
  for at, id in flood_ids {
    parent = shape.parent(at, edit rng).map(it => flood_ids[it]) else "blog/1"
    _ = deliver(edit state, reply(id, parent))
  }

  remove_all(edit state, flood_ids, each(Removal.all))
  expect drawn_in_little_memory(state, "blog/1") == "blog/1 >bob/1"
  expect drawn_in_little_memory(state, flood_ids[0]) == ""

  // Now one of them gives a line, and the rest are still beside it and below it.
  _ = deliver(edit state, reply("bob/2", flood_ids[0]))
  expect drawn_in_little_memory(state, "blog/1") == "blog/1 >[{flood_ids[0]}] >>bob/2 >bob/1"
}

test "nor do removed comments that form a loop" {
  var state =
    state_after(List.filled_by(3_000, i => reply(flood_ids[i], flood_ids[(i + 1) % 3_000])))
  remove_all(edit state, flood_ids, each(Removal.all))
  expect drawn_in_little_memory(state, flood_ids[0]) == ""
}
