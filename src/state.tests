import ./examples { delete, deliver, id_of, post, reply, revise, state_after }

// Returns whether the rules allow this edit, starting from a State in which ann/1 is deleted.
fn is_allowed(make_edit: fn(edit State)) -> Bool {
  before = state_after([delete("ann/1")])
  var after = copy before, tx = saved_state.fake_tx("", Moment.epoch())
  make_edit(edit after)
  saved_state.run_rules(before, after, edit tx)
  tx.broken_rule is none
}

test "no change may bring a deleted comment back, or forget that it was deleted" {
  original = post("ann/1")
  expect is_allowed(state => state.comments.put(original.id, merge(:deleted(none), original.news)))
  expect not is_allowed(state => state.comments.put(original.id, original.news))
  expect not is_allowed(state => state.comments.remove(id_of("ann/1")))
}

fn listed(wanted: [(CommentId, Need)]) -> Text {
  wanted.map(((id, need)) => "{need.name} {id}").join(", ")
}

fn wanted_after(activities: [Activity]) -> Text {
  listed(state_after(activities).wanted.all().to_list())
}

test "a piece is wanted just while an answer or an edit is waiting for it" {
  answer = reply("bob/1", "ann/1", second: 5)
  expect wanted_after([answer]) == "original ann/1"
  expect wanted_after([answer, reply("ann/1", "blog/1")]) == "original blog/1"
  expect wanted_after([answer, delete("ann/1")]) == "place ann/1"
  expect wanted_after([answer, delete("ann/1"), post("ann/1")]) == ""
  expect wanted_after([answer, reply("bob/1", "ann/2", second: 4)]) == "original ann/2"
  expect wanted_after([revise("ann/1", 1, "x")]) == "original ann/1"
  expect wanted_after([revise("ann/1", 1, "x"), delete("ann/1")]) == ""
}

test "a site's wants come in pages, and have no other site's" {
  state = state_after(["al/1", "ann/1", "ann/2", "ann/3", "anna/1"].map(id => revise(id, 1, "x")))
  expect listed(state.wanted_from("ann", none, 2)) == "original ann/1, original ann/2"
  expect listed(state.wanted_from("ann", id_of("ann/2"), 2)) == "original ann/3"
  expect listed(state.wanted_from("ann", id_of("al/0"), 1)) == "original ann/1"
  expect listed(state.wanted_from("ann", id_of("anna/0"), 1)) == ""
}

test "a site's wants include those for the lowest and the highest name" {
  ids: List<Text> = ["ann/!", "ann/{"~".repeat(256)}"]
  state = state_after((ids + ["anm/~", "ann-/!"]).map(id => revise(id, 1, "x")))
  expect state.wanted_from("ann", none, 9).map(((id, _)) => id.text()) == ids
}

test "a site that has used its quota can still repeat and delete, and doesn't hold up another" {
  var state = state_after([post("ann/1", body: "x".repeat(3_000))])
  quota = 2 * 2_048 + 3_003 + 5
  expect deliver(edit state, post("ann/2", body: "hi!"), quota) fails OverQuota {}
  expect deliver(edit state, post("ann/2", body: "hi"), quota)
  expect deliver(edit state, revise("ann/2", 1, "x"), quota) fails OverQuota {}
  expect deliver(edit state, post("bob/1"), quota)

  // This holds even if the owner has lowered the quota since.
  expect not deliver(edit state, post("ann/2", body: "hi"), 0)
  expect deliver(edit state, delete("ann/1"), 0)

  expect deliver(edit state, post("ann/3"), quota)
}

// As whole texts, "a-b/1" and "a.b/1" would come before "a/1".
test "withheld comments are in order of site and then name, from any id on" {
  ids: List<Text> = ["a/1", "a/10", "a/2", "a-b/1", "a.b/1", "ab/1"]
  var state = state_after(ids.reversed().map(id => post(id)))
  for id in ids { expect state.rule(access.as_moderator(), :hide(id_of(id))) }
  expect state.withheld(:hidden, none, 9) == ids.map(id => id_of(id))
  for at, id in ids {
    expect state.withheld(:hidden, id_of(id), 2)
      == ids[at + 1..].first_items(2).map(it => id_of(it))
  }
}
