import ./examples { delete, id_of, post, state_after }

// Returns whether the rules allow this edit, starting from a State in which ann/1 is deleted.
fn is_allowed(make_edit: fn(edit State)) -> Bool {
  before = state_after([delete("ann/1")])
  var after = copy before, tx = saved_state.fake_tx("", Moment.epoch())
  make_edit(edit after)
  saved_state.run_rules(before, after, edit tx)
  tx.broken_rule is none
}

test "no change may bring a deleted comment back, or forget that it was deleted" {
  original = post("ann/1")
  expect is_allowed(state => state.comments.put(original.id, :deleted(original.news.place())))
  expect not is_allowed(state => state.comments.put(original.id, original.news))
  expect not is_allowed(state => state.comments.remove(id_of("ann/1")))
}
