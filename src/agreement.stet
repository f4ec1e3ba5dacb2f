// Proves that two servers which accepted the same activities give the same answers, if the same
// rulings stand. The claims on the outline and on a standing leave room for just one answer, and
// read nothing but the stored comments and rulings. Nothing here runs.
import ./ancestry { Steps, ancestor, is_in_loop, is_under }
import ./history { Activity, has_same_activities, has_same_comments, is_built_from }
import ./ids { CommentId, Site }
import ./order { above, comes_before, is_in_order }
import ./placeholders { gives_line, is_within }
import ./state { State }
import ./thread { Entry, Standing, is_standing, is_thread }

pub proof fn same_activities_give_the_same_answers(
  a: State,
  first: [Activity],
  b: State,
  second: [Activity],
  id: CommentId,
) {
  require is_built_from(a, first) and is_built_from(b, second)
  require has_same_activities(first, second)

  // **Any order.** A thread or a branch has the same lines in the same order, and each has the same
  // comment.
  claim has_same_comments(a, b)

  spec rulings_agree = has_same_rulings(a, b) or (has_no_restrictions(a) and has_no_restrictions(b))
  claim if rulings_agree { removes_the_same(a, b) }
  claim if thread.outline(a, id) returns one and thread.outline(b, id) returns other {
    if rulings_agree { one == other }
  }

  claim if thread.branch(a, id) returns one and thread.branch(b, id) returns other {
    if rulings_agree { one == other }
  }

  // Statuses and wants are the same, whatever the rulings.
  claim thread.standing(a, id) == thread.standing(b, id)
  claim if a.wants_what_is_missing() and b.wants_what_is_missing() {
    a.wanted.row(id) == b.wanted.row(id)
  }

  history.same_activities_store_the_same(a, first, b, second)
  same_loop(a, b, id)
  if rulings_agree
      and not is_in_loop(a, id)
      and thread.branch(a, id) returns some(lines)
      and thread.branch(b, id) returns some(other_lines) {
    same_thread(a, b, id, lines)
    has_one_thread(b, id, lines, other_lines)
  }

  // The first server's standing is right for the second too, and only one is.
  same_standing(a, b, id, thread.standing(a, id))
  has_one_standing(b, id, thread.standing(a, id), thread.standing(b, id))
  prove every other: CommentId { a.parent_of(other) == b.parent_of(other) }
}

spec fn has_same_rulings(a: State, b: State) -> Bool {
  (every site: Site { a.policy_of(site) == b.policy_of(site) }) and every id: CommentId {
    a.hidden.has(id) == b.hidden.has(id) and a.approved.has(id) == b.approved.has(id)
  }
}

// Nothing is hidden and every site is open, as on a server that has never had a ruling.
spec fn has_no_restrictions(state: State) -> Bool {
  (every site: Site { state.policy_of(site) is :open })
    and every id: CommentId { not state.hidden.has(id) }
}

pub proof fn only_rulings_withhold(state: State, id: CommentId) {
  // **No moderation.** A new server has no restrictions, and with none, only deletions remove.
  claim has_no_restrictions(State.new())
  claim if has_no_restrictions(state) {
    state.is_removed(id) == (state.comments.row(id) is some(:deleted(_)))
  }
}

spec fn removes_the_same(a: State, b: State) -> Bool {
  every id: CommentId { a.is_removed(id) == b.is_removed(id) }
}

// ## Only one answer is right

pub proof fn has_one_thread(state: State, post: CommentId, one: [Entry], other: [Entry]) {
  require is_thread(state, post, one) and is_thread(state, post, other)
  claim one == other

  is_strictly_sorted(state, one)
  is_strictly_sorted(state, other)               // Both are in order.
  prove every entry in one { other.has(entry) }  // They have the same entries,
  prove every entry in other { one.has(entry) }  // whichever is looked at first.

  // A set can be put in a strict order in only one way.
  same_members_sorted(one, other, (x, y) => comes_before(state, x, y))
}

proof fn is_strictly_sorted(state: State, entries: [Entry]) {
  require is_in_order(state, entries)
  claim entries.strictly_sorted((x, y) => comes_before(state, x, y))

  prove every j in 0..entries.size {
    every i in 0..j { not comes_before(state, entries[j], entries[i]) }
  } by {
    order.is_one_way(state, entries[i], entries[j])
  }
}

proof fn has_one_standing(state: State, id: CommentId, one: Standing, other: Standing) {
  require is_standing(state, id, one) and is_standing(state, id, other)
  claim one == other

  if one is :placed(post, depth) { ends_at_post(state, post, id, depth, other) }
  if other is :placed(post, depth) { ends_at_post(state, post, id, depth, one) }
  if one is :parked(missing) {
    prove every steps: Steps {
      if steps.count >= 0 and ancestor(state, id, steps.count) == missing { one == other }
    } by {
      ends_at(state, id, steps.count, missing)
    }
  }

  if other is :parked(missing) {
    prove every steps: Steps {
      if steps.count >= 0 and ancestor(state, id, steps.count) == missing { one == other }
    } by {
      ends_at(state, id, steps.count, missing)
    }
  }
}

proof fn ends_at_post(
  state: State,
  post: CommentId,
  id: CommentId,
  depth: Int,
  standing: Standing,
) {
  require is_under(state, post, id, depth) and state.is_post(post)
  require is_standing(state, id, standing)
  claim standing is :placed(found, found_depth) and found == post and found_depth == depth

  ends_at(state, id, depth, post)
  if standing is :placed(found, found_depth) {
    ancestry.is_under_ancestor(state, found, id, found_depth)
  }
}

// A chain of parents has at most one end.
proof fn ends_at(state: State, id: CommentId, count: Int, top: CommentId) {
  require count >= 0 and ancestor(state, id, count) == top and state.parent_of(top) is none
  claim not ancestry.has_no_top(state, id)
  claim every steps: Steps {
    if steps.count >= 0 and ancestor(state, id, steps.count) is some(end) {
      (state.parent_of(end) is none) == (steps.count == count)
    }
  }

  ancestry.ancestors_add_up(state, id, count, 1)
  prove every steps: Steps {
    if steps.count >= 0 and ancestor(state, id, steps.count) is some(end) {
      (state.parent_of(end) is none) == (steps.count == count)
    }
  } by {
    ancestry.ancestors_add_up(state, id, min(count, steps.count), (count - steps.count).abs())
  }
}

// ## The right answer depends only on the stored comments, and which are removed

proof fn same_thread(a: State, b: State, post: CommentId, lines: [Entry]) {
  require has_same_comments(a, b) and removes_the_same(a, b) and is_thread(a, post, lines)
  claim is_thread(b, post, lines)

  prove every j in 0..lines.size {
    every i in 0..j { comes_before(b, lines[i], lines[j]) }
  } by {
    same_order(a, b, lines[i], lines[j])
  }

  prove every entry: Entry {
    lines.has(entry) == (is_under(b, post, entry.id, entry.depth) and gives_line(b, entry))
  } by {
    same_depth(a, b, post, entry.id, entry.depth)
    gives_line_in_both(a, b, entry)
  }
}

proof fn same_standing(a: State, b: State, id: CommentId, standing: Standing) {
  require has_same_comments(a, b) and is_standing(a, id, standing)
  claim is_standing(b, id, standing)

  if standing is :placed(post, depth) { same_depth(a, b, post, id, depth) }
  prove every steps: Steps { ancestor(a, id, steps.count) == ancestor(b, id, steps.count) } by {
    same_ancestor(a, b, id, steps.count)
  }
}

proof fn same_loop(a: State, b: State, id: CommentId) {
  require has_same_comments(a, b)
  claim is_in_loop(a, id) == is_in_loop(b, id)

  prove every steps: Steps { ancestor(a, id, steps.count) == ancestor(b, id, steps.count) } by {
    same_ancestor(a, b, id, steps.count)
  }
}

proof fn gives_line_in_both(a: State, b: State, top: Entry) {
  require has_same_comments(a, b) and removes_the_same(a, b)
  claim if gives_line(a, top) { gives_line(b, top) }

  prove every entry: Entry { is_within(a, entry, top) == is_within(b, entry, top) } by {
    same_within(a, b, entry, top)
  }
}

proof fn same_order(a: State, b: State, x: Entry, y: Entry) {
  require has_same_comments(a, b)
  claim comes_before(a, x, y) == comes_before(b, x, y)
  decreases max(x.depth, 0) + max(y.depth, 0)

  if above(a, y) is some(over_y) { same_order(a, b, x, over_y) }
  if above(a, x) is some(over_x) {
    same_order(a, b, over_x, y)
    if above(a, y) is some(over_y) { same_order(a, b, over_x, over_y) }
  }
}

proof fn same_within(a: State, b: State, entry: Entry, top: Entry) {
  require has_same_comments(a, b)
  claim is_within(a, entry, top) == is_within(b, entry, top)
  decreases max(entry.depth, 0)

  if above(a, entry) is some(parent) { same_within(a, b, parent, top) }
}

proof fn same_depth(a: State, b: State, post: CommentId, id: CommentId, depth: Int) {
  require has_same_comments(a, b)
  claim is_under(a, post, id, depth) == is_under(b, post, id, depth)

  if depth > 0 and a.parent_of(id) is some(parent) { same_depth(a, b, post, parent, depth - 1) }
}

proof fn same_ancestor(a: State, b: State, id: CommentId, steps: Int) {
  require has_same_comments(a, b)
  claim ancestor(a, id, steps) == ancestor(b, id, steps)

  if steps > 0 and a.parent_of(id) is some(parent) { same_ancestor(a, b, parent, steps - 1) }
}
