// Defines which comments a thread shows, and proves that the outline's quick test for a placeholder
// agrees with that. Nothing here runs.
import ./order { above, comes_before, is_in_order }
import ./state { State }
import ./thread { Entry }

// Whether an entry is `top`, or is somewhere below it.
pub spec fn is_within(state: State, entry: Entry, top: Entry) -> Bool {
  decreases max(entry.depth, 0)

  entry == top or (above(state, entry) is some(parent) and is_within(state, parent, top))
}

// A comment is shown if it isn't removed, or if one that's somewhere below it isn't.
pub spec fn is_shown(state: State, entry: Entry) -> Bool {
  any visible: Entry {
    is_within(state, visible, entry) and not state.is_removed(visible.id)
  }
}

// Whether each comment is there just if its parent is.
pub spec fn is_whole(state: State, tree: [Entry]) -> Bool {
  every entry: Entry {
    if above(state, entry) is some(parent) { tree.has(entry) == tree.has(parent) }
  }
}

pub proof fn shows_parent(state: State, answer: Entry, parent: Entry) {
  require above(state, answer) == parent
  claim if is_shown(state, answer) { is_shown(state, parent) }

  prove every e: Entry {
    if is_within(state, e, answer) { is_within(state, e, parent) }
  } by {
    is_within_parent(state, e, answer, parent)
  }
}

proof fn is_within_parent(state: State, entry: Entry, answer: Entry, parent: Entry) {
  require above(state, answer) == parent
  claim if is_within(state, entry, answer) { is_within(state, entry, parent) }
  decreases max(entry.depth, 0)

  if above(state, entry) is some(over) { is_within_parent(state, over, answer, parent) }
}

// The direct answer to `top` that an entry is within.
spec fn branch_of(state: State, entry: Entry, top: Entry) -> Entry {
  claim if is_within(state, entry, top) and entry != top {
    above(state, result) == top and is_within(state, entry, result)
  }

  decreases max(entry.depth, 0)

  if above(state, entry) is some(parent) and parent != top {
    branch_of(state, parent, top)
  } else {
    entry
  }
}

// `kept` has the entries after `at` that are shown, from the last to the first.
pub proof fn last_kept_decides(state: State, tree: [Entry], at: Int, kept: [Entry]) {
  require is_whole(state, tree) and is_in_order(state, tree) and 0 <= at < tree.size
  require every e in kept {
    tree.has(e) and is_shown(state, e) and comes_before(state, tree[at], e)
  }

  require every i in at + 1..tree.size {
    if is_shown(state, tree[i]) { kept.has(tree[i]) }
  }

  require every j in 0..kept.size {
    every i in 0..j { comes_before(state, kept[j], kept[i]) }
  }

  claim is_shown(state, tree[at])
    == (not state.is_removed(tree[at].id)
      or (kept.last() is some(next) and next.depth > tree[at].depth))

  entry = tree[at]
  prove every e in tree {
    if comes_before(state, entry, e) and is_shown(state, e) {
      kept.last() is some(next) and (next == e or comes_before(state, next, e))
    }
  } by {
    order.is_one_way(state, entry, e)
  }

  // If the next line is deeper, its parent is shown, and can only be this entry.
  if kept.last() is some(next) and next.depth > entry.depth and above(state, next) is some(parent) {
    shows_parent(state, next, parent)
    order.is_one_way(state, next, parent)
    prove comes_before(state, parent, next) and tree.has(parent)
    prove parent == entry
  }

  // If an answer is shown, the next line is no later than that answer, and so is deeper.
  prove every visible: Entry {
    if is_within(state, visible, entry) and visible != entry and not state.is_removed(visible.id) {
      kept.last() is some(next) and next.depth > entry.depth
    }
  } by {
    answer = branch_of(state, visible, entry)
    prove is_shown(state, answer) and tree.has(answer) and comes_before(state, entry, answer)
    if kept.last() is some(next) { order.is_deeper_between(state, entry, next, answer) }
  }
}
