// The lemmas that `whole_tree`'s proof uses. Nothing here runs.
part of thread

// Each direct answer to the entry has been reached, and is one level deeper.
spec fn has_answers_of(state: State, entry: Entry, done: [Entry], to_do: [Entry]) -> Bool {
  every id: CommentId {
    if state.parent_of(id) == entry.id {
      (any e in done { e.id == id and e.depth == entry.depth + 1 })
        or (any e in to_do { e.id == id and e.depth == entry.depth + 1 })
    }
  }
}

proof fn keeps_answers(
  state: State,
  entry: Entry,
  done: [Entry],
  to_do: [Entry],
  new_done: [Entry],
  new_to_do: [Entry],
) {
  require has_answers_of(state, entry, done, to_do)
  require every e in done { new_done.has(e) }
  require every e in to_do { new_done.has(e) or new_to_do.has(e) }
  claim has_answers_of(state, entry, new_done, new_to_do)
}

proof fn has_all_descendants(
  state: State,
  top: CommentId,
  tree: [Entry],
  id: CommentId,
  depth: Int,
) {
  require any e in tree { e.id == top and e.depth == 0 }
  require every entry in tree { has_answers_of(state, entry, tree, []) }
  claim if is_under(state, top, id, depth) {
    any e in tree { e.id == id and e.depth == depth }
  }

  if depth > 0 and state.parent_of(id) is some(parent) {
    has_all_descendants(state, top, tree, parent, depth - 1)
  }
}

// The entries are in order from the last to the first, and none is deeper than the one after it.
spec fn is_stacked(state: State, stack: [Entry]) -> Bool {
  every j in 0..stack.size {
    every i in 0..j {
      comes_before(state, stack[j], stack[i]) and stack[i].depth <= stack[j].depth
    }
  }
}

proof fn stays_in_order(
  state: State,
  done: [Entry],
  visited: Entry,
  waiting: [Entry],
  stack: [Entry],
) {
  require is_stacked(state, waiting)
  require every e in done { comes_before(state, e, visited) }
  require every e in done {
    every later in waiting { comes_before(state, e, later) }
  }

  require every later in waiting {
    comes_before(state, visited, later) and later.depth <= visited.depth
  }

  require waiting.size <= stack.size and every i in 0..waiting.size { stack[i] == waiting[i] }
  require every i in waiting.size..stack.size { above(state, stack[i]) == visited }
  require every j in waiting.size..stack.size {
    every i in waiting.size..j { state.is_older(stack[j].id, stack[i].id) }
  }

  claim is_stacked(state, stack)
  claim every later in stack { comes_before(state, visited, later) }
  claim every e in done {
    every later in stack { comes_before(state, e, later) }
  }

  prove every e in done {
    every i in waiting.size..stack.size { comes_before(state, e, stack[i]) }
  } by {
    order.precedes_answer(state, e, visited, stack[i])
  }
}
