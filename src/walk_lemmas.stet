// The lemmas that `walk`'s proof uses. Nothing here runs.
part of thread

// The top is listed until it's known whether anything below it gives a line.
spec fn belongs(state: State, top: CommentId, entry: Entry) -> Bool {
  is_under(state, top, entry.id, entry.depth)
    and (entry.depth == 0 or (gives_line(state, entry) and entry.id != top))
}

spec fn is_answer_that_gives_line(
  state: State,
  top: CommentId,
  entry: Entry,
  id: CommentId,
) -> Bool {
  state.parent_of(id) == entry.id
    and id != top
    and entry.depth < Int.max_value()
    and gives_line(state, Entry { id, depth: entry.depth + 1 })
}

// Each direct answer to the entry that isn't barren has been reached, and is one level deeper.
spec fn has_answers_of(
  state: State,
  top: CommentId,
  entry: Entry,
  done: [Entry],
  to_do: [Entry],
) -> Bool {
  every id: CommentId {
    if state.parent_of(id) == entry.id and not is_barren(state, top, id) {
      (any e in done { e.id == id and e.depth == entry.depth + 1 })
        or (any e in to_do { e.id == id and e.depth == entry.depth + 1 })
    }
  }
}

proof fn keeps_answers(
  state: State,
  top: CommentId,
  entry: Entry,
  done: [Entry],
  to_do: [Entry],
  new_done: [Entry],
  new_to_do: [Entry],
) {
  require has_answers_of(state, top, entry, done, to_do)
  require every e in done { new_done.has(e) }
  require every e in to_do { new_done.has(e) or new_to_do.has(e) }
  claim has_answers_of(state, top, entry, new_done, new_to_do)
}

proof fn has_all_descendants(
  state: State,
  top: CommentId,
  listed: [Entry],
  id: CommentId,
  depth: Int,
) {
  require any e in listed { e.id == top and e.depth == 0 }
  require every entry in listed { has_answers_of(state, top, entry, listed, []) }
  claim if is_under(state, top, id, depth) and not is_barren(state, top, id) {
    any e in listed { e.id == id and e.depth == depth }
  }

  if depth > 0 and state.parent_of(id) is some(parent) {
    has_all_descendants(state, top, listed, parent, depth - 1)
    if is_barren(state, top, parent) { search.has_barren_answer(state, top, parent, id) }
  }
}

// What a walk has listed when nothing is left to visit.
proof fn has_all_lines(state: State, top: CommentId, listed: [Entry]) {
  require listed.has(Entry { id: top, depth: 0 }) and is_in_order(state, listed)
  require every e in listed {
    belongs(state, top, e) and has_answers_of(state, top, e, listed, [])
  }

  claim not is_in_loop(state, top)
  claim if listed.size == 1 and state.is_removed(top) {
    is_thread(state, top, [])
  } else {
    is_thread(state, top, listed)
  }

  // The top isn't barren, so it would be listed again if it were below itself.
  prove every steps: Steps { steps.count < 1 or ancestor(state, top, steps.count) != top } by {
    ancestry.is_under_ancestor(state, top, top, steps.count)
    has_all_descendants(state, top, listed, top, steps.count)
  }

  prove every e: Entry {
    if is_under(state, top, e.id, e.depth) and gives_line(state, e) { listed.has(e) }
  } by {
    has_all_descendants(state, top, listed, e.id, e.depth)
    search.barren_gives_no_line(state, top, e)
  }

  first = Entry { id: top, depth: 0 }
  if listed.size > 1 {
    second = if listed[0] == first { listed[1] } else { listed[0] }
    placeholders.ancestor_gives_line(state, second, first)
  } else if state.is_removed(top) {
    prove every visible: Entry {
      if is_within(state, visible, first) { state.is_removed(visible.id) }
    } by {
      placeholders.within_is_under(state, visible, first)
    }
  }
}

// The entries are in order from the last to the first, and none is deeper than the one after it.
spec fn is_stacked(state: State, stack: [Entry]) -> Bool {
  every j in 0..stack.size {
    every i in 0..j {
      comes_before(state, stack[j], stack[i]) and stack[i].depth <= stack[j].depth
    }
  }
}

proof fn stays_in_order(
  state: State,
  done: [Entry],
  visited: Entry,
  waiting: [Entry],
  stack: [Entry],
) {
  require is_stacked(state, waiting)
  require every e in done { comes_before(state, e, visited) }
  require every e in done {
    every later in waiting { comes_before(state, e, later) }
  }

  require every later in waiting {
    comes_before(state, visited, later) and later.depth <= visited.depth
  }

  require waiting.size <= stack.size and every i in 0..waiting.size { stack[i] == waiting[i] }
  require every i in waiting.size..stack.size { above(state, stack[i]) == visited }
  require every j in waiting.size..stack.size {
    every i in waiting.size..j { state.is_older(stack[j].id, stack[i].id) }
  }

  claim is_stacked(state, stack)
  claim every later in stack { comes_before(state, visited, later) }
  claim every e in done {
    every later in stack { comes_before(state, e, later) }
  }

  prove every e in done {
    every i in waiting.size..stack.size { comes_before(state, e, stack[i]) }
  } by {
    order.precedes_answer(state, e, visited, stack[i])
  }
}
