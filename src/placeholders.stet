// Defines which comments give a line, and proves that every placeholder has a line beneath it.
// Nothing here runs.
import ./ancestry { is_under }
import ./ids { CommentId }
import ./order { above, comes_before, is_in_order }
import ./state { State }
import ./thread { Entry, is_thread }

// Whether an entry is `top`, or is somewhere below it.
pub spec fn is_within(state: State, entry: Entry, top: Entry) -> Bool {
  decreases max(entry.depth, 0)

  entry == top or (above(state, entry) is some(parent) and is_within(state, parent, top))
}

// A comment gives a line if it's visible, or if one that's somewhere below it is.
pub spec fn gives_line(state: State, entry: Entry) -> Bool {
  any visible: Entry {
    is_within(state, visible, entry) and not state.is_removed(visible.id)
  }
}

// Each removed comment is followed by a deeper one.
pub spec fn has_no_bare_placeholder(state: State, entries: [Entry]) -> Bool {
  every i in 0..entries.size {
    if state.is_removed(entries[i].id) {
      i + 1 < entries.size and entries[i + 1].depth > entries[i].depth
    }
  }
}

pub proof fn within_is_under(state: State, entry: Entry, top: Entry) {
  require top.depth >= 0
  claim is_within(state, entry, top) == is_under(state, top.id, entry.id, entry.depth - top.depth)
  decreases max(entry.depth, 0)

  if above(state, entry) is some(parent) { within_is_under(state, parent, top) }
}

pub proof fn parent_gives_line(state: State, answer: Entry, parent: Entry) {
  require above(state, answer) == parent
  claim if gives_line(state, answer) { gives_line(state, parent) }

  prove every e: Entry {
    if is_within(state, e, answer) { is_within(state, e, parent) }
  } by {
    is_within_parent(state, e, answer, parent)
  }
}

pub proof fn ancestor_gives_line(state: State, entry: Entry, top: Entry) {
  claim if is_within(state, entry, top) and gives_line(state, entry) { gives_line(state, top) }
  decreases max(entry.depth, 0)

  if above(state, entry) is some(parent) {
    parent_gives_line(state, entry, parent)
    ancestor_gives_line(state, parent, top)
  }
}

proof fn is_within_parent(state: State, entry: Entry, answer: Entry, parent: Entry) {
  require above(state, answer) == parent
  claim if is_within(state, entry, answer) { is_within(state, entry, parent) }
  decreases max(entry.depth, 0)

  if above(state, entry) is some(over) { is_within_parent(state, over, answer, parent) }
}

// The direct answer to `top` that an entry is within.
spec fn answer_toward(state: State, entry: Entry, top: Entry) -> Entry {
  claim if is_within(state, entry, top) and entry != top {
    above(state, result) == top and is_within(state, entry, result)
  }

  decreases max(entry.depth, 0)

  if above(state, entry) is some(parent) and parent != top {
    answer_toward(state, parent, top)
  } else {
    entry
  }
}

pub proof fn are_answered(state: State, top: CommentId, lines: [Entry]) {
  require is_thread(state, top, lines)
  claim has_no_bare_placeholder(state, lines)

  prove every i in 0..lines.size {
    if state.is_removed(lines[i].id) { i + 1 < lines.size and lines[i + 1].depth > lines[i].depth }
  } by {
    is_answered(state, top, lines, i)
  }
}

proof fn is_answered(state: State, top: CommentId, lines: [Entry], at: Int) {
  require is_thread(state, top, lines) and 0 <= at < lines.size and state.is_removed(lines[at].id)
  claim at + 1 < lines.size and lines[at + 1].depth > lines[at].depth

  // An answer gives a line, and the next line is no later than that answer, so it's deeper.
  entry = lines[at]
  prove every visible: Entry {
    if is_within(state, visible, entry) and not state.is_removed(visible.id) {
      at + 1 < lines.size and lines[at + 1].depth > entry.depth
    }
  } by {
    answer = answer_toward(state, visible, entry)
    order.is_one_way(state, entry, answer)
    if at + 1 < lines.size { order.is_deeper_between(state, entry, lines[at + 1], answer) }
  }
}
