// Defines the order of a thread's lines, without walking them as the code does, and proves the
// facts about it that the outline's proof needs. Nothing here runs.
import ./state { State }
import ./thread { Entry }

// The entry for a comment's parent.
pub spec fn above(state: State, entry: Entry) -> Entry? {
  if entry.depth <= 0 { return none }
  parent = state.parent_of(entry.id) else return none
  Entry { id: parent, depth: entry.depth - 1 }
}

// A comment comes before its answers. Otherwise, follow both comments up until they reach two
// answers to the same parent. The one that led to the older of those comes first.
pub spec fn comes_before(state: State, a: Entry, b: Entry) -> Bool {
  decreases max(a.depth, 0) + max(b.depth, 0)

  if a.depth > b.depth {
    return above(state, a) is some(over_a) and comes_before(state, over_a, b)
  }

  over_b = above(state, b) else return false
  if a.depth < b.depth { return a == over_b or comes_before(state, a, over_b) }
  over_a = above(state, a) else return false
  if over_a == over_b { state.is_older(a.id, b.id) } else { comes_before(state, over_a, over_b) }
}

pub spec fn is_in_order(state: State, entries: [Entry]) -> Bool {
  every j in 0..entries.size {
    every i in 0..j { comes_before(state, entries[i], entries[j]) }
  }
}

pub proof fn is_not_before_itself(state: State, entry: Entry) {
  claim not comes_before(state, entry, entry)
}

pub proof fn is_one_way(state: State, a: Entry, b: Entry) {
  claim not (comes_before(state, a, b) and comes_before(state, b, a))
  decreases max(a.depth, 0) + max(b.depth, 0)

  if above(state, a) is some(over_a) {
    is_one_way(state, over_a, b)
    if above(state, b) is some(over_b) { is_one_way(state, over_a, over_b) }
  }

  if above(state, b) is some(over_b) { is_one_way(state, a, over_b) }
}

// Whatever comes before a comment comes before its answers too.
pub proof fn precedes_answer(state: State, earlier: Entry, parent: Entry, answer: Entry) {
  require above(state, answer) == parent
  claim if earlier == parent or comes_before(state, earlier, parent) {
    comes_before(state, earlier, answer)
  }

  decreases max(earlier.depth, 0)

  if earlier.depth > answer.depth and above(state, earlier) is some(over) {
    precedes_answer(state, over, parent, answer)
  }
}

// All that comes between a comment and one of its answers is deeper than that comment.
pub proof fn is_deeper_between(state: State, parent: Entry, between: Entry, answer: Entry) {
  require above(state, answer) == parent
  claim if comes_before(state, parent, between) and comes_before(state, between, answer) {
    between.depth > parent.depth
  }
}
