// Defines what it means to be in a thread or a branch, and proves that such a comment isn't its own
// ancestor. Nothing here runs.
import ./ids { CommentId }
import ./state { State }

// Whether `depth` steps from child to parent lead from a comment to `top`.
pub spec fn is_under(state: State, top: CommentId, id: CommentId, depth: Int) -> Bool {
  claim if result { depth >= 0 }

  if depth <= 0 { return depth == 0 and id == top }
  state.parent_of(id) is some(parent) and is_under(state, top, parent, depth - 1)
}

pub spec fn ancestor(state: State, id: CommentId, steps: Int) -> CommentId? {
  if steps <= 0 { return id }
  parent = state.parent_of(id) else return none
  ancestor(state, parent, steps - 1)
}

// A count that has no limit, as an Int does.
pub spec data Steps { count: Int }

// Whether `top` is the comment itself or one of its ancestors.
pub spec fn leads_to(state: State, id: CommentId, top: CommentId) -> Bool {
  any steps: Steps { steps.count >= 0 and ancestor(state, id, steps.count) == top }
}

// Whether the chain of parents above a comment goes on forever.
pub spec fn has_no_top(state: State, id: CommentId) -> Bool {
  every steps: Steps { ancestor(state, id, steps.count) is not none }
}

// Whether a comment is its own ancestor. One that's only below a loop isn't.
pub spec fn is_in_loop(state: State, id: CommentId) -> Bool {
  any steps: Steps { steps.count >= 1 and ancestor(state, id, steps.count) == id }
}

pub proof fn is_under_ancestor(state: State, top: CommentId, id: CommentId, depth: Int) {
  claim is_under(state, top, id, depth) == (depth >= 0 and ancestor(state, id, depth) == top)

  if depth > 0 and state.parent_of(id) is some(parent) {
    is_under_ancestor(state, top, parent, depth - 1)
  }
}

pub proof fn ancestors_add_up(state: State, id: CommentId, first: Int, then: Int) {
  require first >= 0 and then >= 0
  claim ancestor(state, id, first + then)
    == if ancestor(state, id, first) is some(middle) { ancestor(state, middle, then) } else { none }

  if first > 0 and state.parent_of(id) is some(parent) {
    ancestors_add_up(state, parent, first - 1, then)
  }
}

pub proof fn reaches_top(state: State, id: CommentId, steps: Int, top: CommentId) {
  require steps >= 0 and ancestor(state, id, steps) == top and state.parent_of(top) is none
  claim is_under(state, top, id, steps) and leads_to(state, id, top)

  if steps > 0 and state.parent_of(id) is some(parent) {
    reaches_top(state, parent, steps - 1, top)
  }
}

// A chain that reaches the same comment twice goes round for any number of steps.
pub proof fn goes_round(state: State, id: CommentId, first: Int, again: Int, steps: Int) {
  require 0 <= first < again
  require ancestor(state, id, again) is not none
  require ancestor(state, id, first) == ancestor(state, id, again)
  claim ancestor(state, id, steps) is not none
  decreases steps

  if steps > again {
    ancestors_add_up(state, id, again, steps - again)
    ancestors_add_up(state, id, first, steps - again)
    goes_round(state, id, first, again, first + steps - again)
  } else if steps > 0 {
    ancestors_add_up(state, id, steps, again - steps)
  }
}

pub proof fn is_not_own_ancestor(
  state: State,
  top: CommentId,
  id: CommentId,
  depth: Int,
  steps: Int,
) {
  require not is_in_loop(state, top) and is_under(state, top, id, depth) and steps >= 1

  // **Loops.** No chain of parents leads from a comment in a thread or a branch back to itself.
  claim ancestor(state, id, steps) != id

  is_under_ancestor(state, top, id, depth)
  ancestors_add_up(state, id, steps, depth)
  ancestors_add_up(state, id, depth, steps)
}

pub proof fn is_below_no_loop(state: State, top: CommentId, id: CommentId, depth: Int) {
  require not is_in_loop(state, top) and is_under(state, top, id, depth)
  claim not is_in_loop(state, id)

  prove every steps: Steps { steps.count < 1 or ancestor(state, id, steps.count) != id } by {
    if steps.count >= 1 { is_not_own_ancestor(state, top, id, depth, steps.count) }
  }
}

pub proof fn has_one_depth(state: State, top: CommentId, id: CommentId, a: Int, b: Int) {
  require not is_in_loop(state, top)

  // Nor can a comment be indented below itself.
  claim if is_under(state, top, id, a) and is_under(state, top, id, b) { a == b }

  if a > 0 and b > 0 {
    if state.parent_of(id) is some(parent) { has_one_depth(state, top, parent, a - 1, b - 1) }
  } else {
    comes_back(state, top, max(a, b))
  }
}

pub proof fn comes_back(state: State, id: CommentId, steps: Int) {
  claim if steps >= 1 and (is_under(state, id, id, steps) or ancestor(state, id, steps) == id) {
    is_in_loop(state, id)
  }

  is_under_ancestor(state, id, id, steps)
}
