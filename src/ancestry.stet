// Defines what it means to be in a post's thread, and proves that such a comment isn't its own
// ancestor. Nothing here runs.
import ./ids { CommentId }
import ./state { State }

// Whether `depth` steps from child to parent lead from a comment to the post, which has no parent.
pub spec fn is_under(state: State, post: CommentId, id: CommentId, depth: Int) -> Bool {
  claim if result { depth >= 0 }

  if depth <= 0 {
    return depth == 0 and id == post and state.parent_of(post) is none
  }

  state.parent_of(id) is some(parent) and is_under(state, post, parent, depth - 1)
}

pub spec fn ancestor(state: State, id: CommentId, steps: Int) -> CommentId? {
  if steps <= 0 { return id }
  parent = state.parent_of(id) else return none
  ancestor(state, parent, steps - 1)
}

// A count that has no limit, as an Int does.
pub spec data Steps { count: Int }

// Whether `top` is the comment itself or one of its ancestors.
pub spec fn leads_to(state: State, id: CommentId, top: CommentId) -> Bool {
  any steps: Steps { steps.count >= 0 and ancestor(state, id, steps.count) == top }
}

// Whether the chain of parents above a comment goes on forever.
pub spec fn has_no_top(state: State, id: CommentId) -> Bool {
  every steps: Steps { ancestor(state, id, steps.count) is not none }
}

pub proof fn ancestors_add_up(state: State, id: CommentId, first: Int, then: Int) {
  require first >= 0 and then >= 0
  claim ancestor(state, id, first + then)
    == if ancestor(state, id, first) is some(middle) { ancestor(state, middle, then) } else { none }

  if first > 0 and state.parent_of(id) is some(parent) {
    ancestors_add_up(state, parent, first - 1, then)
  }
}

pub proof fn reaches_top(state: State, id: CommentId, steps: Int, top: CommentId) {
  require steps >= 0 and ancestor(state, id, steps) == top and state.parent_of(top) is none
  claim is_under(state, top, id, steps) and leads_to(state, id, top)

  if steps > 0 and state.parent_of(id) is some(parent) {
    reaches_top(state, parent, steps - 1, top)
  }
}

// A chain that reaches the same comment twice goes round for any number of steps.
pub proof fn goes_round(state: State, id: CommentId, first: Int, again: Int, steps: Int) {
  require 0 <= first < again
  require ancestor(state, id, again) is not none
  require ancestor(state, id, first) == ancestor(state, id, again)
  claim ancestor(state, id, steps) is not none
  decreases steps

  if steps > again {
    ancestors_add_up(state, id, again, steps - again)
    ancestors_add_up(state, id, first, steps - again)
    goes_round(state, id, first, again, first + steps - again)
  } else if steps > 0 {
    ancestors_add_up(state, id, steps, again - steps)
  }
}

pub proof fn is_not_own_ancestor(
  state: State,
  post: CommentId,
  id: CommentId,
  depth: Int,
  steps: Int,
) {
  require is_under(state, post, id, depth) and steps >= 1

  // **Loops.** No chain of parents leads from a comment in a thread back to itself.
  claim ancestor(state, id, steps) != id

  ancestor_is_higher(state, post, id, depth, steps)
  has_one_depth(state, post, id, depth, depth - steps)
}

pub proof fn has_one_depth(state: State, post: CommentId, id: CommentId, a: Int, b: Int) {
  // Nor can a comment be indented below itself.
  claim if is_under(state, post, id, a) and is_under(state, post, id, b) { a == b }

  if a > 0 and state.parent_of(id) is some(parent) {
    has_one_depth(state, post, parent, a - 1, b - 1)
  }
}

proof fn ancestor_is_higher(state: State, post: CommentId, id: CommentId, depth: Int, steps: Int) {
  require is_under(state, post, id, depth) and steps >= 0
  claim if ancestor(state, id, steps) is some(found) { is_under(state, post, found, depth - steps) }

  if steps > 0 and state.parent_of(id) is some(parent) {
    ancestor_is_higher(state, post, parent, depth - 1, steps - 1)
  }
}
