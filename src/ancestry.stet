// Defines what it means to be in a post's thread, and proves that such a comment isn't its own
// ancestor. Nothing here runs.
import ./ids { CommentId }
import ./state { State }

// Whether `depth` steps from child to parent lead from a comment to the post, which has no parent.
pub spec fn is_under(state: State, post: CommentId, id: CommentId, depth: Int) -> Bool {
  claim if result { depth >= 0 }

  if depth <= 0 {
    return depth == 0 and id == post and state.parent_of(post) is none
  }

  state.parent_of(id) is some(parent) and is_under(state, post, parent, depth - 1)
}

pub spec fn ancestor(state: State, id: CommentId, steps: Int) -> CommentId? {
  if steps <= 0 { return id }
  parent = state.parent_of(id) else return none
  ancestor(state, parent, steps - 1)
}

pub proof fn is_not_own_ancestor(
  state: State,
  post: CommentId,
  id: CommentId,
  depth: Int,
  steps: Int,
) {
  require is_under(state, post, id, depth) and steps >= 1

  // **Loops.** No chain of parents leads from a comment in a thread back to itself.
  claim ancestor(state, id, steps) != id

  ancestor_is_higher(state, post, id, depth, steps)
  has_one_depth(state, post, id, depth, depth - steps)
}

pub proof fn has_one_depth(state: State, post: CommentId, id: CommentId, a: Int, b: Int) {
  // Nor can a comment be indented below itself.
  claim if is_under(state, post, id, a) and is_under(state, post, id, b) { a == b }

  if a > 0 and state.parent_of(id) is some(parent) {
    has_one_depth(state, post, parent, a - 1, b - 1)
  }
}

proof fn ancestor_is_higher(state: State, post: CommentId, id: CommentId, depth: Int, steps: Int) {
  require is_under(state, post, id, depth) and steps >= 0
  claim if ancestor(state, id, steps) is some(found) { is_under(state, post, found, depth - steps) }

  if steps > 0 and state.parent_of(id) is some(parent) {
    ancestor_is_higher(state, post, parent, depth - 1, steps - 1)
  }
}
