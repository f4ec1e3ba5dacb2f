// The lemmas about barren comments, and the search for a visible one. Nothing here runs.
//
// The prover can't see that the store's cursor skips no answer. So the proof counts them instead:
// a search that has tried as many different answers as there are has tried them all.
part of search

// How many of a comment's answers, apart from the one last tried, are still to be ruled out.
spec fn count_unsettled(state: State, top: CommentId, id: CommentId, last: CommentId?) -> Int {
  state.answers_to(id).count(answer => is_unsettled(state, top, answer, last))
}

spec fn is_unsettled(state: State, top: CommentId, answer: CommentId, last: CommentId?) -> Bool {
  tried = last else return true
  tried < answer or (answer != tried and not is_barren(state, top, answer))
}

// Whether the search came down from `start` to this entry through removed comments, with that many
// answers left at each level.
spec fn is_on_path(state: State, top: CommentId, start: Entry, entry: Entry, left: [u32]) -> Bool {
  decreases left.size

  if entry.id == top or not state.is_removed(entry.id) { return false }
  count = left.last() else return entry == start
  above(state, entry) is some(parent)
    and parent.depth >= start.depth
    and is_within(state, parent, start)
    and count_unsettled(state, top, parent.id, entry.id) <= count
    and is_on_path(state, top, start, parent, left[..left.size - 1])
}

proof fn moves_on(state: State, top: CommentId, id: CommentId, last: CommentId?, next: CommentId) {
  require state.parent_of(next) == id
  require if last is some(tried) { tried < next and is_barren(state, top, tried) }
  claim count_unsettled(state, top, id, next) < count_unsettled(state, top, id, last)
}

proof fn is_settled(state: State, top: CommentId, id: CommentId, last: CommentId?) {
  require state.is_removed(id) and id != top and count_unsettled(state, top, id, last) <= 0
  require if last is some(tried) { is_barren(state, top, tried) }
  claim is_barren(state, top, id)

  prove every other: CommentId {
    every steps: Steps {
      if is_under(state, id, other, steps.count) { state.is_removed(other) and other != top }
    }
  } by {
    if steps.count >= 1 {
      ancestry.is_under_ancestor(state, id, other, steps.count)
      ancestry.ancestors_add_up(state, other, steps.count - 1, 1)
      if ancestor(state, other, steps.count - 1) is some(answer) {
        ancestry.is_under_ancestor(state, answer, other, steps.count - 1)
      }
    }
  }
}

pub proof fn has_barren_answer(state: State, top: CommentId, id: CommentId, answer: CommentId) {
  require state.parent_of(answer) == id and is_barren(state, top, id)
  claim is_barren(state, top, answer)

  prove every other: CommentId {
    every steps: Steps {
      if is_under(state, answer, other, steps.count) { state.is_removed(other) and other != top }
    }
  } by {
    ancestry.ancestors_add_up(state, other, steps.count, 1)
    ancestry.is_under_ancestor(state, id, other, steps.count + 1)
  }
}

pub proof fn barren_gives_no_line(state: State, top: CommentId, entry: Entry) {
  require entry.depth >= 0
  claim if is_barren(state, top, entry.id) { not gives_line(state, entry) }

  prove every visible: Entry {
    if is_barren(state, top, entry.id) and is_within(state, visible, entry) {
      state.is_removed(visible.id)
    }
  } by {
    placeholders.within_is_under(state, visible, entry)
  }
}
