// Carries the proof that order doesn't matter from one comment to the whole stored state. Nothing
// here runs.
import ./comment { Comment, merge }
import ./convergence { known_after }
import ./ids { CommentId }
import ./protocol { Delete }
import ./state { State }

pub data Activity { id: CommentId, news: Comment }

spec fn news_about(history: [Activity], id: CommentId) -> [Comment] {
  claim every news: Comment { result.has(news) == history.has(Activity { id, news }) }

  last = history.last() else return []
  earlier = news_about(history[..history.size - 1], id)
  if last.id == id { earlier + [last.news] } else { earlier }
}

// Whether the stored comments are just what these accepted activities add up to. That's so of a new
// State and no activities, and `State.receive` claims to keep it so.
pub spec fn is_built_from(state: State, history: [Activity]) -> Bool {
  every id: CommentId { state.comments.row(id) == row_after(history, id) }
}

spec fn row_after(history: [Activity], id: CommentId) -> Comment? {
  if news_about(history, id).size == 0 { none } else { known_after(news_about(history, id)) }
}

pub proof fn new_state_has_no_history() { claim is_built_from(State.new(), []) }

pub proof fn grows(was: State, now: State, history: [Activity], activity: Activity) {
  require is_built_from(was, history)
  require now.comments.row(activity.id) == merge(was.known(activity.id), activity.news)
  require every id: CommentId {
    id == activity.id or now.comments.row(id) == was.comments.row(id)
  }

  claim is_built_from(now, history + [activity])
}

pub spec fn has_same_comments(a: State, b: State) -> Bool {
  every id: CommentId { a.comments.row(id) == b.comments.row(id) }
}

pub spec fn has_same_activities(first: [Activity], second: [Activity]) -> Bool {
  (every activity in first { second.has(activity) })
    and every activity in second { first.has(activity) }
}

pub proof fn same_activities_store_the_same(
  a: State,
  first: [Activity],
  b: State,
  second: [Activity],
) {
  require is_built_from(a, first)
    and is_built_from(b, second)
    and has_same_activities(first, second)

  // **Any order.** The same activities store the same comments, however they're ordered or
  // repeated.
  claim has_same_comments(a, b)

  prove every id: CommentId { row_after(first, id) == row_after(second, id) } by {
    (one, other) = (news_about(first, id), news_about(second, id))
    convergence.order_and_repeats_are_ignored(one, other)
  }
}

pub proof fn deleted_comment_stays_deleted(state: State, history: [Activity], deletion: Activity) {
  require is_built_from(state, history) and history.has(deletion) and deletion.news is :deleted(_)

  // **Deletions.** Whatever was accepted before or after a deletion, the stored comment is deleted.
  claim state.comments.row(deletion.id) is some(:deleted(_))

  convergence.deletion_is_final(news_about(history, deletion.id), deletion.news)
}

// The second server accepted the same activities as the first, and a deletion too, in any order.
pub proof fn deletion_moves_nothing(
  a: State,
  first: [Activity],
  b: State,
  second: [Activity],
  original: Activity,
  deletion: Delete,
) {
  require is_built_from(a, first) and is_built_from(b, second)
  require has_same_activities(first + [Activity { id: deletion.id, news: deletion.news() }], second)
  require first.has(original) and original.id == deletion.id and original.news is :live(some(_), _)

  // **Places.** If a comment's original has arrived, deleting it moves neither it nor any other.
  claim every id: CommentId { a.place_of(id) == b.place_of(id) }

  deleted_last = first + [Activity { id: deletion.id, news: deletion.news() }]
  prove every id: CommentId { row_after(deleted_last, id) == row_after(second, id) } by {
    convergence.order_and_repeats_are_ignored(news_about(deleted_last, id), news_about(second, id))
  }

  convergence.includes_each(news_about(first, deletion.id))
}
