// Works out a post's thread. No tree is stored, so a reply whose parent is missing is parked just
// by being out of reach of any post, and joins its thread as soon as the gap is filled.
import ./ids { CommentId }
import ./state { State }

// One line of a thread. The post has depth 0.
pub data Entry { id: CommentId, depth: Int }

// Lists a thread from the top down, with each comment followed by its answers. A deleted comment is
// listed only if it has a visible answer somewhere below it. Returns none if there's no such post.
pub fn outline(state: State, post: CommentId) -> List<Entry>? {
  if not state.is_post(post) { return none }
  without_unanswered_deletions(state, whole_tree(state, post))
}

fn whole_tree(state: State, post: CommentId) -> List<Entry> {
  // A thread may be too deep to recurse over. This ends even if replies form a loop, because each
  // has just one parent, so a loop can't be reached from a post.
  var entries = List<Entry>(), to_visit: List<Entry> = [Entry { id: post, depth: 0 }]
  while to_visit.pop() is some(entry) {
    for id in reverse state.answers_to(entry.id) {
      to_visit.push(Entry { id, depth: entry.depth + 1 })
    }

    entries.push(entry)
  }

  entries
}

// Going from the bottom up, a deleted comment has a visible answer just when the entry that was
// last kept is deeper than it.
fn without_unanswered_deletions(state: State, tree: [Entry]) -> List<Entry> {
  var kept = List<Entry>()
  for entry in reverse tree {
    is_answered = kept.last() is some(below) and below.depth > entry.depth
    if is_answered or not state.is_deleted(entry.id) { kept.push(entry) }
  }

  kept.reverse()
  kept
}

// Where a comment's chain of parents leads. The missing comment may be the one that was asked
// about.
pub type Standing = placed(post: CommentId, depth: Int) | parked(missing: CommentId) | looped

pub fn standing(state: State, id: CommentId) -> Standing {
  // This is Brent's way to find a loop with no list of what was seen. The landmark is moved at
  // doubling distances, so the climb comes back to it once it's in a loop.
  var current = id, depth = 0, landmark = id, next_move = 1
  loop {
    place = state.comments.get(current)?.place() else return :parked(current)
    current = place.parent else return :placed(current, depth)
    if current == landmark { return :looped }

    depth += 1
    if depth == next_move {
      landmark = current
      next_move *= 2
    }
  }
}
