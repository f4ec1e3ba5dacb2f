// Finds out whether a removed comment has a visible answer somewhere below it. A flood of removed
// comments may have filled the memory, so this keeps none of those that it passes over.
part search_lemmas

import ./ancestry { Steps, ancestor, is_in_loop, is_under }
import ./ids { CommentId }
import ./order { above }
import ./placeholders { gives_line, is_within }
import ./state { State }
import ./thread { Entry }

// The comment at the top of the branch is its own ancestor.
pub data InLoop {}

// Whether a comment and all that's below it are removed, and none of them is the branch's top.
pub spec fn is_barren(state: State, top: CommentId, id: CommentId) -> Bool {
  every other: CommentId {
    every steps: Steps {
      if is_under(state, id, other, steps.count) { state.is_removed(other) and other != top }
    }
  }
}

// Works out `gives_line` for an entry below the top. It keeps all of the placeholders that it comes
// upon, or a chain of them would be searched once for each.
pub fn check_gives_line(
  state: State,
  top: CommentId,
  entry: Entry,
  edit known_placeholders: Set<Entry>,
) -> Bool {
  proved require entry.depth > 0 and is_under(state, top, entry.id, entry.depth)
  proved require all_give_lines(state, known_placeholders)
  claim all_give_lines(state, known_placeholders)
  claim if succeeds and result { gives_line(state, entry) and entry.id != top }
  claim if succeeds and not result { is_barren(state, top, entry.id) }
  claim if fails { is_in_loop(state, top) }

  proof ancestry.comes_back(state, top, entry.depth)
  if entry.id == top { fail InLoop {} }
  if not state.is_removed(entry.id) or known_placeholders.has(entry) { return true }

  var current = find_visible_below(state, top, entry) else return false
  while current.depth > entry.depth {
    invariant is_within(state, current, entry) and gives_line(state, current)

    parent = parent_entry(state, current)
    proof placeholders.parent_gives_line(state, current, parent)
    known_placeholders.add(parent)
    current = parent
  }

  true
}

pub spec fn all_give_lines(state: State, entries: Set<Entry>) -> Bool {
  every entry: Entry {
    if entries.has(entry) { gives_line(state, entry) }
  }
}

// It climbs back by each comment's parent, so all that it keeps is how many answers are left at
// each level. Each comment has just one parent, so any loop that it can reach goes through the top.
fn find_visible_below(state: State, top: CommentId, start: Entry) -> Entry? {
  proved require start.depth > 0 and is_under(state, top, start.id, start.depth)
  proved require state.is_removed(start.id) and start.id != top
  claim if succeeds and result is some(found) {
    is_within(state, found, start) and not state.is_removed(found.id)
  }

  claim if succeeds and result is none { is_barren(state, top, start.id) }
  claim if fails { is_in_loop(state, top) }

  var current = start, last_tried: CommentId? = none
  var left = state.count_answers(start.id), left_above = List<u32>()
  loop {
    invariant current.depth > 0 and is_under(state, top, current.id, current.depth)
    invariant is_within(state, current, start)
    invariant is_on_path(state, top, start, current, left_above)
    invariant count_unsettled(state, top, current.id, last_tried) <= left

    // The search only moves on from an answer that it has ruled out.
    invariant if last_tried is some(last) { is_barren(state, top, last) }

    if left == 0 {
      proof is_settled(state, top, current.id, last_tried)
      left = left_above.pop() else return none
      last_tried = current.id
      current = parent_entry(state, current)
      continue
    }

    answer = Entry { id: state.next_answer(current.id, last_tried), depth: current.depth + 1 }
    proof ancestry.comes_back(state, top, answer.depth)
    if answer.id == top { fail InLoop {} }
    if not state.is_removed(answer.id) { return answer }

    proof moves_on(state, top, current.id, last_tried, answer.id)
    left_above.push(left - 1)
    left = state.count_answers(answer.id)
    last_tried = none
    current = answer
  }
}

fn parent_entry(state: State, entry: Entry) -> Entry {
  proved require entry.depth > 0
  claim above(state, entry) == result

  id = state.comments.get(entry.id)?.parent() else panic("a comment below the top has a parent")
  Entry { id, depth: entry.depth - 1 }
}
