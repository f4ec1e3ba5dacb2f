// Works out a post's thread, or any comment's branch. No tree is stored, so a reply whose parent is
// missing is parked just by being out of reach of any post, and joins its thread as soon as the gap
// is filled.
//
// The code and the proofs use these words:
// - A comment is *removed* if it's deleted or withheld, and otherwise it's *visible*.
// - A removed comment that has a visible one somewhere below it is a *placeholder*.
// - A comment *gives a line* if it's visible or a placeholder.
// - A *branch* is the lines for one comment, its *top*, and all that's below it. A *thread* is a
//   post's branch.
part walk_lemmas

import ./ancestry { Steps, ancestor, has_no_top, is_in_loop, is_under, leads_to }
import ./ids { CommentId }
import ./layout { has_no_repeats, has_oldest_answers_first, is_nested }
import ./order { above, comes_before, is_in_order }
import ./placeholders { gives_line, has_no_bare_placeholder, is_within }
import ./search { InLoop, all_give_lines, is_barren }
import ./state { State }

// One line of a thread or a branch. The comment at its top has depth 0.
pub data Entry { id: CommentId, depth: Int }

// Lists a thread, which is its post's branch. Returns none if there's no such post.
pub fn outline(state: State, post: CommentId) -> List<Entry>? {
  claim (result is not none) == state.is_post(post)
  claim if state.is_post(post) { result == branch(state, post) }

  // **Threads.** A post is never in a loop, so all that's claimed of a branch holds of a thread,
  // with no exception.
  claim if state.is_post(post) { not is_in_loop(state, post) }

  if state.is_post(post) { branch(state, post) } else { none }
}

// Lists a comment and all that's below it, with each comment followed by its answers. Only
// those that give a line are listed. Returns none if the comment's place isn't known.
pub fn branch(state: State, top: CommentId) -> List<Entry>? {
  claim (result is not none) == (state.place_of(top) is not none)

  // **Branches.** It has just the lines that `is_branch` calls for, in that order.
  claim if result is some(entries) { is_branch(state, top, entries) }
  claim if result is some(entries) { has_no_bare_placeholder(state, entries) }

  // **Layout.** No comment is listed twice, ahead of its parent, beneath a comment that it doesn't
  // answer, or ahead of an older answer to the same one.
  claim if result is some(entries) { has_no_repeats(entries) and is_nested(state, top, entries) }
  claim if result is some(entries) { has_oldest_answers_first(state, entries) }

  // Everything that's listed is under the top, at its true depth.
  claim if result is some(entries) {
    every entry in entries { is_under(state, top, entry.id, entry.depth) }
  }

  // Everything that's under the top is listed, unless it's removed or the top is in a loop.
  claim if result is some(entries) and not is_in_loop(state, top) {
    every entry: Entry {
      if is_under(state, top, entry.id, entry.depth) and not state.is_removed(entry.id) {
        entries.has(entry)
      }
    }
  }

  // **Loops.** Nothing that's listed is its own ancestor, and the page never links up into itself.
  claim if result is some(entries) {
    every entry in entries {
      not is_in_loop(state, entry.id) and state.parent_of(top) != entry.id
    }
  }

  if state.comments.get(top)?.place() is none { return none }

  // A comment that's in a loop would be shown as its own ancestor.
  lines = walk(state, top) else return []
  proof placeholders.are_answered(state, top, lines)
  proof layout.is_drawn_right(state, top, lines)
  prove every e in lines { not is_in_loop(state, e.id) and state.parent_of(top) != e.id } by {
    ancestry.is_below_no_loop(state, top, e.id, e.depth)
    ancestry.comes_back(state, top, e.depth + 1)
  }

  lines
}

// A thread has each comment under its top that gives a line, in order.
pub spec fn is_thread(state: State, top: CommentId, entries: [Entry]) -> Bool {
  is_in_order(state, entries) and every entry: Entry {
    entries.has(entry) == (is_under(state, top, entry.id, entry.depth) and gives_line(state, entry))
  }
}

pub spec fn is_branch(state: State, top: CommentId, entries: [Entry]) -> Bool {
  if is_in_loop(state, top) { entries.size == 0 } else { is_thread(state, top, entries) }
}

// Returns none if the comment is its own ancestor.
fn walk(state: State, top: CommentId) -> List<Entry>? {
  claim (result is none) == is_in_loop(state, top)
  claim if result is some(entries) { is_thread(state, top, entries) }

  // A thread may be too deep to recurse over.
  var entries = List<Entry>(), to_visit: List<Entry> = [Entry { id: top, depth: 0 }]
  var known_placeholders = Set<Entry>()
  while to_visit.pop() is some(entry) {
    invariant every e in to_visit { belongs(state, top, e) }
    invariant every e in entries { belongs(state, top, e) }
    invariant entries.has(Entry { id: top, depth: 0 }) or to_visit.has(Entry { id: top, depth: 0 })
    invariant every e in entries { has_answers_of(state, top, e, entries, to_visit) }

    // What's listed is in order, and so is what's left if it's read from the top of the stack.
    invariant is_in_order(state, entries) and is_stacked(state, to_visit)

    // All that's listed comes before all that's left.
    invariant every e in entries {
      every later in to_visit { comes_before(state, e, later) }
    }

    spec waiting = to_visit
    spec done = entries
    spec visited = entry
    answers = answers_that_give_lines(state, top, entry, edit known_placeholders) catch InLoop(_) {
      return none
    }

    for at, id in reverse answers {
      invariant to_visit.size == waiting.size + answers.size - at
      invariant every i in waiting.size..to_visit.size {
        to_visit[i].id == answers[answers.size - 1 - (i - waiting.size)]
          and to_visit[i].depth == entry.depth + 1
      }

      to_visit.push(Entry { id, depth: entry.depth + 1 })
    }

    proof stays_in_order(state, done, visited, waiting, to_visit)
    entries.push(entry)
    prove has_answers_of(state, top, visited, entries, to_visit)
    prove every e in done { has_answers_of(state, top, e, entries, to_visit) } by {
      keeps_answers(state, top, e, done, waiting + [visited], entries, to_visit)
    }
  }

  proof has_all_lines(state, top, entries)
  if entries.size == 1 and state.is_removed(top) { [] } else { entries }
}

// Returns the direct answers to an entry that give a line, oldest first. It keeps none of the
// others, of which there may be too many to fit in memory.
fn answers_that_give_lines(
  state: State,
  top: CommentId,
  entry: Entry,
  edit known_placeholders: Set<Entry>,
) -> List<CommentId> {
  proved require is_under(state, top, entry.id, entry.depth)
    and all_give_lines(state, known_placeholders)
  claim all_give_lines(state, known_placeholders)
  claim if fails { is_in_loop(state, top) }
  claim if succeeds {
    every id in result { is_answer_that_gives_line(state, top, entry, id) }
  }

  claim if succeeds {
    every id: CommentId {
      if state.parent_of(id) == entry.id { result.has(id) or is_barren(state, top, id) }
    }
  }

  claim if succeeds {
    every j in 0..result.size {
      every i in 0..j { state.is_older(result[i], result[j]) }
    }
  }

  var dated = List<(Moment, CommentId)>()
  for row in state.comments.all_with_key(it => it.parent, entry.id) {
    invariant all_give_lines(state, known_placeholders)
    invariant every pair in dated {
      is_answer_that_gives_line(state, top, entry, pair.1)
        and state.place_of(pair.1)?.published == pair.0
        and not _rest.rows_left().has(pair.1)
    }

    invariant every j in 0..dated.size {
      every i in 0..j { dated[i].1 != dated[j].1 }
    }

    invariant every id: CommentId {
      if state.parent_of(id) == entry.id {
        _rest.rows_left().has(id) or is_barren(state, top, id) or any pair in dated { pair.1 == id }
      }
    }

    answer = Entry { id: row.key(), depth: entry.depth + 1 }
    if search.check_gives_line(state, top, answer, edit known_placeholders) {
      dated.push((state.published(answer.id), answer.id))
    }
  }

  spec found = dated
  dated.sort()
  prove every j in 0..dated.size {
    every i in 0..j { dated[i].1 != dated[j].1 }
  }

  prove every pair in found { dated.has(pair) }
  dated.map(((_, id)) => id)
}

// Where a comment's chain of parents leads. The missing comment may be the one that was asked
// about.
pub type Standing = placed(post: CommentId, depth: Int) | parked(missing: CommentId) | looped

// A chain of parents ends at a post, ends at a gap or never ends, so only one standing is right.
pub spec fn is_standing(state: State, id: CommentId, standing: Standing) -> Bool {
  match standing {
    :placed(post, depth) => state.place_of(post) is not none
      and state.parent_of(post) is none
      and is_under(state, post, id, depth)
    :parked(missing) => state.place_of(missing) is none and leads_to(state, id, missing)
    :looped => has_no_top(state, id)
  }
}

pub fn standing(state: State, id: CommentId) -> Standing {
  // **Statuses.** It names the comment's true post and depth, or the gap above it, or a real loop.
  claim is_standing(state, id, result)

  // This is Brent's way to find a loop with no list of what was seen. The landmark is moved at
  // doubling distances, so the climb comes back to it once it's in a loop.
  var current = id, depth = 0, landmark = id, next_move = 1
  spec var landmark_depth = 0
  loop {
    invariant ancestor(state, id, depth) == current
    invariant 0 <= landmark_depth <= depth and ancestor(state, id, landmark_depth) == landmark

    proof ancestry.ancestors_add_up(state, id, depth, 1)
    proof if state.parent_of(current) is none { ancestry.reaches_top(state, id, depth, current) }
    place = state.comments.get(current)?.place() else return :parked(current)
    current = place.parent else return :placed(current, depth)
    if current == landmark {
      prove every steps: Steps { ancestor(state, id, steps.count) is not none } by {
        ancestry.goes_round(state, id, landmark_depth, depth + 1, steps.count)
      }

      return :looped
    }

    depth += 1
    if depth == next_move {
      landmark = current
      spec landmark_depth = depth
      next_move *= 2
    }
  }
}
