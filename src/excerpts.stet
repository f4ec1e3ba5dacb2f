// Proves that a comment's branch is an excerpt of its thread. Nothing here runs.
import ./agreement
import ./ancestry { is_under }
import ./ids { CommentId }
import ./layout { is_nested }
import ./order { above, comes_before, is_in_order }
import ./placeholders { gives_line, is_within, within_is_under }
import ./state { State }
import ./thread { Entry, is_branch, is_thread }

// `top` is any line of the post's thread.
pub proof fn branch_is_part_of_thread(state: State, post: CommentId, top: Entry) {
  // **Branches.** It has just the thread's lines for that comment and all that's below it, in the
  // same order. Only the depths differ.
  claim if thread.outline(state, post) returns some(lines) and lines.has(top) {
    if thread.branch(state, top.id) returns found {
      found is some(branch) and branch == excerpt(state, lines, top)
    }
  }

  if thread.outline(state, post) returns some(lines)
      and lines.has(top)
      and thread.branch(state, top.id) returns some(branch) {
    is_excerpt(state, post, lines, top, branch)
  }
}

proof fn is_excerpt(state: State, post: CommentId, lines: [Entry], top: Entry, branch: [Entry]) {
  require state.is_post(post) and is_thread(state, post, lines) and is_nested(state, post, lines)
  require lines.has(top) and is_branch(state, top.id, branch) and is_nested(state, top.id, branch)
  claim branch == excerpt(state, lines, top)

  ancestry.is_below_no_loop(state, post, top.id, top.depth)
  is_shallow(state, post, lines)
  is_shallow(state, top.id, branch)

  part = excerpt(state, lines, top)
  prove every entry in part { branch.has(entry) } by { is_in_branch(state, lines, top, entry) }
  prove every entry in branch { part.has(entry) } by {
    is_in_thread(state, post, lines, top, branch, entry)
  }

  keeps_order(state, lines, top)
  agreement.has_one_thread(state, top.id, branch, part)
}

// The lines for `top` and all that's below it, with their depths counted from it.
pub spec fn excerpt(state: State, lines: [Entry], top: Entry) -> [Entry] {
  lines.filter(line => is_within(state, line, top)).map(line => counted_from(top, line))
}

spec fn counted_from(top: Entry, line: Entry) -> Entry {
  if 0 <= top.depth <= line.depth { Entry { ..line, depth: line.depth - top.depth } } else { line }
}

proof fn is_in_branch(state: State, lines: [Entry], top: Entry, entry: Entry) {
  require top.depth >= 0 and excerpt(state, lines, top).has(entry)
  require every line in lines { gives_line(state, line) }
  claim is_under(state, top.id, entry.id, entry.depth) and gives_line(state, entry)

  prove every line in lines {
    if is_within(state, line, top) and counted_from(top, line) == entry {
      is_under(state, top.id, entry.id, entry.depth) and gives_line(state, entry)
    }
  } by {
    within_is_under(state, line, top)
    prove every visible: Entry {
      if is_within(state, visible, line) and not state.is_removed(visible.id) {
        gives_line(state, entry)
      }
    } by {
      within_is_under(state, visible, line)
      within_is_under(state, counted_from(top, visible), entry)
    }
  }
}

proof fn is_in_thread(
  state: State,
  post: CommentId,
  lines: [Entry],
  top: Entry,
  branch: [Entry],
  entry: Entry,
) {
  require is_thread(state, post, lines) and lines.has(top)
  require is_thread(state, top.id, branch) and branch.has(entry)
  require every e in branch { e.depth + top.depth <= Int.max_value() }
  claim excerpt(state, lines, top).has(entry)

  line = Entry { ..entry, depth: entry.depth + top.depth }
  depths_add_up(state, post, top, entry.id, entry.depth)
  prove every visible: Entry {
    if is_within(state, visible, entry) and not state.is_removed(visible.id) {
      gives_line(state, line)
    }
  } by {
    within_is_under(state, visible, entry)

    // What keeps the entry in the branch is listed there too, so its depth in the thread fits.
    depths_add_up(state, top.id, entry, visible.id, visible.depth - entry.depth)
    within_is_under(state, Entry { ..visible, depth: visible.depth + top.depth }, line)
  }

  prove lines.has(line) and counted_from(top, line) == entry
}

proof fn keeps_order(state: State, lines: [Entry], top: Entry) {
  require top.depth >= 0 and is_in_order(state, lines)
  claim is_in_order(state, excerpt(state, lines, top))

  below = lines.filter(line => is_within(state, line, top))
  prove every j in 0..below.size {
    every i in 0..j {
      comes_before(state, counted_from(top, below[i]), counted_from(top, below[j]))
    }
  } by {
    same_order(state, top, below[i], below[j])
  }
}

proof fn same_order(state: State, top: Entry, a: Entry, b: Entry) {
  require top.depth >= 0 and is_within(state, a, top) and is_within(state, b, top)
  claim comes_before(state, a, b) == comes_before(state, counted_from(top, a), counted_from(top, b))
  decreases max(a.depth, 0) + max(b.depth, 0)

  within_is_under(state, a, top)
  within_is_under(state, b, top)
  if b != top and above(state, b) is some(over_b) { same_order(state, top, a, over_b) }
  if a != top and above(state, a) is some(over_a) {
    same_order(state, top, over_a, b)
    if b != top and above(state, b) is some(over_b) { same_order(state, top, over_a, over_b) }
  }
}

proof fn depths_add_up(state: State, top: CommentId, middle: Entry, id: CommentId, depth: Int) {
  require is_under(state, top, middle.id, middle.depth) and is_under(state, middle.id, id, depth)
  claim is_under(state, top, id, depth + middle.depth)

  if depth > 0 and state.parent_of(id) is some(parent) {
    depths_add_up(state, top, middle, parent, depth - 1)
  }
}

// This is why the sum of two depths fits in an Int.
proof fn is_shallow(state: State, top: CommentId, entries: [Entry]) {
  require is_nested(state, top, entries)
  claim every j in 0..entries.size { entries[j].depth <= j }
}
