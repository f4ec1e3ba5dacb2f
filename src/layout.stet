// Says what a theme relies on when it draws a thread by indenting each line to its depth, and
// proves that of the outline. These rules don't mention how the order is defined, so they'd catch a
// slip in that definition. Nothing here runs.
import ./ancestry { is_in_loop, is_under }
import ./ids { CommentId }
import ./order { above, comes_before, is_in_order }
import ./placeholders { gives_line }
import ./state { State }
import ./thread { Entry, is_thread }

pub spec fn has_no_repeats(entries: [Entry]) -> Bool {
  every j in 0..entries.size {
    every i in 0..j { entries[i].id != entries[j].id }
  }
}

// The top is first. For each other line, the nearest earlier one that's less deep is its parent,
// and is one level up.
pub spec fn is_nested(state: State, top: CommentId, entries: [Entry]) -> Bool {
  (entries.size == 0 or entries[0] == Entry { id: top, depth: 0 }) and every j in 1..entries.size {
    any i in 0..j { sits_beneath(state, entries, j, i) }
  }
}

spec fn sits_beneath(state: State, entries: [Entry], answer: Int, parent: Int) -> Bool {
  0 <= parent < answer < entries.size
    and state.parent_of(entries[answer].id) == entries[parent].id
    and entries[answer].depth == entries[parent].depth + 1
    and every k in parent + 1..answer { entries[k].depth > entries[parent].depth }
}

pub spec fn has_oldest_answers_first(state: State, entries: [Entry]) -> Bool {
  every j in 0..entries.size {
    every i in 0..j {
      if state.parent_of(entries[i].id) == state.parent_of(entries[j].id) {
        state.is_older(entries[i].id, entries[j].id)
      }
    }
  }
}

pub proof fn is_drawn_right(state: State, top: CommentId, entries: [Entry]) {
  require is_thread(state, top, entries) and not is_in_loop(state, top)
  claim has_no_repeats(entries)
  claim is_nested(state, top, entries)
  claim has_oldest_answers_first(state, entries)

  prove every j in 0..entries.size {
    every i in 0..j {
      entries[i].id != entries[j].id
        and if state.parent_of(entries[i].id) == state.parent_of(entries[j].id) {
          state.is_older(entries[i].id, entries[j].id)
        }
    }
  } by {
    compare(state, top, entries[i], entries[j])
  }

  prove every j in 0..entries.size {
    entries[j].depth == 0 or any i in 0..j { sits_beneath(state, entries, j, i) }
  } by {
    finds_parent(state, top, entries, j)
  }
}

proof fn compare(state: State, top: CommentId, a: Entry, b: Entry) {
  require is_under(state, top, a.id, a.depth) and is_under(state, top, b.id, b.depth)
  require comes_before(state, a, b) and not is_in_loop(state, top)
  claim a.id != b.id and b.depth > 0
  claim if state.parent_of(a.id) == state.parent_of(b.id) { state.is_older(a.id, b.id) }

  order.is_not_before_itself(state, a)
  ancestry.has_one_depth(state, top, a.id, a.depth, b.depth)
}

proof fn finds_parent(state: State, top: CommentId, entries: [Entry], j: Int) {
  require is_thread(state, top, entries) and 0 <= j < entries.size
  claim entries[j].depth == 0 or any i in 0..j { sits_beneath(state, entries, j, i) }

  answer = entries[j]
  parent = above(state, answer) else return
  placeholders.parent_gives_line(state, answer, parent)
  order.is_one_way(state, parent, answer)
  i = entries.find(parent) else return
  prove every k in i + 1..j { entries[k].depth > parent.depth } by {
    order.is_deeper_between(state, parent, entries[k], answer)
  }
}
