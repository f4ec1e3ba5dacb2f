// Proves that the order in which activities arrive doesn't matter. Nothing here runs.
//
// Merging is commutative, associative and idempotent. So what's known after some activities is the
// least Comment that includes each of them, which depends only on which ones there were.
import ./comment { Comment, merge }

// What's known of a comment after these activities, which are in their order of arrival.
pub spec fn known_after(activities: [Comment]) -> Comment {
  last = activities.last() else return :live(none, none)
  merge(known_after(activities[..activities.size - 1]), last)
}

pub proof fn order_and_repeats_are_ignored(first: [Comment], second: [Comment]) {
  require every news in first { second.has(news) }
  require every news in second { first.has(news) }

  // **Any order.** The same activities give the same comment, however they're ordered or repeated.
  claim known_after(first) == known_after(second)

  includes_each(first)
  includes_each(second)
  is_least(first, known_after(second))
  is_least(second, known_after(first))

  // Each result now includes the other, so both equal their merge.
  is_commutative(known_after(first), known_after(second))
}

pub proof fn deletion_is_final(activities: [Comment], deletion: Comment) {
  require activities.has(deletion) and deletion is :deleted(_)

  // **Deletions.** Whatever came before or after a deletion, there's no author or body to show.
  claim known_after(activities) is :deleted(_) and known_after(activities).content() is none
}

pub spec fn includes(whole: Comment, part: Comment) -> Bool { merge(whole, part) == whole }

proof fn is_commutative(a: Comment, b: Comment) { claim merge(a, b) == merge(b, a) }

proof fn is_associative(a: Comment, b: Comment, c: Comment) {
  claim merge(merge(a, b), c) == merge(a, merge(b, c))
}

proof fn is_idempotent(a: Comment) { claim merge(a, a) == a }

proof fn still_includes(whole: Comment, part: Comment, news: Comment) {
  require includes(whole, part) or part == news
  claim includes(merge(whole, news), part)

  // These are the three laws that the top of this file names.
  is_idempotent(news)
  is_commutative(news, part)
  is_associative(whole, part, news)
}

pub proof fn includes_each(activities: [Comment]) {
  claim every news in activities { includes(known_after(activities), news) }

  last = activities.last() else return
  earlier = activities[..activities.size - 1]
  includes_each(earlier)
  prove every news in activities { includes(known_after(activities), news) } by {
    still_includes(known_after(earlier), news, last)
  }
}

proof fn is_least(activities: [Comment], bound: Comment) {
  require every news in activities { includes(bound, news) }
  claim includes(bound, known_after(activities))

  last = activities.last() else return
  earlier = activities[..activities.size - 1]
  is_least(earlier, bound)
  is_associative(bound, known_after(earlier), last)
}
