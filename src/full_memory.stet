// What still works when the server's memory is full.
//
// The store then refuses a change that adds more data than it removes. But a comment has to be
// taken down, and a flood stopped, at just that time. Three things see to that:
//
// - The *reserve* is a little memory that the store keeps back, for the changes that may use it.
//   It can run out, so the other two don't depend on it.
// - A site has a *policy row* from its first comment on, so blocking it only overwrites that row.
// - Each stored comment whose place isn't known has some *filler*. The deletion that brings its
//   place removes that filler, and so adds nothing on the whole.
//
// None of this has to do with a site's quota, which never refuses to delete a stored comment.
part of state

// ## The reserve
// Only what takes a stored comment down, or sets a policy or undoes a hide, may use it. Other
// changes could use it up, and then a flood couldn't be stopped.

pub fn State.activity_may_use_reserve(self, id: CommentId, news: Comment) -> Bool {
  news is :deleted(_) and @comments.has(id)
}

pub fn State.ruling_may_use_reserve(self, ruling: Ruling) -> Bool {
  match ruling {
    :hide(id) => @comments.has(id)
    :unhide(_) | :policy(_, _) => true
    :approve(_, _) => false
  }
}

// ## Policy rows and filler

// Keeps those two up to date as a comment changes from `was` to `now`.
fn State.prepare_for_full_memory(edit self, site: Site, was: Comment?, now: Comment) {
  claim every other: Site { @policy_of(other) == (old self).policy_of(other) }
  claim identical(self, State {
    ..old self,
    policies: @policies,
    large_filler: @large_filler,
    small_filler: @small_filler,
  })

  if was is none and not @policies.has(site) { @policies.put(site, :open) }

  match (is_unplaced(was), is_unplaced(now)) {
    (false, true) => @set_filler(@places_with_filler() + 1)
    // There may be none to remove, if an earlier build saved the comment.
    (true, false) if @places_with_filler() > 0 => @set_filler(@places_with_filler() - 1)
    else => {}
  }
}

fn is_unplaced(comment: Comment?) -> Bool { comment is some(stored) and stored.place() is none }

// Memory comes back only a page at a time, and a small row shares its page with other data. So most
// of the filler is in large rows, and one of those is broken up when the small ones run out.
type Filler = store.Table<Int, Text>

// The longest place takes about 2,200 bytes, with its index key and its want, so that's each
// comment's share of a large row. A small row only has to outweigh the rows that a place adds.
const small_filler_size = 1_500
const large_filler_size = 65_000
const places_per_large_filler = 29

// That's one for each unplaced comment, unless an earlier build saved some of them.
pub fn State.places_with_filler(self) -> Int {
  @large_filler.size() * places_per_large_filler + @small_filler.size()
}

// Adds or removes filler, until there's enough for just that many places.
fn State.set_filler(edit self, places: Int) {
  claim differs_only_in_filler(self, old self)

  resize(edit @large_filler, places / places_per_large_filler, large_filler_size)
  resize(edit @small_filler, places % places_per_large_filler, small_filler_size)
}

fn resize(edit filler: Filler, rows: Int, row_size: Size) {
  for key in filler.size()..rows { filler.put(key, " ".repeat(row_size)) }
  for key in rows..filler.size() { filler.remove(key) }
}

spec fn differs_only_in_filler(now: State, was: State) -> Bool {
  identical(now, State { ..was, large_filler: now.large_filler, small_filler: now.small_filler })
}

// ## At startup

// Earlier builds saved no filler. If it doesn't all fit, the next start tries again.
pub fn add_missing_filler() {
  var missing = database.state().count_unplaced() - database.state().places_with_filler()
  while missing > 0 {
    count = min(missing, 50)  // A small change takes little memory to make.
    save_filler(count) catch e {
      return Log.line("can't keep room for the places of all the older comments: {e}")
    }

    missing -= count
  }
}

fn State.count_unplaced(self) -> Int {
  var count = 0
  for row in @comments.all() {
    if is_unplaced(row.value()) { count += 1 }
  }

  count
}

// No caller asks for this change, so it isn't checked as an activity or a ruling is.
fn save_filler(places: Int) {
  // **Startup.** It makes just this one change, which leaves every comment, want and ruling alone.
  claim saved_state.Database.change.calls.size <= 1

  database.change(rules.no_caller(), (state, tx) => {
    claim differs_only_in_filler(state, old state)

    tx.allow_when_full()
    state.set_filler(state.places_with_filler() + places)
  })
}
