// The stored data, and the rules that every change to it has to follow.
part full_memory, moderation

import server/rules
import server/saved_state
import server/store
import ./access { MayModerate, MayWrite }
import ./comment { Appearance, Comment, Content, Place, merge }
import ./history { Activity, is_built_from }
import ./ids { CommentId, Site }
import ./versions { version_of }

// What a comment counts for against its site's quota, besides its text. It stands for its ids, its
// index keys and the piece that it may make the server want. It allows for the longest parent,
// since a deletion may bring one later, and a quota can't refuse that.
// test/quotas_fit_in_memory.py compares it with the memory that's really used.
fn overhead_for(id: CommentId) -> Size { (2 << 10) + 3 * max(id.size() - 100, 0) }

fn charge_for(id: CommentId, comment: Comment) -> Size { overhead_for(id) + comment.text_size() }

pub data CommentIndexes { parent: store.Index<CommentId>, charges: store.Index<Site> }

pub CommentIndexes is store.Indexes<CommentId, Comment> {
  fn add_keys(edit self, id: CommentId, comment: Comment) {
    @charges.add_amount(id.site, charge_for(id, comment))
    if comment.parent() is some(parent) { @parent.add(parent) }
  }
}

// What the server is waiting for about a comment. If it's deleted, its place is enough.
pub type Need = original | place

pub type State {
  pub readonly comments: store.Table<CommentId, Comment, store.InMemory, CommentIndexes> =
    store.Table(),

  // This follows from `comments`, and is kept so that a site's wants can be listed without a scan.
  pub readonly wanted: store.Table<CommentId, Need> = store.Table(),

  // The rulings that stand. A hidden id needn't be among the comments, and an open site needn't
  // have a row.
  pub readonly hidden: store.Table<CommentId, ()> = store.Table(),
  pub readonly policies: store.Table<Site, Policy> = store.Table(),

  // These are approved as they now appear, since `receive` removes one whose appearance changes.
  pub readonly approved: store.Table<CommentId, ()> = store.Table(),

  // full_memory.stet says what these are for. Their keys count up from 0.
  large_filler: Filler = store.Table(),
  small_filler: Filler = store.Table(),
}

pub State is store.Tables

pub const database = saved_state.Database<State>.new()

pub fn State.new() -> State { State {} }

pub State is saved_state.Stored {
  // This runs after every change, and nothing is saved if a rule is broken.
  fn rules(before: State, after: State, edit tx: saved_state.Tx) {
    stays_deleted = after.comments.all_changes(
      before.comments,
      (_, was, now) => was is not some(:deleted(_)) or now is some(:deleted(_)),
    )
    kept_stays_deleted = tx.keeps_rule("a deleted comment stays deleted", stays_deleted)
    proved require kept_stays_deleted

    // These are only proved, and never run.
    if not tx.skips_proof {
      // **Nothing is lost.** No change removes a comment, or undoes what an activity said about it.
      proved require every id: CommentId {
        if before.comments.row(id) is some(was) {
          after.comments.row(id) is some(now) and merge(was, now) == now
        }
      }

      // **Approval.** No change alters or deletes a comment and leaves it approved.
      proved require every id: CommentId {
        if after.approved.has(id) { after.appearance_of(id) == before.appearance_of(id) }
      }

      // **Wants.** Every change leaves the wants as just the missing pieces.
      proved require if before.wants_what_is_missing() { after.wants_what_is_missing() }
    }
  }
}

// ## What's missing

spec fn State.is_answered(self, id: CommentId) -> Bool {
  any other: CommentId { @parent_of(other) == id }
}

// A comment is missing if its place isn't known, and an answer or an edit is waiting for it.
pub spec fn State.missing(self, id: CommentId) -> Need? {
  match @comments.row(id) {
    some(:live(some(_), _)) | some(:deleted(some(_))) => none
    some(:live(none, _)) => :original
    some(:deleted(none)) => if @is_answered(id) { :place } else { none }
    none => if @is_answered(id) { :original } else { none }
  }
}

pub spec fn State.wants_what_is_missing(self) -> Bool {
  every id: CommentId { @wanted.row(id) == @missing(id) }
}

pub proof fn new_state_wants_nothing() { claim State.new().wants_what_is_missing() }

// ## Receiving

pub spec fn State.known(self, id: CommentId) -> Comment { @comments.row(id) else :live(none, none) }

// What a row counts for, as NOTES.md puts it. It's kept apart from `charge_for`, which it checks.
spec fn due_for(id: CommentId, row: Comment?) -> Int {
  characters = id.site.size + 1 + id.name.size
  fixed = if characters > 100 { 2_048 + 3 * (characters - 100) } else { 2_048 }
  match row {
    none => 0
    some(:deleted(_)) => fixed
    some(:live(original, revision)) => {
      written = if original is some(it) { it.author.size + it.body.size } else { 0 }
      fixed + written + if revision is some(it) { it.body.size } else { 0 }
    }
  }
}

// How much of its quota a site has used. The store keeps this total.
fn State.used_by(self, site: Site) -> Size { @comments.sum_by(it => it.charges, site) }

// A deletion that's refused is forgotten, and its comment could still arrive and be shown. So
// deletions have some room that nothing else may use.
fn limit_for(news: Comment, quota: Size) -> Int {
  if news is :deleted(_) { quota + quota / 4 } else { quota }
}

pub data OverQuota {}

// Adds what an activity says about a comment, and returns whether any of it was new. The quota is
// in bytes, and only refuses an activity that needs more room.
pub fn State.receive(edit self, permission: MayWrite, news: Comment, quota: Size) -> Bool {
  // The activity is merged into its own comment, and no other is touched.
  spec was = (old @comments).row(permission.id)
  spec with_news = merge((old self).known(permission.id), news)
  claim if succeeds { @comments.row(permission.id) == with_news }
  claim @comments.differs_only_at(old @comments, permission.id)
  claim if fails { identical(self, old self) }

  // Nothing that a site sends unhides a comment or changes a policy.
  claim identical(@hidden, old @hidden)
  claim every site: Site { @policy_of(site) == (old self).policy_of(site) }

  // **Approval.** It lasts just while the comment would be shown as it was.
  claim every other: CommentId {
    @approved.has(other)
      == ((old @approved).has(other) and @appearance_of(other) == (old self).appearance_of(other))
  }

  // **Changed.** It returns true just if the stored comment is now different.
  claim if succeeds { result == (@comments.row(permission.id) != was) }
  claim if succeeds and not result { identical(self, old self) }

  // **Quota.** An activity is refused just if it needs more room than its site has left. For a
  // deletion, that includes a quarter past the quota.
  spec needed = due_for(permission.id, with_news) - due_for(permission.id, was)
  spec used = (old self).used_by(permission.id.site)
  spec extra = if news is :deleted(_) { quota / 4 } else { 0 }
  claim fails == (needed > max(quota + extra - used, 0))

  // A site that's within its quota can delete anything. No real quota is smaller than this.
  claim if news is :deleted(_) and used <= quota and quota >= 1 << 20 { succeeds }

  // Only a deletion takes a site past its quota, and never by more than a quarter.
  claim if succeeds and used + needed > max(used, quota) {
    news is :deleted(_) and 4 * (used + needed) <= 5 * quota
  }

  // A quota never stops a stored comment from being deleted, or an activity from being repeated.
  claim if (news is :deleted(_) and was is not none) or was == with_news { succeeds }

  claim if (old self).wants_what_is_missing() { @wants_what_is_missing() }

  // **History.** What's stored is always just what the accepted activities add up to.
  spec activity = Activity { id: permission.id, news }
  claim every earlier: List<Activity> {
    if succeeds and is_built_from(old self, earlier) { is_built_from(self, earlier + [activity]) }
  } by {
    history.grows(old self, self, earlier, activity)
  }

  id = permission.id
  known = @comments.get(id)
  merged = if known is some(comment) { merge(comment, news) } else { news }
  if known == merged { return false }

  growth = charge_for(id, merged) - (known.map(comment => charge_for(id, comment)) else 0)
  if growth > 0 and @used_by(id.site) + growth > limit_for(news, quota) { fail OverQuota {} }

  @prepare_for_full_memory(id.site, known, merged)
  if @approved.has(id) and known?.appearance() != merged.appearance() { @approved.remove(id) }
  @comments.put(id, merged)
  @update_wanted(id)
  if merged.parent() is some(parent) { @update_wanted(parent) }
  if known?.parent() is some(former_parent) { @update_wanted(former_parent) }
  true
}

fn State.update_wanted(edit self, id: CommentId) {
  claim @wanted.row(id) == (old self).missing(id)
  claim every other: CommentId {
    other == id or @wanted.row(other) == (old @wanted).row(other)
  }

  claim identical(self, State { ..old self, wanted: @wanted })

  need = @need_for(id) else return @wanted.remove(id)
  if @wanted.get(id) != need { @wanted.put(id, need) }
}

// A missing piece is wanted if an answer or an edit is waiting for it.
fn State.need_for(self, id: CommentId) -> Need? {
  claim result == @missing(id)

  is_answered = @comments.count_by(it => it.parent, id) > 0
  match @comments.get(id) {
    none if is_answered => :original
    some(:live(none, _)) => :original
    some(:deleted(none)) if is_answered => :place
    else => none
  }
}

// ## Reading

// Returns what's wanted of a comment and of its parent.
pub fn State.wanted_near(self, id: CommentId) -> List<(CommentId, Need)> {
  claim every want: (CommentId, Need) {
    result.has(want)
      == (@wanted.row(want.0) == want.1 and (want.0 == id or want.0 == @parent_of(id)))
  }

  @wanted.get_all(if @comments.get(id)?.parent() is some(parent) { [id, parent] } else { [id] })
}

// Returns what's wanted from a site, in the order of the ids.
pub fn State.wanted_from(
  self,
  site: Site,
  after: CommentId?,
  limit: Int,
) -> List<(CommentId, Need)> {
  claim every (id, need) in result { @wanted.row(id) == need and id.site == site }
  claim every j in 0..result.size {
    every i in 0..j { result[i].0 < result[j].0 }
  }

  // No page skips a want.
  claim every id: CommentId {
    if is_after(id, after) and id.site == site and @wanted.row(id) is some(need) {
      result.has((id, need)) or (result.size >= limit and every want in result { want.0 < id })
    }
  }

  // A site's wants are next to each other, so they need no index, which would hold each id again.
  var found = List<(CommentId, Need)>()
  for row in @wanted.all().from(CommentId.first_of(site)).after(after) {
    invariant every id: CommentId {
      if is_after(id, after) and id.site == site and @wanted.row(id) is some(need) {
        found.has((id, need)) or _rest.rows_left().has(id)
      }
    }

    id = row.key()
    if found.size >= limit or id.site != site { break }
    found.push((id, row.value()))
  }

  found
}

spec fn is_after(id: CommentId, last: CommentId?) -> Bool {
  if last is some(earlier) { earlier < id } else { true }
}

pub fn State.is_post(self, id: CommentId) -> Bool {
  claim result == (@place_of(id) is not none and @parent_of(id) is none)

  @comments.get(id) is some(comment) and comment.place() is some(place) and place.parent is none
}

// The claims read a row for themselves, so that they'd catch a slip in `Comment.place`.
pub spec fn State.place_of(self, id: CommentId) -> Place? {
  match @comments.row(id) {
    some(:live(some(original), _)) => original.place
    some(:deleted(some(kept))) => Place { published: kept.published, parent: kept.parent }
    else => none
  }
}

pub spec fn State.parent_of(self, id: CommentId) -> CommentId? { @place_of(id)?.parent }

// Ties are in the order of their ids.
pub spec fn State.is_older(self, a: CommentId, b: CommentId) -> Bool {
  @place_of(a) is some(x)
    and @place_of(b) is some(y)
    and (x.published < y.published or (x.published == y.published and a < b))
}

// The direct answers to a comment.
pub spec fn State.answers_to(self, id: CommentId) -> [CommentId] {
  claim every other: CommentId { result.has(other) == (@parent_of(other) == id) }

  @comments.contents().filter((other, _) => @parent_of(other) == id).keys()
}

pub fn State.count_answers(self, id: CommentId) -> u32 {
  claim result == @answers_to(id).size

  count = u32(@comments.count_by(it => it.parent, id))
  spec indexed = @comments.rows_with(it => it.parent, id)
  spec answers = @comments.contents().filter((other, _) => @parent_of(other) == id)
  prove every other: CommentId { indexed.has(other) == answers.has(other) }
  count
}

// Returns the answer that follows `last` in the order of the ids, or else the first. There has to
// be one.
pub fn State.next_answer(self, id: CommentId, last: CommentId?) -> CommentId {
  claim @parent_of(result) == id
  claim if last is some(earlier) { earlier < result }

  rest = @comments.all_with_key(it => it.parent, id).after(last)
  [next] = rest.limit(1).keys() else panic("an answer is left")
  if last is some(earlier) and next <= earlier { panic("the store's cursor moves forward") }
  next
}

pub fn State.published(self, answer: CommentId) -> Moment {
  claim if @place_of(answer) is some(place) { result == place.published }

  @comments.get(answer)?.place()?.published else panic("a comment that has a parent has a place")
}

fn State.is_deleted(self, id: CommentId) -> Bool {
  claim result == (@comments.row(id) is some(:deleted(_)))

  @comments.get(id) is some(:deleted(_))
}
