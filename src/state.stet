// The stored data, and the rules that every change to it has to follow.
import server/saved_state
import server/store
import ./access { MayWrite }
import ./comment { Comment, merge }
import ./ids { CommentId }

pub data CommentIndexes { parent: store.Index<CommentId> }

pub CommentIndexes is store.Indexes<CommentId, Comment> {
  fn add_keys(edit self, _id: CommentId, comment: Comment) {
    if comment.place()?.parent is some(parent) { @parent.add(parent) }
  }
}

pub type State {
  pub readonly comments: store.Table<CommentId, Comment, store.InMemory, CommentIndexes> =
    store.Table(),
}

pub State is store.Tables

pub const database = saved_state.Database<State>.new()

pub fn State.new() -> State { State {} }

pub State is saved_state.Stored {
  // This runs after every change, and nothing is saved if a rule is broken.
  fn rules(before: State, after: State, edit tx: saved_state.Tx) {
    stays_deleted = after.comments.all_changes(
      before.comments,
      (_, was, now) => was is not some(:deleted(_)) or now is some(:deleted(_)),
    )
    tx.guard_rule("a deleted comment stays deleted", stays_deleted)
  }
}

// Adds what an activity says about a comment, and returns whether any of it was new.
pub fn State.receive(edit self, permission: MayWrite, news: Comment) -> Bool {
  id = permission.id
  known = @comments.get(id)
  merged = if known is some(comment) { merge(comment, news) } else { news }
  if known == merged { return false }

  @comments.put(id, merged)
  true
}

pub fn State.is_post(self, id: CommentId) -> Bool {
  @comments.get(id) is some(comment) and comment.place() is some(place) and place.parent is none
}

// Returns the direct answers to a comment, oldest first. Ties are in the order of their ids.
pub fn State.answers_to(self, id: CommentId) -> List<CommentId> {
  @comments
    .all_with_key(it => it.parent, id)
    .map(row => {
      place = row.value().place() else panic("a comment that has a parent has a place")
      (place.published, row.key())
    })
    .sorted()
    .map(((_, answer)) => answer)
}

pub fn State.is_deleted(self, id: CommentId) -> Bool { @comments.get(id) is some(:deleted(_)) }
