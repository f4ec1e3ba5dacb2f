// The stored data, and the rules that every change to it has to follow.
import server/saved_state
import server/store
import ./access { MayWrite }
import ./comment { Comment, merge }
import ./ids { CommentId }

pub type State { pub readonly comments: store.Table<CommentId, Comment> = store.Table() }

pub State is store.Tables

pub const database = saved_state.Database<State>.new()

pub State is saved_state.Stored {
  fn rules(_before: State, _after: State, edit _tx: saved_state.Tx) {}
}

// Adds what an activity says about a comment, and returns whether any of it was new.
pub fn State.receive(edit self, permission: MayWrite, news: Comment) -> Bool {
  id = permission.id
  known = @comments.get(id)
  merged = if known is some(comment) { merge(comment, news) } else { news }
  if known == merged { return false }

  @comments.put(id, merged)
  true
}
